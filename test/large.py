#!/usr/bin/env python3
# Runs the built program, $PROGRAM, on a large fleet whose true history is known, and on a very deep
# one. An argument sets the number of aircraft.
import os, random, subprocess, sys, time
from helpers import PROGRAM, day, records_below, run, write_record, write_reports

AIRCRAFT = int(sys.argv[1]) if len(sys.argv) > 1 else 20
DAYS, SALE_DAY = 2000, 1000
rng = random.Random(1)
rows = []
places = {}  # each part's holder and position


def report(number, action, part):
    holder, position = places[part]
    on = f"{holder}," if holder.startswith("N") else f",{holder}"
    rows.append(f"R{len(rows)},1,{day(number)},{action},{part},{on},{position}\n")


def path_of(name):
    if name not in places:
        return name
    holder, position = places[name]
    return f"{path_of(holder)}/{position}={name}"


def records_in_copy(top):
    return {path: text for path, text in records_below(top).items() if path != "manifest.csv"}


def logs_of(parts):
    return {f"{path_of(part)}/log": part for part in parts}


# Each aircraft has 500 parts, in three levels.
levels, holders = [], [f"N{number}" for number in range(AIRCRAFT)]
for count in (4, 4, 30):
    parts = []
    for holder in holders:
        for position in range(count):
            parts.append(f"S{len(places)}")
            places[parts[-1]] = (holder, f"p{position}")
            report(0, "fit", parts[-1])
    levels.append(parts)
    holders = parts

write_reports("first.csv", rows)
run("init", "fleet")
run("add", "fleet", "first.csv")
for part in places:
    write_record(f"fleet/aircraft/{path_of(part)}/log", part)

# Every day, some pairs of parts trade places. Only one part in ten ever moves.
first_count = len(rows)
movers = [parts[::10] for parts in levels]
for number in range(1, DAYS):
    for parts in movers:
        chosen = rng.sample(parts, min(AIRCRAFT // 5, len(parts)) // 2 * 2)
        for a, b in zip(chosen[::2], chosen[1::2]):
            report(number, "remove", a), report(number, "remove", b)
            places[a], places[b] = places[b], places[a]
            report(number, "fit", a), report(number, "fit", b)
    if number == SALE_DAY:
        sold = logs_of(part for part in places if path_of(part).startswith("N0/"))

print(f"{len(places)} parts, {len(rows)} reports")
later = rows[first_count:]
rng.shuffle(later)
write_reports("early.csv", later[100:])
write_reports("late.csv", later[:100])
assert "frozen" in run("add", "fleet", "early.csv", code=1).output

# Kill a run as soon as it's seen moving folders, and let the next one finish.
loose_before = os.stat("fleet/loose").st_mtime_ns
killed = subprocess.Popen([PROGRAM, "add", "fleet", "late.csv"], stdout=subprocess.DEVNULL)
while killed.poll() is None and os.stat("fleet/loose").st_mtime_ns == loose_before:
    time.sleep(0.001)
killed.kill()
killed.wait()
run("sync", "fleet")
assert run("status", "fleet").output == ""
assert records_below("fleet/aircraft") == logs_of(places)
assert os.listdir("fleet/loose") == []

run("copy", "fleet", "N0", "--on", day(SALE_DAY), "--to", "sale")
assert records_in_copy("sale") == sold

# Some reports are withdrawn, as if they'd been lost, and then every part is inspected on one day.
write_reports("lost.csv", [f"{row.split(',')[0]},2,,cancel,,,,\n" for row in later[:100]])
assert "frozen" in run("add", "fleet", "lost.csv", code=1).output
first_count = len(rows)
for part in places:
    report(DAYS, "seen", part)
write_reports("inspections.csv", rows[first_count:])
assert "frozen" not in run("add", "fleet", "inspections.csv").output
assert records_below("fleet/aircraft") == logs_of(places)
run("copy", "fleet", "N0", "--on", day(DAYS), "--to", "inspected")
assert records_in_copy("inspected") == logs_of(
    part for part in places if path_of(part).startswith("N0/")
)

# A part with 500 records for each aircraft gets its serial number corrected, and is refiled.
fitting = f"X,{{}},{day(DAYS + 1)},fit,{{}},,S0,extra\n"
write_reports("typo.csv", [fitting.format(1, "TYPO")])
run("add", "fleet", "typo.csv")
pages = sorted(f"page {number}" for number in range(500 * AIRCRAFT))
for page in pages:
    open(f"fleet/aircraft/{path_of('S0')}/extra=TYPO/{page}", "w").close()
write_reports("fix.csv", [fitting.format(2, "RIGHT")])
run("add", "fleet", "fix.csv", code=1)
right = f"aircraft/{path_of('S0')}/extra=RIGHT"
assert run("refile", "fleet", "TYPO", "RIGHT").output.splitlines() == [
    f"move loose/part=TYPO/{page} -> {right}/{page}" for page in pages
] + ["remove empty loose/part=TYPO"]
assert sorted(os.listdir(f"fleet/{right}")) == pages

# A chain of parts whose path is longer than the 4,095 bytes that Linux takes in one call.
rows, places = [], {}
for number in range(200):
    places[f"S{number}"] = (f"S{number - 1}" if number else "N0", "p" * 40)
    report(0, "fit", f"S{number}")
write_reports("deep.csv", rows)
report(1, "remove", "S150")
places["S150"] = ("S149", "other")
report(1, "fit", "S150")
write_reports("moved.csv", rows)
run("init", "deep")
run("add", "deep", "deep.csv")
assert len(run("add", "deep", "moved.csv").output.splitlines()) == 2
assert "200 parts" in run("copy", "deep", "N0", "--on", day(0), "--to", "deep-sale").output
os.mkdir("deep/loose/TYPO")
open("deep/loose/TYPO/log", "w").close()
write_reports("fix.csv", [f"X,{n},{day(2)},fit,{part},,S199,end\n" for n, part in ((1, "TYPO"), (2, "END"))])
run("add", "deep", "fix.csv", code=1)
assert "/end=END/log\n" in run("refile", "deep", "TYPO", "END").output
subprocess.run(["rm", "-r", "deep", "deep-sale"], check=True)
