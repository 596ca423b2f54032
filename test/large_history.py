#!/usr/bin/env python3
# A large fleet's reports arrive shuffled, some come late, and the run that adds those is killed.
import os, subprocess, time
from helpers import PROGRAM, day, records_below, run, write_reports
from histories import DAYS, LargeFleet, records_in_copy

SALE_DAY = 1000


# Kills a run as soon as it's seen moving folders.
def kill_during_moves(*arguments):
    loose_before = os.stat("fleet/loose").st_mtime_ns
    killed = subprocess.Popen([PROGRAM, *arguments], stdout=subprocess.DEVNULL)
    while killed.poll() is None and os.stat("fleet/loose").st_mtime_ns == loose_before:
        time.sleep(0.001)
    killed.kill()
    killed.wait()


fleet = LargeFleet()
rows = fleet.trade_places(range(1, SALE_DAY + 1))
sold = fleet.logs("N0")
rows += fleet.trade_places(range(SALE_DAY + 1, DAYS))
print(f"{len(fleet.places)} parts, {fleet.report_count} reports")

fleet.rng.shuffle(rows)
write_reports("early.csv", rows[100:])
write_reports("late.csv", rows[:100])
assert "frozen" in run("add", "fleet", "early.csv", code=1).output
kill_during_moves("add", "fleet", "late.csv")
run("sync", "fleet")
assert run("status", "fleet").output == ""
assert records_below("fleet/aircraft") == fleet.logs()
assert os.listdir("fleet/loose") == []

run("copy", "fleet", "N0", "--on", day(SALE_DAY), "--to", "sale")
assert records_in_copy("sale") == sold
