#!/usr/bin/env python3
# Runs the built program, $PROGRAM, on large fleets whose reports are spread over twenty years. Times
# are only compared with each other, and only the program's own work counts, so a slow or busy machine
# makes no difference.
import os, resource, shutil, subprocess, time
from datetime import date, timedelta

PROGRAM = os.environ["PROGRAM"]
HEADER = "report,revision,date,action,part,on_aircraft,on_part,position\n"
DAYS = 7300


def day(number):
    return str(date(2000, 1, 1) + timedelta(number))


def place(number, prefix="p"):
    return f"N{number // 500},,{prefix}{number % 500}"


def fittings(parts, prefix="p"):
    return [f"R{i},1,{day(0)},fit,S{i},{place(i, prefix)}\n" for i in range(parts)]


def write(name, lines):
    with open(name, "w") as file:
        file.write(HEADER + "".join(lines))


# Returns the lines that the program printed, and how long it computed for.
def run(*arguments, code=0):
    start, used = time.time(), resource.getrusage(resource.RUSAGE_CHILDREN).ru_utime
    done = subprocess.run([PROGRAM, *arguments], capture_output=True, text=True)
    assert done.returncode == code, (arguments, done.returncode, done.stderr[-500:])
    print(f"{time.time() - start:6.2f} s  {' '.join(arguments)}")
    return done.stdout.splitlines(), resource.getrusage(resource.RUSAGE_CHILDREN).ru_utime - used


def check_resent_fittings(parts):
    seen = [f"I{i},1,{day(i)},seen,S{i},{place(i)}\n" for i in range(1, DAYS + 1)]
    write("first.csv", fittings(parts) + seen)
    write("again.csv", fittings(parts, "pos"))
    run("init", "fleet")
    _, usual = run("add", "fleet", "first.csv")

    def serials(*arguments):
        lines, seconds = run(*arguments, code=1)
        assert seconds < 5 * usual, (arguments, seconds, usual)
        warnings = (line.split(":")[0] for line in lines if line.startswith(("frozen", "in doubt")))
        return sorted(int(warning.split("S")[1].split()[0]) for warning in warnings)

    unseen = [0, *range(DAYS + 1, parts)]
    assert serials("add", "fleet", "again.csv") == unseen
    assert serials("status", "fleet") == unseen
    sale = serials("copy", "fleet", "N14", "--on", day(7200), "--to", "sale")
    assert sale == list(range(7201, 7500))
    assert len(os.listdir("sale/N14")) == 201


# Whatever is wrong with the parts, a day should only cost as much as its own reports. So reports take
# about as long over many days as they do on one.
def check_every_kind(parts):
    write("first.csv", fittings(parts))
    run("init", "kinds")
    run("add", "kinds", "first.csv")
    troubles = {
        "two contents": "R{i},1,{date},fit,S{i},{other}",
        "repeated": "T{i},1,{date},remove,S{i},{at}\nU{i},1,{date},fit,S{i},{at}",
        "two places": "T{i},1,{date},fit,S{i},{other}",
        "disputed inspection": "T{i},1,{date},seen,S{i},{other}",
        "corrected": "T{i},1,{date},fit,X{i},{other}\nT{i},2,{date},fit,S{i},{other}",
    }
    daily_work = {
        "seen": "D{i},1,{date},seen,S{i},{at}",
        "empty": "D{i},1,{date},empty,,{at}",
        "disputed": "D{i},1,{date},seen,S{i},{at}\nE{i},1,{date},seen,S{i},,,",
        "removed": "D{i},1,{date},remove,S{i},{at}",
    }

    def rows(form, count, day_of):
        values = lambda i: dict(i=i, date=day(day_of(i)), at=place(i), other=place(i, "pos"))
        return [form.format(**values(i)) + "\n" for i in range(1, count)]

    for trouble, form in troubles.items():
        troubled = fittings(parts) + rows(form, parts, lambda i: 0)
        for work, daily in daily_work.items():
            print(f"{trouble}, then {work}")
            seconds = []
            for day_of in (lambda i: 1, lambda i: i):
                write("kinds/reports.csv", troubled + rows(daily, DAYS, day_of))
                seconds.append(
                    run("status", "kinds", code=1)[1]
                    + run("copy", "kinds", "N15", "--on", day(DAYS), "--to", "kind", code=1)[1]
                )
                shutil.rmtree("kind")
            assert seconds[1] < 3 * seconds[0], (trouble, work, seconds)


check_every_kind(10_000)
check_resent_fittings(150_000)
