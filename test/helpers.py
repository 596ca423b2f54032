# What the scripts share. Each runs the built program, $PROGRAM, in an empty folder on a real disk.
import os, resource, subprocess, time
from collections import namedtuple
from datetime import date, timedelta

PROGRAM = os.environ["PROGRAM"]
HEADER = "report,revision,date,action,part,on_aircraft,on_part,position\n"
TWENTY_YEARS = 7300

# `seconds` only counts the program's own computing. The scripts only compare such times with each
# other, so that they pass on a slow machine too.
Ran = namedtuple("Ran", "output seconds")


def day(number):
    return str(date(2000, 1, 1) + timedelta(number))


# The last three cells of a report about a part in a flat fleet, which has 500 on each aircraft.
def place(number, prefix="p"):
    return f"N{number // 500},,{prefix}{number % 500}"


def fittings(parts, prefix="p"):
    return [f"R{i},1,{day(0)},fit,S{i},{place(i, prefix)}\n" for i in range(parts)]


def write_reports(name, rows):
    with open(name, "w") as file:
        file.write(HEADER + "".join(rows))


def write_record(path, text):
    os.makedirs(os.path.dirname(path), exist_ok=True)
    with open(path, "w") as file:
        file.write(text)


# Returns the text of each file, by its path below `top`.
def records_below(top):
    found = {}
    for folder, _, names in os.walk(top):
        for name in names:
            with open(f"{folder}/{name}") as file:
                found[os.path.relpath(file.name, top)] = file.read()
    return found


# Runs the program, however it may end.
def attempt(*arguments):
    return subprocess.run([PROGRAM, *arguments], capture_output=True, text=True)


# Runs the program, checks its exit code, and prints how long it took.
def run(*arguments, code=0):
    start, used = time.time(), resource.getrusage(resource.RUSAGE_CHILDREN).ru_utime
    done = attempt(*arguments)
    assert done.returncode == code, (arguments, done.returncode, done.stderr[-500:])
    print(f"{time.time() - start:6.2f} s  {' '.join(arguments)}")
    return Ran(done.stdout, resource.getrusage(resource.RUSAGE_CHILDREN).ru_utime - used)
