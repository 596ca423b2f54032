# Helpers for the scripts that time the built program, $PROGRAM. They only compare times with each
# other, and only count the program's own computing, so that they pass on a slow machine too.
import os, resource, subprocess, time
from datetime import date, timedelta

PROGRAM = os.environ["PROGRAM"]
HEADER = "report,revision,date,action,part,on_aircraft,on_part,position\n"
DAYS = 7300


def day(number):
    return str(date(2000, 1, 1) + timedelta(number))


def place(number, prefix="p"):
    return f"N{number // 500},,{prefix}{number % 500}"


def fittings(parts, prefix="p"):
    return [f"R{i},1,{day(0)},fit,S{i},{place(i, prefix)}\n" for i in range(parts)]


def write(name, lines):
    with open(name, "w") as file:
        file.write(HEADER + "".join(lines))


# Returns the lines that the program printed, and how long it computed for.
def run(*arguments, code=0):
    start, used = time.time(), resource.getrusage(resource.RUSAGE_CHILDREN).ru_utime
    done = subprocess.run([PROGRAM, *arguments], capture_output=True, text=True)
    assert done.returncode == code, (arguments, done.returncode, done.stderr[-500:])
    print(f"{time.time() - start:6.2f} s  {' '.join(arguments)}")
    return done.stdout.splitlines(), resource.getrusage(resource.RUSAGE_CHILDREN).ru_utime - used
