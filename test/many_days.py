#!/usr/bin/env python3
# Runs the built program, $PROGRAM, on large fleets whose reports are spread over twenty years. Times
# are only compared with each other, and only the program's own work counts, so a slow or busy machine
# makes no difference.
import resource, subprocess, os, time
from datetime import date, timedelta

PROGRAM = os.environ["PROGRAM"]
HEADER = "report,revision,date,action,part,on_aircraft,on_part,position\n"
DAYS = 7300


def day(number):
    return str(date(2000, 1, 1) + timedelta(number))


def place(number, prefix="p"):
    return f"N{number // 500},,{prefix}{number % 500}"


def fittings(parts, prefix="p"):
    return [f"R{i},1,{day(0)},fit,S{i},{place(i, prefix)}\n" for i in range(parts)]


def write(name, lines):
    with open(name, "w") as file:
        file.write(HEADER + "".join(lines))


# Returns the lines that the program printed, and how long it computed for.
def run(*arguments, code=0):
    start, used = time.time(), resource.getrusage(resource.RUSAGE_CHILDREN).ru_utime
    done = subprocess.run([PROGRAM, *arguments], capture_output=True, text=True)
    assert done.returncode == code, (arguments, done.returncode, done.stderr[-500:])
    print(f"{time.time() - start:6.2f} s  {' '.join(arguments)}")
    return done.stdout.splitlines(), resource.getrusage(resource.RUSAGE_CHILDREN).ru_utime - used


def check_resent_fittings(parts):
    seen = [f"I{i},1,{day(i)},seen,S{i},{place(i)}\n" for i in range(1, DAYS + 1)]
    write("first.csv", fittings(parts) + seen)
    write("again.csv", fittings(parts, "pos"))
    run("init", "fleet")
    _, usual = run("add", "fleet", "first.csv")

    def serials(*arguments):
        lines, seconds = run(*arguments, code=1)
        assert seconds < 5 * usual, (arguments, seconds, usual)
        warnings = (line.split(":")[0] for line in lines if line.startswith(("frozen", "in doubt")))
        return sorted(int(warning.split("S")[1].split()[0]) for warning in warnings)

    unseen = [0, *range(DAYS + 1, parts)]
    assert serials("add", "fleet", "again.csv") == unseen
    assert serials("status", "fleet") == unseen
    sale = serials("copy", "fleet", "N14", "--on", day(7200), "--to", "sale")
    assert sale == list(range(7201, 7500))
    assert len(os.listdir("sale/N14")) == 201


check_resent_fittings(150_000)
