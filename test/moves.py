#!/usr/bin/env python3
# Runs the built program, $PROGRAM, on a real disk, and makes copies while things are moved by hand.
import itertools, os, shutil, threading
from helpers import attempt, day, fittings, records_below, run, write_record, write_reports

COPIES = 20
SOLD = ["log", "release"]  # the texts of N1's records


# Makes copies of N1 while `work` is done over and over, and returns how many were refused.
def copies_during(work, pause):
    stop, refusals = threading.Event(), 0

    def keep_working():
        while not stop.wait(pause):
            work()

    worker = threading.Thread(target=keep_working)
    worker.start()
    try:
        for _ in range(COPIES):
            os.mkdir("out")
            done = attempt("copy", "f", "N1", "--on", day(1), "--to", "out/sale")
            if done.returncode == 2:
                assert done.stderr and not done.stdout and os.listdir("out") == [], done
                refusals += 1
            else:
                assert done.returncode == 0, done
                assert sorted(records_below("out/sale/N1").values()) == SOLD, done
            shutil.rmtree("out")
        assert worker.is_alive()
    finally:
        stop.set()
        worker.join()
    return refusals


# Moves something back and forth during the copies, and leaves it where it was.
def check_moves(here, there):
    ways = itertools.cycle([(here, there), (there, here)])
    refusals = copies_during(lambda: os.rename(*next(ways)), pause=0.02)
    print(f"{refusals} of {COPIES} refused: {here} <-> {there}")
    if os.path.exists(there):
        os.rename(there, here)


def work_elsewhere():
    for top in ("f/aircraft/N0", "f/aircraft/N1/right=LATER", "f/aircraft/N2"):
        write_record(f"{top}/new/deep/page", "other")
        os.rename(f"{top}/new", f"{top}/renamed")
        shutil.rmtree(f"{top}/renamed")


write_reports("fit.csv", fittings(1500) + [f"L,1,{day(2)},fit,LATER,N1,,right\n"])
run("init", "f")
run("add", "f", "fit.csv")
n1 = "f/aircraft/N1"
write_record("f/aircraft/N0/p0=S0/log", "private")
write_record(f"{n1}/p0=S500/log", "log")
write_record(f"{n1}/p0=S500/certs/release", "release")

check_moves("f/aircraft/N0/p0=S0", f"{n1}/spare=S0")
check_moves(f"{n1}/p0=S500/log", f"{n1}/log")
check_moves(f"{n1}/p0=S500/certs", f"{n1}/p499=S999/certs")
assert copies_during(work_elsewhere, pause=0) == 0
