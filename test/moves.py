#!/usr/bin/env python3
# Runs the built program, $PROGRAM, on a real disk, and makes copies while things are moved by hand.
import itertools, os, shutil, subprocess, threading

PROGRAM = os.environ["PROGRAM"]
HEADER = "report,revision,date,action,part,on_aircraft,on_part,position\n"
COPIES = 20


def write(path, text):
    os.makedirs(os.path.dirname(path), exist_ok=True)
    with open(path, "w") as file:
        file.write(text)


def records_below(top):
    paths = (f"{folder}/{name}" for folder, _, names in os.walk(top) for name in names)
    return sorted(open(path).read() for path in paths)


# Makes copies of N1 while `work` is done over and over, and returns how many were refused.
def copies_during(work, pause):
    stop, refusals = threading.Event(), 0

    def keep_working():
        while not stop.wait(pause):
            work()

    worker = threading.Thread(target=keep_working)
    worker.start()
    try:
        for _ in range(COPIES):
            os.mkdir("out")
            command = [PROGRAM, "copy", "f", "N1", "--on", "2026-02-01", "--to", "out/sale"]
            done = subprocess.run(command, capture_output=True, text=True)
            if done.returncode == 2:
                assert done.stderr and not done.stdout and os.listdir("out") == [], done
                refusals += 1
            else:
                assert done.returncode == 0 and records_below("out/sale/N1") == sold, done
            shutil.rmtree("out")
        assert worker.is_alive()
    finally:
        stop.set()
        worker.join()
    return refusals


# Moves something back and forth during the copies, and leaves it where it was.
def check_moves(here, there):
    ways = itertools.cycle([(here, there), (there, here)])
    refusals = copies_during(lambda: os.rename(*next(ways)), pause=0.02)
    print(f"{refusals} of {COPIES} refused: {here} <-> {there}")
    if os.path.exists(there):
        os.rename(there, here)


def work_elsewhere():
    for top in ("f/aircraft/N0", "f/aircraft/N1/right=LATER", "f/aircraft/N2"):
        write(f"{top}/new/deep/page", "other")
        os.rename(f"{top}/new", f"{top}/renamed")
        shutil.rmtree(f"{top}/renamed")


rows = [f"R{i},1,2026-01-05,fit,S{i},N{i // 500},,p{i % 500}\n" for i in range(1500)]
write("./fit.csv", HEADER + "".join(rows) + "L,1,2026-03-01,fit,LATER,N1,,right\n")
subprocess.run([PROGRAM, "init", "f"], check=True)
subprocess.run([PROGRAM, "add", "f", "fit.csv"], check=True, stdout=subprocess.DEVNULL)
n1 = "f/aircraft/N1"
write("f/aircraft/N0/p0=S0/log", "private")
write(f"{n1}/p0=S500/log", "log")
write(f"{n1}/p0=S500/certs/release", "release")
sold = ["log", "release"]

check_moves("f/aircraft/N0/p0=S0", f"{n1}/spare=S0")
check_moves(f"{n1}/p0=S500/log", f"{n1}/log")
check_moves(f"{n1}/p0=S500/certs", f"{n1}/p499=S999/certs")
assert copies_during(work_elsewhere, pause=0) == 0
