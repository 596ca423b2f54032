#!/usr/bin/env python3
# A chain of parts whose path is longer than the 4,095 bytes that Linux takes in one call.
import subprocess
from helpers import day, run, write_record, write_reports
from histories import History

chain = History()
holders = ["N0"] + [f"S{number}" for number in range(199)]
rows = [chain.fit(0, f"S{number}", (holder, "p" * 40)) for number, holder in enumerate(holders)]
write_reports("deep.csv", rows)
run("init", "deep")
run("add", "deep", "deep.csv")

rows += [chain.report(1, "remove", "S150"), chain.fit(1, "S150", ("S149", "other"))]
write_reports("moved.csv", rows)
assert len(run("add", "deep", "moved.csv").output.splitlines()) == 2
assert "200 parts" in run("copy", "deep", "N0", "--on", day(0), "--to", "sale").output

write_record("deep/loose/TYPO/log", "")
fitting = f"X,{{}},{day(2)},fit,{{}},,S199,end\n"
write_reports("fix.csv", [fitting.format(1, "TYPO"), fitting.format(2, "END")])
run("add", "deep", "fix.csv", code=1)
assert "/end=END/log\n" in run("refile", "deep", "TYPO", "END").output
subprocess.run(["rm", "-r", "deep", "sale"], check=True)
