#!/usr/bin/env python3
# In a large fleet with a long history, a part that has 500 records for each aircraft gets its
# serial number corrected, and is refiled.
import os
from helpers import day, run, write_record, write_reports
from histories import DAYS, LargeFleet, cancellations

fleet = LargeFleet()
rows = fleet.trade_places(range(1, DAYS))
fleet.rng.shuffle(rows)
write_reports("history.csv", rows + cancellations(rows[:100]) + fleet.inspect_every_part(DAYS))
run("add", "fleet", "history.csv")

holder = f"aircraft/{fleet.path_of('S0')}"
write_reports("typo.csv", [f"X,1,{day(DAYS + 1)},fit,TYPO,,S0,extra\n"])
run("add", "fleet", "typo.csv")
pages = sorted(f"page {number}" for number in range(500 * fleet.aircraft))
for page in pages:
    write_record(f"fleet/{holder}/extra=TYPO/{page}", "")

write_reports("fix.csv", [f"X,2,{day(DAYS + 1)},fit,RIGHT,,S0,extra\n"])
run("add", "fleet", "fix.csv", code=1)
assert run("refile", "fleet", "TYPO", "RIGHT").output.splitlines() == [
    f"move loose/part=TYPO/{page} -> {holder}/extra=RIGHT/{page}" for page in pages
] + ["remove empty loose/part=TYPO"]
assert sorted(os.listdir(f"fleet/{holder}/extra=RIGHT")) == pages
