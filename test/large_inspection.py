#!/usr/bin/env python3
# Some of a large fleet's reports are withdrawn, as if they'd been lost, and then every part is
# inspected on one day.
from helpers import day, records_below, run, write_reports
from histories import DAYS, LargeFleet, cancellations, records_in_copy

fleet = LargeFleet()
rows = fleet.trade_places(range(1, DAYS))
fleet.rng.shuffle(rows)
write_reports("history.csv", rows)
run("add", "fleet", "history.csv")
write_reports("lost.csv", cancellations(rows[:100]))
assert "frozen" in run("add", "fleet", "lost.csv", code=1).output

write_reports("inspections.csv", fleet.inspect_every_part(DAYS))
assert "frozen" not in run("add", "fleet", "inspections.csv").output
assert records_below("fleet/aircraft") == fleet.logs()
run("copy", "fleet", "N0", "--on", day(DAYS), "--to", "sale")
assert records_in_copy("sale") == fleet.logs("N0")
