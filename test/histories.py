# Fleets whose true history is known, for the scripts to compare the program's folders with.
import random, sys
from helpers import day, records_below, run, write_record, write_reports

DAYS = 2000


class History:
    def __init__(self):
        self.places = {}  # each part's holder and position
        self.report_count = 0

    # Returns the row of a new report about a part, at the place where it is now.
    def report(self, number, action, part):
        holder, position = self.places[part]
        on = f"{holder}," if holder.startswith("N") else f",{holder}"
        self.report_count += 1
        return f"R{self.report_count - 1},1,{day(number)},{action},{part},{on},{position}\n"

    def fit(self, number, part, place):
        self.places[part] = place
        return self.report(number, "fit", part)

    def path_of(self, name):
        if name not in self.places:
            return name
        holder, position = self.places[name]
        return f"{self.path_of(holder)}/{position}={name}"


# Each aircraft has 500 parts in three levels, and each part has a log that says whose it is.
class LargeFleet(History):
    # Makes the folder `fleet`, as it is on day 0. A script's argument sets the number of aircraft.
    def __init__(self):
        super().__init__()
        self.aircraft = int(sys.argv[1]) if len(sys.argv) > 1 else 20
        self.rng = random.Random(1)
        self.movers = []  # one part in ten, for each level
        rows, holders = [], [f"N{number}" for number in range(self.aircraft)]
        for count in (4, 4, 30):
            parts = []
            for holder in holders:
                for position in range(count):
                    parts.append(f"S{len(self.places)}")
                    rows.append(self.fit(0, parts[-1], (holder, f"p{position}")))
            self.movers.append(parts[::10])
            holders = parts

        write_reports("first.csv", rows)
        run("init", "fleet")
        run("add", "fleet", "first.csv")
        for path, text in self.logs().items():
            write_record(f"fleet/aircraft/{path}", text)

    # On each of these days, some pairs of parts trade places. Returns the reports.
    def trade_places(self, days):
        rows = []
        for number in days:
            for parts in self.movers:
                chosen = self.rng.sample(parts, min(self.aircraft // 5, len(parts)) // 2 * 2)
                for a, b in zip(chosen[::2], chosen[1::2]):
                    rows += [self.report(number, "remove", a), self.report(number, "remove", b)]
                    of_a, of_b = self.places[a], self.places[b]
                    rows += [self.fit(number, a, of_b), self.fit(number, b, of_a)]
        return rows

    def inspect_every_part(self, number):
        return [self.report(number, "seen", part) for part in self.places]

    # Returns what `records_below` should find now, in aircraft/ or in a copy of one aircraft.
    def logs(self, aircraft=None):
        logs = {f"{self.path_of(part)}/log": part for part in self.places}
        return {path: text for path, text in logs.items() if aircraft in (None, path.split("/")[0])}


def cancellations(rows):
    return [f"{row.split(',')[0]},2,,cancel,,,,\n" for row in rows]


def records_in_copy(top):
    return {path: text for path, text in records_below(top).items() if path != "manifest.csv"}
