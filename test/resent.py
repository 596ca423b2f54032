#!/usr/bin/env python3
# A large fleet has an inspection a day for twenty years, and then all its fittings are disputed.
import os
from helpers import TWENTY_YEARS, day, fittings, place, run, write_reports


def check_resent_fittings(parts):
    seen = [f"I{i},1,{day(i)},seen,S{i},{place(i)}\n" for i in range(1, TWENTY_YEARS + 1)]
    write_reports("first.csv", fittings(parts) + seen)
    write_reports("again.csv", fittings(parts, "pos"))
    run("init", "fleet")
    usual = run("add", "fleet", "first.csv").seconds

    def serials(*arguments):
        output, seconds = run(*arguments, code=1)
        assert seconds < 5 * usual, (arguments, seconds, usual)
        lines = output.splitlines()
        warnings = (line.split(":")[0] for line in lines if line.startswith(("frozen", "in doubt")))
        return sorted(int(warning.split("S")[1].split()[0]) for warning in warnings)

    unseen = [0, *range(TWENTY_YEARS + 1, parts)]
    assert serials("add", "fleet", "again.csv") == unseen
    assert serials("status", "fleet") == unseen
    sale = serials("copy", "fleet", "N14", "--on", day(7200), "--to", "sale")
    assert sale == list(range(7201, 7500))
    assert len(os.listdir("sale/N14")) == 201


check_resent_fittings(150_000)
