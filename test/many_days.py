#!/usr/bin/env python3
# Whatever is wrong with the parts, a day should only cost as much as its own reports. So reports
# take about as long over twenty years as they do on one day.
import shutil
from helpers import TWENTY_YEARS, day, fittings, place, run, write_reports


def check_every_kind(parts):
    write_reports("first.csv", fittings(parts))
    run("init", "kinds")
    run("add", "kinds", "first.csv")
    troubles = {
        "two contents": "R{i},1,{date},fit,S{i},{other}",
        "repeated": "T{i},1,{date},remove,S{i},{at}\nU{i},1,{date},fit,S{i},{at}",
        "two places": "T{i},1,{date},fit,S{i},{other}",
        "disputed inspection": "T{i},1,{date},seen,S{i},{other}",
        "corrected": "T{i},1,{date},fit,X{i},{other}\nT{i},2,{date},fit,S{i},{other}",
    }
    daily_work = {
        "seen": "D{i},1,{date},seen,S{i},{at}",
        "empty": "D{i},1,{date},empty,,{at}",
        "disputed": "D{i},1,{date},seen,S{i},{at}\nE{i},1,{date},seen,S{i},,,",
        "removed": "D{i},1,{date},remove,S{i},{at}",
    }

    def rows(form, count, day_of):
        values = lambda i: dict(i=i, date=day(day_of(i)), at=place(i), other=place(i, "pos"))
        return [form.format(**values(i)) + "\n" for i in range(1, count)]

    for trouble, form in troubles.items():
        troubled = fittings(parts) + rows(form, parts, lambda i: 0)
        for work, daily in daily_work.items():
            print(f"{trouble}, then {work}")
            seconds = []
            for day_of in (lambda i: 1, lambda i: i):
                write_reports("kinds/reports.csv", troubled + rows(daily, TWENTY_YEARS, day_of))
                status = run("status", "kinds", code=1)
                copy = run("copy", "kinds", "N15", "--on", day(TWENTY_YEARS), "--to", "out", code=1)
                seconds.append(status.seconds + copy.seconds)
                shutil.rmtree("out")
            assert seconds[1] < 5 * seconds[0], (trouble, work, seconds)


check_every_kind(10_000)
