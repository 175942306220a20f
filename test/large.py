#!/usr/bin/env python3
# Runs the built program on five years of a large clinic: 10 rooms and about 350,000 cases.
import datetime
import os
import subprocess

ROOMS, WEEKDAYS = range(10), ["Mon", "Tue", "Wed", "Thu", "Fri"]
days = [datetime.date(2022, 1, 1) + datetime.timedelta(n) for n in range(1826)]
days = [day for day in days if day.weekday() < 5]


def write(name, header, rows):
    with open(f"{name}.csv", "w") as file:
        file.write("\n".join([header, *rows]) + "\n")


def clock(minute):
    return f"{minute // 60}:{minute % 60:02}"


def run(*options):
    usual = [".", "--through", "2026-12-31", "--months", "60", "--lookback", "200"]
    command = [os.environ["PROGRAM"], *usual, *options]
    return subprocess.run(command, check=True, capture_output=True, text=True).stdout


write("rooms", "room,weekday,weeks,start,end,from,until",
      [f"R{room},{day},,8:00,17:00,," for room in ROOMS for day in WEEKDAYS])
write("blocks", "surgeon,room,weekday,weeks,start,end,from,until",
      [f"S{room}{day},R{room},{day},,8:00,17:00,," for room in ROOMS for day in WEEKDAYS])
write("holidays", "date", [])
write("releases", "surgeon,room,date,start,end,notified", [])
write("calibrations", "room,date,start,end",
      [f"R{room},{day},8:00,8:30" for room in ROOMS for day in days])

# Each day has 27 cases of 10 minutes, 5 minutes apart, from 08:30 to 15:10. They're out of order.
write("cases", "room,date,entry,exit",
      [f"R{room},{day},{clock(entry)},{clock(entry + 10)}"
       for entry in range(900, 509, -15) for room in ROOMS for day in days])

report = run()
rows = [line.replace(",", "").split() for line in report.splitlines()]
for room in ROOMS:
    minutes = [str(each_day * len(days)) for each_day in (540, 270, 0, 130, 140, 30, 0)]
    assert [f"R{room}", *minutes] in rows, report
assert report.count("78.4%") == 50 * 61, report
assert report.count("shorten to 08:00-15:15 (empty in 200 of 200)") == 50, report

# Blocks of one hour grow, a minute at a time, to hold all of those cases.
write("blocks", "surgeon,room,weekday,weeks,start,end,from,until",
      [f"S{room}{day},R{room},{day},,11:05,12:05,," for room in ROOMS for day in WEEKDAYS])
report, plan = run("--step", "1", "--plan").split("\nPlan for the next 52 weeks\n")
assert report == run("--step", "1"), report
assert plan.count("11:05-12:05  08:30-15:10  08:30-15:10\n") == 50, plan
assert plan.endswith(f"Minutes freed: 0. Minutes added: {50 * 52 * 340:,}.\n"), plan

# A colleague who begins next year at 15:00 holds each of them back by the changeover.
write("blocks", "surgeon,room,weekday,weeks,start,end,from,until",
      [f"{who}{room}{day},R{room},{day},,{hours}," for room in ROOMS for day in WEEKDAYS
       for who, hours in [("S", "11:05,12:05,"), ("New", "15:00,17:00,2027-06-01")]])
for changeover, end, added in [("20", "14:40", 310), ("1440", "12:05", 155)]:
    plan = run("--step", "1", "--plan", "--changeover", changeover)
    assert plan.count(f"11:05-12:05  08:30-15:10  08:30-{end}  New") == 50, plan
    assert plan.endswith(f"Minutes freed: 0. Minutes added: {50 * 52 * added:,}.\n"), plan
