#!/usr/bin/env python3
"""Checks that the built program makes use of idle vehicles, on days too busy to search in full."""
import sys

sys.dont_write_bytecode = True
from make_day import make_busy_day, write_day
from program import DAY_FILES, run


def served(report):
    return int(report.split("It serves ")[1].split()[0])


# A relief van takes all of a released van's work. Other jobs only move if more are then served.
for day in (1, 40, 3), (2, 140, 6), (2, 80, 3):
    make_busy_day(*day)
    run("plan", *DAY_FILES, "--out", "plan.csv")
    with open("vehicles.csv", "a") as file:
        print("relief,100,p0,p0,08:00,17:00", file=file)
    for options in [], ["--rounds", "0"]:
        report = run("replan", *DAY_FILES, "plan.csv", "--release", "v0", *options)
        assert "  v0: released, no stops.\n" in report, (day, options)
        assert ": moved from v1" not in report or ": added to" in report, (day, options)

# Only trucks can take the large loads, so the small ones have to go by bike, even from further off.
travel = [[0, 10, 30, 1], [10, 0, 30, 11], [30, 30, 0, 31], [1, 11, 31, 0]]
small, large = "10,p1,08:00,08:20,2,p2,08:00,09:00,2", "100,p1,08:00,08:20,2,p2,08:00,09:30,2"
for shed in "p0", "p3":
    trucks = [f"truck{number},100,p0,p0,08:00,10:00" for number in range(50)]
    bikes = [f"bike{number},10,{shed},{shed},08:00,10:00" for number in range(50)]
    for fleet in trucks + bikes, bikes + trucks:
        write_day(fleet, [small] * 50 + [large] * 50, travel)
        for options in [], ["--rounds", "0"]:
            assert served(run("plan", *DAY_FILES, *options)) == 100, (fleet[0], options)


def cut_out_first_van():
    """Makes v0 idle and its jobs new. Returns how many jobs are served if it's planned alone."""
    run("plan", *DAY_FILES, "--out", "whole.csv")
    with open("whole.csv") as whole, open("plan.csv", "w") as plan:
        kept = [row for row in whole if not row.startswith("v0,")]
        plan.writelines(kept)
    driven = {row.strip().split(",")[2] for row in kept if ",pickup," in row}
    with open("jobs.csv") as jobs, open("new.csv", "w") as new:
        new.writelines(row for row in jobs if row.split(",")[0] not in driven)
    with open("vehicles.csv") as vehicles, open("first.csv", "w") as first:
        first.writelines(vehicles.readlines()[:2])
    return len(driven) + served(run("plan", "first.csv", "new.csv", "travel.csv"))


# A replan does as well as planning the idle van by itself, and only moves jobs to do better.
for day in (4, 210, 15), (2, 90, 0), (3, 150, 15), (4, 210, 5):
    make_busy_day(*day)
    without_moves = cut_out_first_van()
    report = run("replan", *DAY_FILES, "plan.csv")
    assert served(report) >= without_moves + (": moved from" in report), day
