#!/usr/bin/env python3
"""Checks that the built program makes use of idle vehicles, on days too busy to search in full."""
import os
import subprocess
import sys

sys.dont_write_bytecode = True
from make_day import make_busy_day, write_day

DAY_FILES = ["vehicles.csv", "jobs.csv", "travel.csv"]


def run(*arguments):
    command = [os.environ["PROGRAM"], *arguments]
    return subprocess.run(command, check=True, stdout=subprocess.PIPE, text=True).stdout


# A relief van takes all of a released van's work. Other jobs only move if more are then served.
for day in (1, 40, 3), (2, 140, 6), (2, 80, 3):
    make_busy_day(*day)
    run("plan", *DAY_FILES, "--out", "plan.csv")
    with open("vehicles.csv", "a") as file:
        print("relief,100,p0,p0,08:00,17:00", file=file)
    for options in [], ["--rounds", "0"]:
        report = run("replan", *DAY_FILES, "plan.csv", "--release", "v0", *options)
        assert "  v0: released, no stops.\n" in report, (day, options)
        assert ": moved from v1" not in report or ": added to" in report, (day, options)

# Only trucks can take the large loads, so the small ones have to go by bike, even from further off.
travel = [[0, 10, 30, 1], [10, 0, 30, 11], [30, 30, 0, 31], [1, 11, 31, 0]]
small, large = "10,p1,08:00,08:20,2,p2,08:00,09:00,2", "100,p1,08:00,08:20,2,p2,08:00,09:30,2"
for shed in "p0", "p3":
    trucks = [f"truck{number},100,p0,p0,08:00,10:00" for number in range(50)]
    bikes = [f"bike{number},10,{shed},{shed},08:00,10:00" for number in range(50)]
    for fleet in trucks + bikes, bikes + trucks:
        write_day(fleet, [small] * 50 + [large] * 50, travel)
        for options in [], ["--rounds", "0"]:
            assert "serves 100 of 100" in run("plan", *DAY_FILES, *options), (fleet[0], options)
