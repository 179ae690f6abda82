#!/usr/bin/env python3
"""Checks that the built program is quick to turn away jobs that a full van has no time for.

It compares the CPU time of two runs, so the machine's speed doesn't matter.
"""
import random
import resource
import sys

sys.dont_write_bytecode = True
from make_day import clock, make_day
from program import DAY_FILES, run

PLACES = 300


def replace_rows(file_name, rows):
    with open(file_name) as file:
        header = file.readline()
    with open(file_name, "w") as file:
        file.write(header + "\n".join(rows))


def seconds_to_plan(job_ends, jobs, rounds):
    """Plans one van's day, with about twice the work that its shift has time for."""
    rng, end = random.Random(1), 2 * jobs
    make_day(vehicles=0, jobs=0, places=PLACES, slack=0)
    replace_rows("vehicles.csv", [f"van,{jobs},p0,p0,00:00,{clock(end)}"])
    replace_rows("jobs.csv", (f"j{job},1,{','.join(job_ends(rng, end))}" for job in range(jobs)))

    before = resource.getrusage(resource.RUSAGE_CHILDREN).ru_utime
    run("plan", *DAY_FILES, "--rounds", str(rounds))
    return resource.getrusage(resource.RUSAGE_CHILDREN).ru_utime - before


def depot(end):
    return f"p0,00:00,{clock(end)},0"


def customer(rng, end):
    return f"p{rng.randrange(PLACES)},00:00,{clock(end)},3"


def deliveries(rng, end):
    return depot(end), customer(rng, end)


def collections(rng, end):
    return customer(rng, end), depot(end)


def door_to_door(rng, end):
    return customer(rng, end), customer(rng, end)


def booked_deliveries(rng, end):
    opens = rng.randrange(4) * end // 4
    return depot(end), f"p{rng.randrange(PLACES)},{clock(opens)},{clock(opens + end // 4)},3"


# No kind of day is much more work to plan than bringing as many parcels in to a depot.
usual = seconds_to_plan(collections, jobs=400, rounds=2000)
for ends in (deliveries, door_to_door, booked_deliveries):
    seconds = seconds_to_plan(ends, jobs=400, rounds=2000)
    assert seconds < 6 * usual, (ends.__name__, seconds, usual)
