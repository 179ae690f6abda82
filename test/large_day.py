#!/usr/bin/env python3
"""Plans and replans made-up days with the built program, and follows each printed route."""
import csv
import sys

sys.dont_write_bytecode = True
from make_day import clock, make_day
from program import DAY_FILES, run


def rows(file_name, key):
    with open(file_name) as file:
        return {row[key]: row for row in csv.DictReader(file)}


def minutes(text):
    return int(text[:-3]) * 60 + int(text[-2:])


def follow_route(vehicle, lines, jobs, travel):
    """Checks a route's printed lines, and returns the jobs that it serves and its driving."""
    place, time = vehicle["start_place"], minutes(vehicle["shift_start"])
    aboard, served, driving = set(), [], 0
    for at, line in enumerate(lines[2:-1]):
        action, name, *printed = line.split()
        if action == "standby":
            to = vehicle["end_place"] if at else place
            leg = int(travel[place][to]) if at else 0
            arrival, wait = time + leg, int(printed[1])
            place, time, driving = to, arrival + wait, driving + leg
            assert not aboard and wait >= 0
            assert [name, *printed] == [to, clock(arrival), str(wait), clock(time), "0"], line
            continue
        job = jobs[name]
        to, opens, closes = (job[f"{action}_{part}"] for part in ("place", "from", "until"))
        leg = int(travel[place][to])
        arrival = time + leg
        start = max(arrival, minutes(opens))
        place, time, driving = to, start + int(job[f"{action}_minutes"]), driving + leg
        if action == "pickup":
            aboard.add(name)
            served.append(name)
        else:
            aboard.remove(name)
        load = sum(int(jobs[each]["load"]) for each in aboard)
        assert start <= minutes(closes) and load <= int(vehicle["capacity"]), line
        expected = [to, f"{opens}-{closes}", clock(arrival), str(start - arrival), clock(time)]
        assert printed == [*expected, str(load)], line

    leg = int(travel[place][vehicle["end_place"]])
    assert not aboard and time + leg <= minutes(vehicle["shift_end"])
    assert lines[-1].split() == ["end", vehicle["end_place"], clock(time + leg)]
    return served, driving + leg


def plan_day(*options):
    """Returns the number of jobs that the plan serves, and its driving."""
    report = run("plan", *DAY_FILES, "--out", "plan.csv", *options)
    assert run("check", *DAY_FILES, "plan.csv") == report
    return follow_report(report)


def follow_report(report):
    vehicles, jobs = rows("vehicles.csv", "vehicle"), rows("jobs.csv", "job")
    travel = rows("travel.csv", "from")
    *sections, summary = report.split("\n\n")
    served, unassigned, driving = [], [], 0
    for section in sections:
        heading, *lines = section.splitlines()
        if heading == "Unassigned":
            unassigned = [line.split()[0] for line in lines if not line.startswith("    ")]
        elif lines:
            names, route_driving = follow_route(vehicles[heading.split()[0]], lines, jobs, travel)
            served += names
            driving += route_driving

    assert sorted(served + unassigned) == sorted(jobs)
    assert f"serves {len(served)} of" in summary and f" {driving:,} minutes of" in summary, summary
    return len(served), driving


def plan_without_last(count, *options):
    """Saves the plan that was made before the last few jobs came in, and returns its report."""
    with open("jobs.csv") as file, open("earlier.csv", "w") as earlier:
        earlier.writelines(file.readlines()[:-count])
    return run("plan", "vehicles.csv", "earlier.csv", "travel.csv", "--out", "plan.csv", *options)


def drivers():
    planned = rows("plan.csv", "job").items()
    return {job: row["vehicle"] for job, row in planned if job and row["vehicle"]}


def begun(report, now):
    """Each vehicle's pickups and deliveries that its driver set off for before now, as printed."""
    found = []
    for section in report.split("\n\n"):
        heading, *lines = section.splitlines()
        if "(capacity" in heading:
            stops = [line.split() for line in lines[1:-1]]
            found += [
                (heading.split()[0], stop)
                for before, stop in zip(stops, stops[1:])
                if minutes(before[-2]) < minutes(now) and stop[0] != "standby"
            ]
    return found


def replan(old_report, now, *options):
    """Replaces plan.csv, and checks that the past is kept.

    Returns the report without its "Changes", and then that section.
    """
    output = run("replan", *DAY_FILES, "plan.csv", "--now", now, "--out", "plan.csv", *options)
    *sections, changes, summary = output.split("\n\n")
    report = "\n\n".join([*sections, summary])
    assert begun(report, now) == begun(old_report, now)
    return report, changes


def replan_day(old_report, now, *options):
    """Replaces plan.csv. Returns the number of jobs that it then serves, and how many were moved."""
    old_drivers = drivers()
    report, changes = replan(old_report, now, *options)
    assert run("check", *DAY_FILES, "plan.csv", "--now", now) == report

    new_drivers = drivers()
    moved = sum(new_drivers[job] != driver for job, driver in old_drivers.items())
    assert changes.count(": moved from") == moved
    assert changes.count(": added to") == len(new_drivers) - len(old_drivers)
    return follow_report(report)[0], moved


def release_lines(vehicle, route, now):
    """What "Changes" should say of a released vehicle, going by its printed route."""
    ending = "no stops" if route.endswith("no stops") else f"finishes at {route.split()[-1]}"
    lines = [f"  {vehicle}: released, {ending}."]
    stops = [line.split() for line in route.splitlines()[3:-1]]
    to_come = [stop[:2] for stop in stops if minutes(stop[-4]) + int(stop[-3]) >= minutes(now)]
    for job in rows("jobs.csv", "job"):
        if ["delivery", job] in to_come:
            task = "collect and deliver" if ["pickup", job] in to_come else "deliver"
            lines.append(f"  {vehicle}: still has to {task} {job}.")
    return lines


def release(old_report, now, vehicles, *options):
    """Replaces plan.csv. Returns how many jobs the vehicles have yet to set off for."""
    old_drivers = drivers()
    options += tuple(word for vehicle in vehicles for word in ("--release", vehicle))
    report, changes = replan(old_report, now, *options)
    follow_report(report)

    sections, expected = report.split("\n\n"), []
    for vehicle in vehicles:
        route = next(section for section in sections if section.startswith(f"{vehicle} ("))
        expected += release_lines(vehicle, route, now)
    assert changes.splitlines()[-len(expected):] == expected

    new_drivers = drivers()
    kept = {job for job, driver in new_drivers.items() if driver in vehicles}
    assert old_drivers.keys() <= new_drivers.keys()
    assert all(old_drivers[job] == new_drivers[job] for job in kept)
    return len(kept - {stop[1] for _, stop in begun(report, now)})


# The search serves every job of a tight day that the first draft can't, with less driving than the
# hidden routes take.
hidden_driving = make_day(vehicles=10, jobs=200, places=300, slack=30)
assert plan_day("--rounds", "0")[0] < 200
served, driving = plan_day()
assert served == 200 and driving < hidden_driving, (served, driving)

# Another seed searches differently.
assert plan_day("--rounds", "100", "--seed", "2") != plan_day("--rounds", "100")

# A large fleet with too much work, and then one very long route.
make_day(vehicles=50, jobs=1000, places=2000, slack=60, spare_jobs=1000)
assert 1000 <= plan_day("--rounds", "1000")[0] < 2000
make_day(vehicles=1, jobs=500, places=200, slack=3000, spare_jobs=300, size=10)
assert 500 <= plan_day("--rounds", "200")[0] < 800

# New jobs are fitted into a tight day by moving just a few others, and none if reordering will do.
make_day(vehicles=10, jobs=150, places=300, slack=30)
served, moved = replan_day(plan_without_last(5), "00:00")
assert served == 150 and 0 < moved <= 10, (served, moved)
make_day(vehicles=2, jobs=20, places=200, slack=300)
assert replan_day(plan_without_last(5), "00:00") == (20, 0)

# Half of a large day's work comes in late, when some drivers are on their way home.
make_day(vehicles=50, jobs=1000, places=500, slack=240)
served, _ = replan_day(plan_without_last(500, "--rounds", "500"), "10:00", "--rounds", "1000")
with open("plan.csv") as file:
    assert served > 500 and ",standby,,10:00" in file.read(), served

# The hidden routes need no spare vehicle, but other jobs have to move before it can go home.
make_day(vehicles=10, jobs=100, places=200, slack=30)
with open("vehicles.csv", "a") as file:
    print("spare,100,p0,p0,08:00,20:00", file=file)
assert release(plan_without_last(1, "--rounds", "3000"), "00:00", ["spare"], "--rounds", "0") > 0
assert release(plan_without_last(1, "--rounds", "3000"), "00:00", ["spare"]) == 0

# Three drivers go home, though there's more new work than the others can take.
make_day(vehicles=50, jobs=1000, places=500, slack=120, spare_jobs=1000)
report = plan_without_last(1300, "--rounds", "500")
assert release(report, "08:30", ["v0", "v7", "v20"], "--rounds", "1000") == 0
