"""Writes a made-up day's three files, for the scripts that run the built program."""
import math
import random


def clock(minutes):
    return f"{minutes // 60:02}:{minutes % 60:02}"


def make_day(vehicles, jobs, places, slack, spare_jobs=0, size=30):
    """Builds the windows around hidden routes, so a plan that serves `jobs` jobs is known to exist.

    Each window reaches up to `slack` minutes to either side of its hidden arrival. The spare jobs
    are copies of others, to make more work than the vehicles can do. Returns the hidden routes'
    minutes of driving.
    """
    rng = random.Random(1)
    points = [(rng.uniform(0, size), rng.uniform(0, size)) for _ in range(places)]
    travel = [[round(math.dist(a, b) * rng.uniform(1, 1.2)) for b in points] for a in points]

    vehicle_rows, job_rows, driving = [], [], 0
    for vehicle in range(vehicles):
        place, time, aboard, left, most = 0, 480, [], jobs // vehicles, 0
        while left or aboard:
            target = min(rng.sample(range(places), 10), key=lambda to: travel[place][to])
            driving += travel[place][target]
            time += travel[place][target]
            place = target
            opens, closes = max(time - rng.randint(0, slack), 0), time + rng.randint(0, slack)
            site = f"p{place},{clock(opens)},{clock(min(closes, 5999))},2"
            time += 2
            if left and (not aboard or (len(aboard) < 4 and rng.random() < 0.5)):
                aboard.append((rng.randint(1, 20), site))
                most = max(most, sum(load for load, _ in aboard))
                left -= 1
            else:
                load, pickup = aboard.pop(rng.randrange(len(aboard)))
                job_rows.append(f"{load},{pickup},{site}")
        driving += travel[place][0]
        vehicle_rows.append(f"v{vehicle},{most},p0,p0,08:00,{clock(time + travel[place][0])}")

    job_rows += rng.choices(job_rows, k=spare_jobs)
    rng.shuffle(job_rows)
    write_day(vehicle_rows, job_rows, travel)
    return driving


def make_busy_day(vans, jobs, seed):
    """Identical vans, and jobs with ordinary windows and no shortcuts. They may not all fit."""
    rng = random.Random(seed)
    points = [(rng.uniform(0, 20), rng.uniform(0, 20)) for _ in range(40)]
    job_rows = []
    for _ in range(jobs):
        opens = rng.randrange(480, 900, 15)
        load, *places = rng.randint(1, 30), rng.randrange(40), rng.randrange(40)
        ends = zip(places, (opens + 120, opens + 240))
        sites = (f"p{place},{clock(opens)},{clock(closes)},2" for place, closes in ends)
        job_rows.append(f"{load},{','.join(sites)}")
    travel = [[math.ceil(math.dist(a, b)) for b in points] for a in points]
    write_day([f"v{van},100,p0,p0,08:00,17:00" for van in range(vans)], job_rows, travel)


def write_day(vehicle_rows, job_rows, travel):
    """The jobs are named j0, j1 and so on, and the places p0, p1 and so on."""
    with open("travel.csv", "w") as file:
        print("from", *(f"p{to}" for to in range(len(travel))), sep=",", file=file)
        for place, row in enumerate(travel):
            print(f"p{place}", *row, sep=",", file=file)
    with open("vehicles.csv", "w") as file:
        print("vehicle,capacity,start_place,end_place,shift_start,shift_end", file=file)
        print(*vehicle_rows, sep="\n", file=file)
    with open("jobs.csv", "w") as file:
        ends = ("pickup", "delivery")
        columns = [f"{end}_{part}" for end in ends for part in ("place", "from", "until", "minutes")]
        print("job", "load", *columns, sep=",", file=file)
        for number, row in enumerate(job_rows):
            print(f"j{number},{row}", file=file)
