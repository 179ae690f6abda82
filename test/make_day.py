"""Writes a made-up day's three files, for the scripts that run the built program."""
import math
import random


def clock(minutes):
    return f"{minutes // 60:02}:{minutes % 60:02}"


def make_day(vehicles, jobs, places, slack, spare_jobs=0, size=30):
    """Builds the windows around hidden routes, so a plan that serves `jobs` jobs is known to exist.

    Each window reaches up to `slack` minutes to either side of its hidden arrival. The spare jobs
    are copies of others, to make more work than the vehicles can do. Returns the hidden routes'
    minutes of driving.
    """
    rng = random.Random(1)
    points = [(rng.uniform(0, size), rng.uniform(0, size)) for _ in range(places)]
    travel = [[round(math.dist(a, b) * rng.uniform(1, 1.2)) for b in points] for a in points]
    with open("travel.csv", "w") as file:
        print("from", *(f"p{to}" for to in range(places)), sep=",", file=file)
        for place, row in enumerate(travel):
            print(f"p{place}", *row, sep=",", file=file)

    vehicle_rows, job_rows, driving = [], [], 0
    for vehicle in range(vehicles):
        place, time, aboard, left, most = 0, 480, [], jobs // vehicles, 0
        while left or aboard:
            target = min(rng.sample(range(places), 10), key=lambda to: travel[place][to])
            driving += travel[place][target]
            time += travel[place][target]
            place = target
            opens, closes = max(time - rng.randint(0, slack), 0), time + rng.randint(0, slack)
            site = f"p{place},{clock(opens)},{clock(min(closes, 5999))},2"
            time += 2
            if left and (not aboard or (len(aboard) < 4 and rng.random() < 0.5)):
                aboard.append((rng.randint(1, 20), site))
                most = max(most, sum(load for load, _ in aboard))
                left -= 1
            else:
                load, pickup = aboard.pop(rng.randrange(len(aboard)))
                job_rows.append(f"{load},{pickup},{site}")
        driving += travel[place][0]
        vehicle_rows.append(f"v{vehicle},{most},p0,p0,08:00,{clock(time + travel[place][0])}")

    job_rows += rng.choices(job_rows, k=spare_jobs)
    rng.shuffle(job_rows)
    with open("vehicles.csv", "w") as file:
        print("vehicle,capacity,start_place,end_place,shift_start,shift_end", file=file)
        print(*vehicle_rows, sep="\n", file=file)
    with open("jobs.csv", "w") as file:
        ends = ("pickup", "delivery")
        columns = [f"{end}_{part}" for end in ends for part in ("place", "from", "until", "minutes")]
        print("job", "load", *columns, sep=",", file=file)
        for number, row in enumerate(job_rows):
            print(f"j{number},{row}", file=file)
    return driving
