# Reviews

## 2027-01-06, at fe8a101

Tried, with the built program:
- About 11,800 replans of tiny days, in chains with new jobs, cancellations and releases, against a
  separate model and the best possible replan. None broke a rule or moved a stop that a driver had
  set off for. Without closed roads, one fell short of the best, and only in its driving. With them,
  68 served or handed over fewer jobs than was possible. NOTES.md warns of closed roads.
- 270 days of 15 to 500 jobs, on which an idle relief van could take a released van's whole route.
  That found the bug below.
- 40 odd names through `plan`, `check`, `replan` and `--release`; plans that were cut short, doubled,
  piped in or given a BOM and CRLF; `--out` through links and onto an input; and the time to replan
  days of up to 1,500 jobs. Larger days weren't tried.

### Bug: a released driver keeps work that an idle, identical van could take, and that van gets new jobs

Save this as tmp/day.py. It makes a day with ordinary windows and no shortcuts.

```python
import math, random, sys
vans, jobs, seed = map(int, sys.argv[1:])
r = random.Random(seed)
at = [(r.uniform(0, 20), r.uniform(0, 20)) for _ in range(40)]
hm = lambda m: f"{m // 60:02}:{m % 60:02}"
t, v, j = (open(f"tmp/{name}.csv", "w") for name in "tvj")
print("from", *(f"p{i}" for i in range(40)), sep=",", file=t)
for i, a in enumerate(at):
    print(f"p{i}", *(math.ceil(math.dist(a, b)) for b in at), sep=",", file=t)
print("vehicle,capacity,start_place,end_place,shift_start,shift_end", file=v)
for i in range(vans):
    print(f"v{i},100,p0,p0,08:00,17:00", file=v)
print(open("example/jobs.csv").readline(), end="", file=j)
for i in range(jobs):
    m = r.randrange(480, 900, 15)
    load, a, b = r.randint(1, 30), r.randrange(40), r.randrange(40)
    print(f"j{i},{load},p{a},{hm(m)},{hm(m + 120)},2,p{b},{hm(m)},{hm(m + 240)},2", file=j)
```

Plan the day, add a relief van that's the same as v0, and release v0 before anyone has set off:

```sh
python3 tmp/day.py 1 40 3
tmp/main plan tmp/v.csv tmp/j.csv tmp/t.csv --out tmp/p.csv
echo relief,100,p0,p0,08:00,17:00 >> tmp/v.csv
tmp/main replan tmp/v.csv tmp/j.csv tmp/t.csv tmp/p.csv --release v0
```

**The right answer** is `v0: released, no stops.` The relief van can drive v0's 38 jobs just as they
stand: `check` passes the plan with `v0` changed to `relief`. The ticket says that the work is handed
over, and that this "comes before adding any unassigned job". README.md allows for a search that
finds no room on a tight day, but here a whole van is free.

**The program** leaves j14 with v0, prints `j29: added to relief.` and
`v0: released, finishes at 13:26.`, and exits with 0. It's worse on busier days:

| day.py's arguments | Jobs left with v0 | v0 finishes | Unassigned jobs added | Others' jobs moved |
|-|-|-|-|-|
| `1 40 3` | 1 of 38 | 13:26 | 1 | 0 |
| `2 140 6` | 7 of 58 | 15:07 | 3 | 2 |
| `4 280 0` | 7 of 66 | 14:53 | 6 | 3 |
| `2 80 3` | 0 of 38 | no stops | 0 | 2, though none had to move |

In `2 140 6`, the added jobs take room that the handover needed: list j17, j41, j121 and v0's j103 as
unassigned in the result, and `check` says that j103 fits on relief. v0 kept work on 39 of 216 similar
days, the smallest of 40 jobs. `--rounds 200000` mends these four, but seeds 2 and 3 mend only the
first.

### For the owner to decide

Each of these follows the tickets or the notes, exits with 0 and could hurt.
1. **A released driver can be kept for hours by a job that isn't aboard.** A van starts at 08:00, and
   its only pickup opens at 15:00. Released at 08:30, it has already set off, so it waits there and
   finishes at 15:43 while an identical van is idle. Cancelling the job is refused. Listing it as
   unassigned works, but that also erases the drive from the plan.
2. **Nothing says that a handover failed.** `van: released, finishes at 10:52.` reads the same whether
   the driver has only fixed stops or three more jobs. This is NOTES.md's open question.
3. **README.md's way out, to list the job as unassigned, is unsafe for a load that's aboard.** Another
   driver is then sent to collect it from a place that it has left.
4. **A standby that's still to come blocks a handover.** With a job at 10:00, a standby until 13:00 and
   a job at 15:00, a release at 07:00 hands over only the second job. Replanning that result with the
   same options hands over the first too.
5. **A wrong or missing `--now` rewrites the past.** On a shift of 22:00-30:00, `--now 01:00` in place
   of `25:00` moves a job that was delivered at 22:37 to another van, to be collected at 22:12.
6. **A plan that has lost its last rows can pass for a whole one.** Cut the example's saved plan to its
   first three lines, and replan at 10:30. Three jobs that are done or aboard become unassigned, and
   "Changes" says `None.`
7. **A release can take longer than `plan`,** which the replanning ticket ruled out: 17 seconds against
   11, for 600 jobs on two vans.

## 2027-01-06, at a8fb647

This looked where the review above didn't. Tried, with the built program:
- `check` on 10,000 random edited plans, a quarter of them broken, with standbys, `--now`, closed roads
  and shifts past midnight. The timetables, route problems and reasons all matched a separate model,
  including the "At best" figures after fixed stops, which aren't proved.
- About 60 odd vehicles, jobs and travel files (line ends, encodings, stray quotes, numbers, times,
  empty and doubled), and output to a full device, a folder and standard output.
- `plan` on days with a known answer: mixed fleets, exact packing, a ring road and impossible jobs.
- 56 replans that add five jobs to days of 90 to 1,000. None moved jobs just among vehicles that
  gained no work. Then 120 replans with a whole van's worth of new jobs, which found the bug below.
- Times for depot rounds, overbooked days and 8,000 jobs on 50 to 400 vans. At worst, `plan` took 97
  seconds, `replan` 53, a release 75 and `check` 12. Nothing crashed.

### Bug: `replan` moves drivers' jobs and serves no more by it, though an idle van could take all the new ones

This is a minor one, since the result keeps rules 1 to 11. It's like the last row of the table above,
but needs no `--release`. With the same tmp/day.py, cut v0's rows out of a plan, so that v0 is idle
and its jobs are new:

```sh
python3 tmp/day.py 4 210 15
tmp/main plan tmp/v.csv tmp/j.csv tmp/t.csv --out tmp/whole.csv
grep -v ^v0, tmp/whole.csv > tmp/p.csv
tmp/main replan tmp/v.csv tmp/j.csv tmp/t.csv tmp/p.csv
```

**The right answer** moves no job. tmp/whole.csv passes `check`, and serves all 210 without touching
v1, v2 or v3. The best plan isn't required, but NOTES.md says that replanning "moves other drivers'
jobs only to hand over or serve more", and README.md's one exception to that is a release.

**The program** serves the same 210, but moves nine, as in `j15: moved from v2 to v3.`, and exits with 0.

| day.py's arguments | Served by whole.csv, with no moves | Served by `replan` | Jobs moved |
|-|-|-|-|
| `2 90 0` | 90 | 90 | 1 |
| `3 150 15` | 150 | 150 | 7 |
| `4 210 15` | 210 | 210 | 9 |
| `4 210 5` | 208 | 205 | 5 |

On 20 of the 120 days, it moved jobs and served no more than whole.csv. `--rounds 200000` mends the
first three rows. `--seed 2` mends the second, but makes the third worse, with 13 moved and 209 served.

### For the owner to decide

Each of these follows the spec or the tickets, and could hurt.
1. **`plan` can leave jobs out while much of a mixed fleet is idle, depending on the order of VEHICLES.**
   List 50 trucks of capacity 100 and then 50 bikes of 10, all at one depot from 08:00 to 10:00. There
   are 50 loads of 10 due by 09:00, and then 50 of 100 due by 09:30. All are collected by 08:20 at a
   place 10 minutes away, and go to one that's 30 from both, with 2 minutes at each end. It serves 93:
   seven trucks carry 35 small loads while 35 bikes have no stops. With the bikes listed first, it
   serves all 100. With 25 of each, both orders serve them all.
2. **Changing the row of a job that's done rewrites the past.** The example's samples is delivered by
   09:33. Reuse its row for a second run, as `samples,5,Depot,09:00,10:40,3,Station,09:00,11:00,3`, and
   replan at 10:00. It's shown as collected at 09:10 and counted as served, and "Changes" says `None.`
   Nobody is sent for it. README.md warns only of drivers who are late.
3. **So does changing a travel time.** At 10:05, the van is loading fish, and cancelling it is refused.
   Raise Bakery to Harbour from 30 to 50, for a jam that began after the van got through, and the
   cancellation is accepted.
4. **A break that's written as a standby stops any earlier job from being cancelled.** Give the van
   flour, a standby until 09:40 and fish. Cancelling flour is refused even at 07:00, before the shift.
5. **A jobs file that has lost its last rows cancels those jobs,** unless one has a fixed stop. With
   only flour left, a replan of the example at 08:30 cancels the other five and exits with 0. "Changes"
   lists them, but with `--out` onto PLAN, their places in the routes would be gone by then.
