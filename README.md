# routes

Plans a day's courier routes for paired pickups and deliveries, within their time windows and the
vehicles' shifts and capacities. It prints each driver's stops, says what blocks any job that it
leaves unassigned, checks a plan that you've edited, and replans a day that's under way.

## Running it

    stet build -o tmp/routes
    tmp/routes plan example/vehicles.csv example/jobs.csv example/travel.csv --out tmp/plan.csv
    tmp/routes check example/vehicles.csv example/jobs.csv example/travel.csv tmp/plan.csv

Both commands print [example/report.txt](example/report.txt), which ends like this:

    bike (capacity 15, shift 09:00-11:00): drives 25 minutes, waits 2 minutes
      Stop      Job      Place    Window       Arrive  Wait  Leave  Load
      start              Station                             09:00     0
      pickup    samples  Clinic   09:10-09:15   09:12     0  09:15     2
      delivery  samples  Station  09:30-10:00   09:28     2  09:33     0
      end                Station                09:33

    Unassigned
      bran (load 50, Mill to Bakery)
        No room on van at a time that works. At best, the pickup of bran leaves 130 aboard, 30 over capacity.
        Too big for bike. The capacity of bike is 15.
      piano (load 300, Station to Clinic)
        Too big for van and bike. The capacity of van is 100.

    The plan keeps every rule. It serves 4 of 6 jobs with 2 vehicles and 119 minutes of driving.

Wait is in minutes, and Load is what's aboard on leaving. Edit the saved plan and run `check` again
to see the new times, every rule that it breaks, and where an unassigned job would now fit.

`plan` adds the jobs one by one, and then tries 20,000 times to do better by moving a few of them.
That takes about 2 seconds for 200 jobs, 25 seconds for 1,000 and 2 minutes for 8,000, and longer
if a vehicle has hundreds of stops. Use `--rounds N` for more or fewer tries, and `--seed N` for
another search. The same files and options always give the same plan. It may not be the best
possible one. But whatever `--rounds` is, it leaves out no job that some vehicle could do alone, if
each of that vehicle's jobs could go to a different vehicle with no stops.

**`--out` replaces a plan without asking,** even one that you've edited. Copy it first to keep it.

The exit code is 0 for a plan that keeps the rules, even with unassigned jobs, 1 if `check` or
`replan` found problems, 2 for a bad file or option or a job that it's too late to cancel, and 3 if
the output couldn't be written. If the report's reader stops early, as `head` does, it's 141, and
the plan has been saved by then.

## Replanning

Add new jobs to the jobs file, delete the cancelled ones, and give the saved plan and the time:

    tmp/routes replan vehicles.csv jobs.csv travel.csv plan.csv --now 09:05 --out plan.csv

It prints the usual report, with a section like this before the last line:

    Changes
      fish: cancelled.
      keys: moved from van to bike.
      sacks: added to van.
      van: route changed.
      bike: route changed.

**Replanning assumes that drivers are on time.** It works out where they are from the plan's
timetable, so if one is running late, the new times will be wrong too. Without `--now` it's 00:00,
and stops that have been made may be rewritten.

**After midnight, count on:** 1 a.m. is `--now 25:00`. `replan` and `check` refuse a `--now` that's
before every shift's start if the time 24 hours later is within some shift, and suggest that one.
**Other wrong times aren't caught,** and one that's too early can rewrite the past. That includes
`01:00` on a day when any shift starts by then.

- A stop is fixed if its driver set off for it before now, and so is everything up to a route's last
  standby. Exactly now isn't before. Other stops may be reordered or moved, but a load that's aboard
  stays with its driver.
- Every job that had a driver still has one. After that it prefers more jobs served, then fewer jobs
  moved to another vehicle, then less driving.
- **A job can still be moved needlessly,** since no search can always know that there was another
  way. To make that rare, if new jobs don't all fit as the routes stand, they're also planned afresh
  for just the vehicles with no stops left to set off for, and it goes on from the better start.
- A driver who has run out of stops can take work after a *standby* until now. That sends them to
  the end place to wait, or as a route's first row, keeps them at the start place.
- A job with a fixed stop can't be cancelled. If the plan has other problems, you get `check`'s
  report. Nothing is saved in either case.

It takes `plan`'s options, and makes fewer tries, so it's quicker: 7 to 40 seconds to add 200 jobs
to 7,800. Planning afresh for idle vehicles adds the time that `plan` would take for those jobs, so
a replan that needs it may take longer than `plan`. `check --now TIME` gives the reasons for
unassigned jobs as of that time.

### Letting a driver go home early

    tmp/routes replan vehicles.csv jobs.csv travel.csv plan.csv --now 09:00 --release van --out plan.csv

`--release VEHICLE` hands that vehicle's work after its fixed stops to the others, and gives it no
new job. Repeat it for more vehicles. Handing over comes before adding any unassigned job, and other
jobs may move to make room. The reasons for unassigned jobs leave released vehicles out, and
"Changes" has a line for each, such as `van: released, finishes at 09:23.`

If a vehicle with no stops can do all of the jobs that have no fixed stop, in the same order, and the
released one stays on time without them, they're all handed over, whatever `--rounds` is. No other
driver's job moves for that. With several released, one idle vehicle may relieve only one.

**A release isn't saved.** Give it again at each later replan, or the driver may get work back.
`plan` and `check` don't take it, so `check` may say that a job fits a vehicle that you released.

**A released driver may still have work,** and the exit code is 0 even so. They deliver any load
that's aboard, and keep any job that couldn't be handed over, since no job loses its driver. Their
line is followed by each job whose delivery hasn't begun:

    van: released, finishes at 10:52.
    van: still has to collect and deliver fish.
    van: still has to deliver bread.

Here a stop has begun if its handling started before now, at Arrive plus Wait, whether or not it's
fixed. On a tight day, more `--rounds` or another `--seed` may find room for a job that's still to
be collected. Otherwise cancel it, if it has no fixed stop, or list it as unassigned in the plan,
and replan with the release again. **Only do that for a job that's still to be collected.** For a
load that's aboard, it would send another driver to a place that the load has left.

If the work doesn't all fit the other routes as they stand, making room gets `--rounds` of its own,
and the replan takes two or three times as long: up to 4 minutes for 8,000 jobs.

## The files

They're all comma-separated UTF-8, with a header. [example/](example) has a day to start from.

| File | Columns |
|-|-|
| Vehicles | `vehicle`, `capacity`, `start_place`, `end_place`, `shift_start`, `shift_end` |
| Jobs | `job`, `load`, `pickup_place`, `pickup_from`, `pickup_until`, `pickup_minutes`, and the same four for `delivery_` |
| Travel | A label, and then one for each place. Each place also has a row, with the minutes to drive from it to each column's place. Only the time from a place to itself may be blank |
| Plan | `vehicle`, `stop`, `job`. The stop is `pickup` or `delivery`, and each vehicle's rows are in driving order. A job that's left out has one row, with no vehicle and the stop `unassigned`. A standby is written as `van,standby,,10:00`, under a fourth column, `until` |

- `_from` and `_until` are the window for arriving, and `_minutes` is the handling time.
- Times are written as `08:30`. After midnight, count on: 1 a.m. is `25:00`, and the last is `99:59`.
- Minutes, loads and capacities are whole numbers of up to nine digits. Loads can be in any one unit.
- Names have to match exactly, apart from spaces around them.
- Columns may be in any order, and others are ignored, except in the travel file.

## What's proved, and what's tested

These are proved for every day and plan, as they've been read from the files. A job *fits* a route if
it can be added at some position after the fixed stops, with the other stops in the same order.
- A route's arrivals, waits, departures, loads and minutes of driving are worked out correctly, with
  each wait or standby carried through the later stops. So is a plan's total driving (src/timetable.stet).
- The check finds no problem exactly when every pickup has its delivery later on the same vehicle,
  no stop is late or overloaded, every driver finishes within their shift, and every job is planned
  once or listed once as unassigned. Each problem that it finds is real, with the true times, loads
  and counts, and it leaves none out (src/rules.stet).
- In any plan, even one with problems, the load is that of the jobs that have been collected and
  not dropped since. In a plan that passes, it always fits the vehicle, no job is forgotten, and
  nobody is still at a stop after their shift (src/harm.stet).
- The search keeps those rules after every change that it makes (src/draft.stet). It comes to an
  end, and its plan would pass the check (src/planner.stet).
- That plan leaves out no job that fits one of its routes (src/planner.stet). The search for a job's
  place in a route misses no position that works, and finds one that adds the least driving
  (src/tour.stet).
- A route's fixed stops are worked out correctly for any time, and so is whether more work would
  need a standby (src/fixed.stet).
- An unassigned job is said to fit a vehicle exactly when it does, and otherwise the obstacle is
  true. "No room" means that the job can be on time, but only with an overload. "No time" and "Out of
  reach" mean that something would be late wherever it went (src/obstacles.stet).
- No position after the fixed stops does better than a reason says: none is on time with less
  overload, or within capacity and less late (src/obstacles.stet). That the "At best" figure can be
  had without disturbing the fixed stops is only tested.
- When a job's obstacles are grouped by kind, none is dropped, and the vehicle that's picked for
  each group's details is one that came closest (src/report.stet).
- `plan`'s improving rounds never end with fewer jobs than they began with, or with as many jobs
  and more driving (src/search.stet).

These are proved of replanning, once the cancelled jobs are out of the plan (src/replanner.stet):
- It comes to an end, and its result would pass the check.
- A pickup or delivery that a driver set off for before now keeps its vehicle, its place in the route
  and its times. Nobody sets off for any other before now.
- No job that had a driver loses one, though that driver may be a released one.
- No job is left out that fits the route of a vehicle that isn't released.
- A released vehicle gets no job that it didn't already have.
- If a vehicle that has no stops, and isn't released, could take a released one's work whole, that
  work is all handed over. If it could do so for any of several, at least one of them keeps none.

"Changes" is proved to have every job that a released driver still has to deliver, and no other, and
to be right about which are still to be collected (src/changes.stet).

The proofs begin after the files and options are read, and stop before the answers are put into
words. They're about runs that finish, so they don't rule out a crash. Indexes and arithmetic are
checked as the program runs, and a slip there would stop it with an error. Two more things are
checked on every call in the same way: that freeing a vehicle serves one more job, and that routes
which were planned afresh keep the rules when they're copied into the replan.

Only tested:
- Reading and writing the files, the exit codes, and the report's text, including its totals of
  waiting and the names and numbers in its sentences. test/large_day.py follows the printed routes
  of days with up to 2,000 jobs by its own arithmetic.
- That `plan` frees a vehicle for a job that's left out, whenever idle ones could take its jobs.
- That `--now` and `--release` are applied as you gave them, to the replan, "Changes" and the
  reasons, and which `--now` is refused.
- Finding the new and cancelled jobs, refusing one that it's too late to cancel, and the rest of
  "Changes", including its order.
- That replanning keeps a standby, and all before it, while any of the work after it is kept, and
  only adds one where it's needed.
- That a released vehicle keeps no job that could simply move to another route, and that the reasons
  leave released vehicles out.
- That with several released and several idle vehicles, as many are relieved as could be, and that
  no other driver's job moves for a whole handover.
- That handing over comes before adding jobs, and that replanning only moves jobs to hand over or
  serve more than it could find a way to without. On a busy day, it can miss such a way, or a way to
  hand over work that no idle vehicle can take whole.
- That a replan does as well as `plan` would with just the idle vehicles and the jobs with no
  driver, on days where those vehicles could do each such job alone.
- That a driver whose jobs are the same only gets a new order if it saves driving.
- That nothing crashes, and that working out the obstacles comes to an end. The tests include
  damaged files, and days with the largest numbers that the files allow.
- How good the plans and replans are, against the best possible on tiny days and known routes on larger ones.
- That an overbooked van isn't many times slower to plan for one kind of work than for another
  (test/full_vans.py). The times above were measured by hand.
