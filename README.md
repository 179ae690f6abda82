# routes

`routes` is a terminal command for a courier dispatcher. You give it the day's vehicles, jobs and
travel times, and it plans a route for each driver. A job is a load to collect at one place and
deliver to another, with a window of time at each end. The routes keep to those windows and to each
vehicle's shift and capacity, and the program says what blocks any job that it has to leave out.

It can also check a plan that you've edited by hand, and replan a day that's under way.

## Planning a day

Run these from the top of the checkout. They build the program, and plan the day in
[example/](example):

    stet build -o tmp/routes
    tmp/routes plan example/vehicles.csv example/jobs.csv example/travel.csv --out tmp/plan.csv

That saves the plan as tmp/plan.csv, and prints [example/report.txt](example/report.txt), which ends
like this:

    bike (capacity 15, shift 09:00-11:00): drives 25 minutes, waits 2 minutes
      Stop      Job      Place    Window       Arrive  Wait  Leave  Load
      start              Station                             09:00     0
      pickup    samples  Clinic   09:10-09:15   09:12     0  09:15     2
      delivery  samples  Station  09:30-10:00   09:28     2  09:33     0
      end                Station                09:33

    Unassigned
      bran (load 50, Mill to Bakery)
        No room on van at a time that works. At best, the pickup of bran leaves 130 aboard, 30 over capacity.
        Too big for bike. The capacity of bike is 15.
      piano (load 300, Station to Clinic)
        Too big for van and bike. The capacity of van is 100.

    The plan keeps every rule. It serves 4 of 6 jobs with 2 vehicles and 119 minutes of driving.

Wait is in minutes, and Load is what's aboard when the driver leaves.

`plan` tries first to serve more jobs, however much driving that adds, and then to drive less. All
jobs count the same. It adds the jobs one by one, and then tries 20,000 times to do better by moving
a few of them. That takes about 2 seconds for 200 jobs, 25 seconds for 1,000 and 2 minutes for
8,000, and longer if a vehicle has hundreds of stops. Use `--rounds N` for more or fewer tries, and
`--seed N` for another search.

The same files and options always give the same plan, which may not be the best possible one. But
whatever `--rounds` is, it leaves out no job that some vehicle could do alone, if each of that
vehicle's jobs could go to a different vehicle with no stops.

**`--out` replaces a plan without asking,** even one that you've edited. Copy it first to keep it.

## Checking a plan that you've edited

Edit the saved plan, and then run:

    tmp/routes check example/vehicles.csv example/jobs.csv example/travel.csv tmp/plan.csv

It prints the same kind of report, with the new times and every rule that the plan breaks. If the
plan breaks none, it also says where an unassigned job would now fit. Add `--now TIME` to get the
reasons for unassigned jobs as of that time.

## The files

All four files are comma-separated UTF-8, and begin with a header.

| File | Columns |
|-|-|
| Vehicles | `vehicle`, `capacity`, `start_place`, `end_place`, `shift_start`, `shift_end` |
| Jobs | `job`, `load`, `pickup_place`, `pickup_from`, `pickup_until`, `pickup_minutes`, and the same four for `delivery_` |
| Travel | any label, and then the name of each place |
| Plan | `vehicle`, `stop`, `job`, and `until` if the plan has a standby |

- In the jobs file, `_from` and `_until` are the window for arriving, and `_minutes` is the handling
  time.
- The travel file has a row for each place, with the minutes to drive from it to each column's
  place. Only the time from a place to itself may be blank.
- In a plan, each vehicle's rows are in driving order, and the stop is `pickup` or `delivery`. A job
  that's left out has one row, with no vehicle and the stop `unassigned`.
- A plan may also have a *standby*, written as `van,standby,,10:00`. It sends the driver to their
  end place to wait until that time. As a route's first row, it keeps them at their start place.
- Times are written as `08:30`. After midnight, count on: 1 a.m. is `25:00`, and the last is
  `99:59`.
- Minutes, loads and capacities are whole numbers of up to nine digits. Loads can be in any one
  unit.
- Names have to match exactly, apart from spaces around them.
- Columns may be in any order, and others are ignored, except in the travel file.

## Replanning during the day

Add the new jobs to the jobs file and delete the cancelled ones. Then give `replan` the saved plan
and the time. In example/later_jobs.csv, fish has been cancelled and keys is new:

    tmp/routes replan example/vehicles.csv example/later_jobs.csv example/travel.csv tmp/plan.csv --now 09:05 --out tmp/later_plan.csv

It prints the usual report, with one more section at the end:

    Changes
      fish: cancelled.
      keys: added to bike.
      van: route changed.
      bike: route changed.

    The plan keeps every rule. It serves 4 of 6 jobs with 2 vehicles and 119 minutes of driving.

- A stop is *fixed* if its driver set off for it before now, and so is everything up to a route's
  last standby. Exactly now isn't before. Other stops may be reordered or moved, but a load that's
  aboard stays with its driver.
- Every job that had a driver still has one. After that, `replan` prefers more jobs served, then
  fewer jobs moved to another vehicle, then less driving.
- It moves a driver's job only if that serves more jobs, or hands over more of a released driver's,
  than the best plan that it found without. It moves none if the only job to place fits a route as
  it stands.
- It may reorder stops even if no job is new or cancelled. But a driver whose jobs are the same only
  gets a new order if it saves driving on that route.
- If the new jobs don't all fit as the routes stand, it also *plans them afresh* for just the spare
  vehicles, which are those with no stops left to set off for. It goes on from the better start.
- A driver who has run out of stops can be given work after a standby until now.
- A job with a fixed stop can't be cancelled. If the plan has other problems, you get `check`'s
  report. Nothing is saved in either case.

`replan` takes `plan`'s options, and its `--out` may be the plan that it reads. It makes fewer
tries, so it's usually quicker: adding 200 jobs to 7,800 takes 7 to 40 seconds, or about 80 on a day
so tight that some are left out.

**Always give `--now`.** Without it the time is 00:00, and stops that have been made may be
rewritten. After midnight, count on, as in `--now 25:00`. `replan` and `check` refuse a `--now`
that's before every shift's start if the time 24 hours later is within some shift, and they suggest
that time.

### Letting a driver go home early

`--release VEHICLE` hands that vehicle's work after its fixed stops to the others, and gives it no
new job. Repeat the option for more vehicles.

    tmp/routes replan example/vehicles.csv example/jobs.csv example/travel.csv tmp/plan.csv --now 08:30 --release bike

"Changes" then has a line for each released vehicle:

    Changes
      samples: moved from bike to van.
      van: route changed.
      bike: route changed.
      bike: released, no stops.

Handing over comes before adding any unassigned job, and other jobs may move to make room. The
reasons for unassigned jobs leave released vehicles out.

An *idle* vehicle is one that has no jobs and isn't released. If one can do all of the released
vehicle's jobs that have no fixed stop, in the same order, and the released one stays on time
without them, then they're all handed over, whatever `--rounds` is. No other driver's job moves for
that. If several are released, one idle vehicle may relieve only one of them.

**A release isn't saved.** Give it again at each later replan, or the driver may get work back.
`plan` and `check` don't take it, so `check` may say that a job fits a vehicle that you released.

**A released driver may still have work,** and the exit code is 0 even so. They deliver any load
that's aboard, and keep any job that couldn't be handed over. In the example, the bike is too small
for the van's loads:

    tmp/routes replan example/vehicles.csv example/jobs.csv example/travel.csv tmp/plan.csv --now 09:12 --release van

So "Changes" names each job whose delivery hasn't begun:

    Changes
      van: released, finishes at 10:52.
      van: still has to deliver bread.
      van: still has to collect and deliver fish.

Here a stop has begun if its handling started before now, at Arrive plus Wait, whether or not it's
fixed. On a tight day, more `--rounds` or another `--seed` may find room for a job that's still to
be collected. Otherwise cancel it, if it has no fixed stop, or list it as unassigned in the plan,
and replan with the release again. **Only do that for a job that's still to be collected.** For a
load that's aboard, it would send another driver to a place that the load has left.

### The limits of replanning

- **It assumes that drivers are on time.** It works out where they are from the plan's timetable, so
  if one is running late, the new times will be wrong too.
- **Most wrong times aren't caught.** A `--now` that's too early can rewrite the past. That includes
  `01:00` for `25:00`, on a day when any shift starts by then.
- **A driver who has set off for a pickup keeps it,** even if it opens hours later and they're
  released.
- **A hand-written standby fixes everything before it,** even if it's still to come. That blocks a
  handover or a cancellation of those jobs.
- **Editing a finished job's row, or a travel time that's been driven, rewrites the past** with no
  warning.
- **Lost rows aren't noticed.** Jobs whose rows a plan has lost are taken as new. Jobs whose rows
  the jobs file has lost are taken as cancelled.
- **A job can be moved needlessly,** since no search can always know that there was another way. On
  a busy day it can also miss a way to hand over work that no idle vehicle can take whole.
- **A replan may take longer than `plan`,** if it releases a vehicle or plans afresh. Making room
  for a released vehicle's work gets `--rounds` of its own, and can make a replan two or three times
  as long, or up to 4 minutes for 8,000 jobs. Planning afresh adds the time that `plan` would take
  for those jobs.

## Exit codes

| Code | Meaning |
|-|-|
| 0 | The plan keeps the rules, though some jobs may be unassigned. |
| 1 | `check` or `replan` found problems with the plan. |
| 2 | A file or an option is bad, or it's too late to cancel a job. |
| 3 | The output couldn't be written. |
| 141 | The report's reader stopped early, as `head` does. The plan has been saved by then. |

## What's proved, and what's only tested

What's *proved* holds for every day and plan, since the compiler has checked it. What's *only
tested* has been tried on examples and on made-up days. To check both again, run
`stet prove --thorough` and then `stet test --thorough --scripts`.

The proofs begin after the files and options are read, and stop before the answers are put into
words. For a replan, they begin once the cancelled jobs are out of the plan. Below, a job *fits* a
route if it can be added somewhere after the fixed stops, with the other stops in the same order.

### Every route keeps the rules, and no job is lost

The rules are that every pickup has its delivery later on the same vehicle, no stop is late or
overloaded, every driver finishes within their shift, and every job is planned once or listed once
as unassigned.

- It's proved that `plan` and `replan` come to an end, and that their plans keep the rules
  (src/planner.stet and src/replanner.stet). So does each step of their searches (src/draft.stet).
- It's proved that in such a plan the load always fits the vehicle, no job is forgotten, and nobody
  is still at a stop after their shift (src/harm.stet).
- It's proved that `check` finds no problem exactly when a plan keeps the rules. Each problem that
  it finds is real, with the true times, loads and counts, and it leaves none out (src/rules.stet).

### The times and loads are right

- It's proved that a route's arrivals, waits, departures, loads and driving are worked out
  correctly, with each wait or standby carried through the later stops. So is a plan's total driving
  (src/timetable.stet).
- It's proved that in any plan, even one with problems, the load is that of the jobs that have been
  collected and not dropped since (src/harm.stet).
- The report's text is only tested, including its totals of waiting and the names and numbers in its
  sentences. test/large_day.py follows the printed routes of up to 2,000 jobs by its own arithmetic.

### A job is only left out for a true reason

- It's proved that neither `plan` nor `replan` leaves out a job that fits a route, other than a
  released vehicle's. The search for a job's place in a route misses no position that works, and
  finds one that adds the least driving (src/tour.stet).
- It's proved that an unassigned job is said to fit a vehicle exactly when it does, and that
  otherwise the obstacle is true. "No room" means that the job can be on time, but only with an
  overload. "No time" and "Out of reach" mean that something would be late wherever it went
  (src/obstacles.stet).
- It's proved that no position after the fixed stops does better than a reason says: none is on time
  with less overload, or within capacity and less late. That the "At best" figure can be had without
  disturbing the fixed stops is only tested.
- It's proved that when a job's obstacles are grouped by kind, none is dropped, and each group's
  details are of a vehicle that came closest (src/report.stet). That the reasons leave released
  vehicles out is only tested.
- It's only tested that `plan` frees a vehicle for a job that's left out, whenever idle ones could
  take its jobs.

### Replanning keeps the past, and drops no job

- It's proved that a pickup or delivery that a driver set off for before now keeps its vehicle, its
  place in the route and its times, and that nobody sets off for any other before now.
- It's proved that no job that had a driver loses one, though it may move to another
  (src/replanner.stet).
- It's proved that a route's fixed stops are worked out correctly for any time, and so is whether
  more work would need a standby (src/fixed.stet).
- It's only tested that a standby, and all before it, is kept while any of the work after it is, and
  that one is only added where it's needed.
- Finding the new and cancelled jobs is only tested, and so is refusing one that it's too late to
  cancel.

### A released driver's work is handed over

- It's proved that a released vehicle gets no job that it didn't already have (src/replanner.stet).
- It's proved that if an idle vehicle could take a released one's work whole, that work is all
  handed over. If it could do so for any of several, at least one of them keeps none.
- It's proved that "Changes" has every job that a released driver still has to deliver, and no
  other, and is right about which are still to be collected (src/changes.stet). The rest of
  "Changes" is only tested, including its order.
- It's only tested that as many released vehicles are relieved as idle ones could relieve, and that
  no other driver's job moves for that.
- It's only tested that handing over comes before adding jobs, and that a released vehicle keeps no
  job that could simply move to another route.

### The plans are good, and change no more than they need to

- It's proved that `plan`'s improving rounds never end with fewer jobs than they began with, or with
  as many jobs and more driving (src/search.stet).
- How good the plans and replans are is only tested, against the best possible on tiny days and
  against known routes on larger ones.
- It's only tested that a replan does as well as `plan` would with just the idle vehicles and the
  jobs with no driver, on days where those vehicles could do each such job alone.
- The rules above on when `replan` moves a job or reorders a route are only tested.

### The program reads what you gave it, and doesn't crash

- Reading and writing the files and the exit codes are only tested. So is which `--now` is refused,
  and that `--now` and `--release` reach the replan, "Changes" and the reasons as you gave them.
- It's only tested that nothing crashes, and that working out the obstacles comes to an end. The
  tests include damaged files, and days with the largest numbers that the files allow.
- Indexes and arithmetic are checked as the program runs, and a slip there would stop it with an
  error. Two more things are checked on every call in the same way: that freeing a vehicle serves
  one more job, and that routes which were planned afresh keep the rules when they're copied into a
  replan.
- It's only tested that an overbooked van isn't many times slower to plan for one kind of work than
  for another (test/full_vans.py). The running times above were measured by hand.

## Changing the program

Read [NOTES.md](NOTES.md) first, for the rules that must always hold. src/main.stet has the
commands. `plan` is in src/planner.stet, and `replan` is in src/replanner.stet, which lists its
stages. Each module's tests are beside it, those that run whole commands are in src/commands/, and
the scripts in test/ run large days through the built program.
