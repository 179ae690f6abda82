# Notes

## Open questions about the spec
None.

## Rules that must always hold
These hold for a replanned day as well as a planned one.

1. A job's pickup and delivery ride on the same vehicle, pickup first.
2. No stop is served outside its window, and no driver works outside their shift.
3. No stop leaves a vehicle overloaded.
4. The printed times can be driven: a driver who arrives early waits, and every later stop is that
   much later.
5. Every job is either planned exactly once or listed as unassigned, never both and never neither.
6. What's said to block an unassigned job is true, and no job is left out that fits into a route,
   after its fixed stops. A released vehicle's route doesn't count.
7. The check passes a plan that I edited if it keeps rules 1 to 5, and only then. So it passes one
   that lists a job as unassigned, even if the job would fit.
8. Replanning never changes the past. Fixed stops keep their vehicle, order and times, and nobody
   sets off for any other stop before now.
9. No job that had a driver loses one, unless I cancelled it.
10. A released vehicle gets no job that it didn't already have.
11. A released driver's remaining work is handed over if an idle vehicle can take it whole. A
    vehicle is idle if it isn't released, and has no pickup or delivery once the cancelled jobs are
    out.
12. "Changes" names every job that a released driver still has to deliver, and no other.

## Other rules
- **Times.** Handling has to start inside the window, both ends included, and may run past its end.
  A driver leaves the start place when the shift starts, and has to reach the end place by the time
  it ends. A vehicle with no stops drives nothing, even if its end place is elsewhere.
- **Travel.** Travel times may differ by direction, and a detour may be quicker than the direct leg,
  but a driver goes straight from each stop to the next. So a job beyond a closed road can be left
  out though there's a way round.
- **Reasons.** The reasons for an unassigned job are left out while a plan has problems. They're
  about the routes as they stand, with their stops in the same order, and consider only positions
  after the fixed stops, with a standby until now where one is needed. "At best" relaxes one limit
  at a time, and judges a position by its worst stop.
  - "No room" gives the least overload of the positions that are on time.
  - "No time" gives the least lateness of the positions that overload nothing.
  - "Out of reach" is given instead if the job would be late by itself after the fixed stops,
    whatever is aboard, and the route's other stops are no shortcut that helps. It says "the only
    job left" if `--now` is given or the plan has a standby.
- **Standbys.** A standby has no window and loads nothing, so it's never late or overloaded.
  Replanning adds one only to give work to a driver who set off for the end place before now, or who
  has no stops and whose shift began before now. One with no pickup or delivery anywhere after it is
  left out.
  - If it's like that in the file, it fixes nothing, and leaving it out isn't a change of route.
  - If its work is cancelled or moved, it stays fixed during that replan, with the stops before it,
    even on a released vehicle, and new work goes after it. If it gets none, it's left out, and a
    job that fits only the shorter route is handed over or added to it. That can delay stops that
    only the standby had fixed, but none that the driver has set off for. On an idle vehicle, it
    also goes if it's in the way of rule 11.
- **Handing over.** Replanning prefers fewer jobs left with released vehicles, however late those
  then finish. If idle vehicles can't relieve every released driver, those with the most work come
  first. The work needn't end up on the idle vehicle, if it does better elsewhere.
- **Cancelled jobs.** One with a fixed stop is refused before any other problem with the plan. Times
  past its stop can't be worked out, so only the first such job on each route is named. Any other is
  listed under "Changes", even if it was unassigned.
- **Plans with problems.** A stop that collects a job that's already aboard, or drops one that
  isn't, takes its usual time and doesn't change the load. When `replan` reports a plan's problems,
  new jobs are listed after the plan's own unassigned ones.
- **Quotes in a file.** A quoted cell may have line breaks. But the file is refused if the lines on
  which the cell starts and ends each have enough commas to be a whole row, since stray quotes would
  hide rows that way. A cell in the header can't have both a line break and a comma.
