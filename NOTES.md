# Notes

## Open questions about the spec
None.

## Rules that must always hold
1. A job's pickup and delivery ride on the same vehicle, pickup first.
2. No stop is served outside its window, and no driver works outside their shift.
3. No stop leaves a vehicle overloaded.
4. The printed times can be driven: a driver who arrives early waits, and every later stop is that
   much later.
5. Every job is either planned exactly once or listed as unassigned, never both and never neither.
6. What's said to block an unassigned job is true, and no job is left out that fits into a route,
   after its fixed stops. A released vehicle's route doesn't count.
7. The check passes a plan that I edited if it keeps rules 1 to 5, and only then.
8. Replanning never changes the past. Fixed stops keep their vehicle, order and times, and nobody
   sets off for any other stop before now.
9. No job that had a driver loses one, unless I cancelled it.
10. Rules 1 to 7 hold for a replanned day too.
11. A released vehicle gets no job that it didn't already have.
12. A released driver's remaining work is handed over if an idle vehicle can take it whole.
13. "Changes" names every job that a released driver still has to deliver, and no other.

## Other rules
- Handling has to start inside the window, both ends included, and may run past its end.
- A driver leaves the start place when the shift starts, and has to reach the end place by the time
  it ends.
- More jobs come before less driving, however much driving one adds. All jobs count the same.
- A vehicle with no stops stays where it is. It drives nothing, even if its end place is elsewhere.
- Travel times are used as given. They may differ by direction, and a detour may be quicker than
  the direct leg, but a driver goes straight from each stop to the next. So a job beyond a closed
  road can be left out though there's a way round.
- The reasons for an unassigned job are about the routes as they stand, with their stops in the
  same order. They consider only positions after the fixed stops, with a standby until now where one
  is needed. They're left out while an edited plan has problems.
- "At best" relaxes one limit at a time. For "No room" it's the least overload of the positions that
  are on time, and for "No time" the least lateness of those that overload nothing. A position is
  judged by its worst stop.
- "Out of reach" means that the job would be late by itself after the fixed stops, whatever is
  aboard, and that the route's other stops are no shortcut that helps. If they are, the reason is
  "No room" or "No time". It says "the only job left" if `--now` is given or the plan has a standby.
- A job that an edited plan lists as unassigned is no problem, even if it would fit.
- In an edited plan, a stop that collects a job that's already aboard, or drops one that isn't,
  takes its usual time and leaves the load as it was.
- A quoted cell may have line breaks. But the file is refused if the lines on which the cell starts
  and ends each have enough commas to be a whole row, since stray quotes would hide rows that way.
  A cell in the header can't have both a line break and a comma.
- A stop is fixed if its driver set off for it before now, by the plan's timetable. Exactly now isn't
  before. So is everything up to a route's last standby. A load that's aboard stays with its driver.
- Replanning adds a standby, until now, only to give work to a driver who set off for the end place
  before now, or who has no stops and whose shift began before now.
- A standby with no pickup or delivery anywhere after it is left out. One that's like that in the
  file fixes nothing, and leaving it out isn't a change of route.
- A standby whose work is cancelled or moved stays fixed during that replan, with the stops before
  it, even on a released vehicle. New work goes after it. If it gets none, it's left out, and a job
  that fits only the shorter route is handed over or added to it. That can delay stops that only the
  standby had fixed, but none that the driver has set off for.
- A standby has no window and loads nothing, so `check` never calls one late or overloaded.
- A released driver keeps what can't be handed over, and the replan still succeeds.
- For rule 12, a vehicle is idle if it isn't released and has no stops once the cancelled jobs are
  out. A standby that they leave behind goes if it's in the way. The work needn't end up on that
  vehicle, if it does better elsewhere.
- If idle vehicles can't relieve every released driver, those with the most work come first.
- Replanning prefers fewer jobs left with released vehicles, however late those then finish. Next
  come more jobs served, then fewer jobs moved to another vehicle, then less driving. It moves other
  drivers' jobs only if that hands over or serves more than the best that it found without, and none
  if the only job to place fits a route as it stands. No search can always know that a move is
  needless, so on a busy day one may be.
- Replanning may reorder any route's stops that aren't fixed, even if no job is new or cancelled. But
  a driver whose jobs are the same only gets a new order if it saves driving on that route.
- A cancelled job with a fixed stop is refused before any other problem with the plan. Times past
  its stop can't be worked out, so only the first such job on each route is named.
- A cancelled job is listed under "Changes" even if it was unassigned.
- When `replan` reports a plan's problems, new jobs are listed after the plan's own unassigned ones.
