# Notes

## Open questions about the spec
- **Must handling end inside the window?** The spec calls it a window of *arrival* times, so no:
  handling has to start inside it, both ends included, and may run past its end.
- **Does a shift include the drive home?** Taken as yes. A driver leaves the start place when the
  shift starts, and has to reach the end place by the time it ends.
- **Which comes first, more jobs or less driving?** More jobs, however much driving one adds. All
  jobs count the same.
- **May `plan --out` replace a plan that was edited by hand?** It does, without asking, so that each
  morning's run can use the same name. Only the three input files are protected. The alternative is
  to refuse any file that exists, unless an option says to replace it.
- **May a driver go through another place when that's quicker than the direct leg?** Only by having
  a stop there. So if a closed road is written as a huge time, a job beyond it can be left out though
  there's a way round. The alternative is to use the quickest chain of legs between any two stops.

## Rules that must always hold
1. A job's pickup and delivery ride on the same vehicle, pickup first.
2. No stop is served outside its window, and no driver works outside their shift.
3. No stop leaves a vehicle overloaded.
4. The printed times can be driven: a driver who arrives early waits, and every later stop is that
   much later.
5. Every job is either planned exactly once or listed as unassigned, never both and never neither.
6. What's said to block an unassigned job is true, and no job is left out that fits into a route.
7. The check passes a plan that I edited if it keeps rules 1 to 5, and only then.

## Other rules
- A vehicle with no stops stays where it is. It drives nothing, even if its end place is elsewhere.
- Travel times are used as given. They may differ by direction, and a detour may be quicker than
  the direct leg, but a driver goes straight from each stop to the next.
- The reasons for an unassigned job are about the routes as they stand, with their stops in the
  same order. They're left out while an edited plan has problems.
- "At best" relaxes one limit at a time. For "No room" it's the least overload of the positions that
  are on time, and for "No time" the least lateness of those that overload nothing. A position is
  judged by its worst stop.
- "Out of reach" means that the job would be late as the vehicle's only one, and that the route's
  other stops are no shortcut that helps. If they are, the reason is "No room" or "No time".
- A job that an edited plan lists as unassigned is no problem, even if it would fit.
- In an edited plan, a stop that collects a job that's already aboard, or drops one that isn't,
  takes its usual time and leaves the load as it was.
- A quoted cell may have line breaks. But the file is refused if the lines on which the cell starts
  and ends each have enough commas to be a whole row, since stray quotes would hide rows that way.
  A cell in the header can't have both a line break and a comma.
