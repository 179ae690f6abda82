// Improves a draft in rounds, each of which takes a few jobs off their routes and puts them back
// together with some unassigned ones.
import random { Rng }
import ./annealing { Annealing }
import ./day { Day }
import ./draft { Draft }
import ./ruin

// It serves more jobs, or as many with no more driving.
spec fn is_no_worse(draft: Draft, other: Draft) -> Bool {
  draft.unassigned.size < other.unassigned.size
    or draft.unassigned.size == other.unassigned.size
      and draft.true_driving() <= other.true_driving()
}

// Returns the best draft that it met. The same arguments always give the same one.
pub fn improve(day: Day, take start: Draft, rounds: Size, seed: u64) -> Draft {
  proved require start.day == day
  claim result.has_basis_of(old start)
  claim is_no_worse(result, old start)

  if day.jobs.is_empty() { return start }

  var rng = random.new(seed), annealing = Annealing(day, start, rounds)
  var best = start, current = start
  for round in 0..rounds {
    var candidate = current
    rework(edit candidate, day, edit rng)
    if candidate.score() < best.score() { best = candidate }
    if annealing.accepts(round, candidate, current, edit rng) { current = candidate }
    annealing.raise_penalties(current)
  }

  best
}

fn rework(edit draft: Draft, day: Day, edit rng: Rng) {
  proved require draft.day == day
  claim draft.has_basis_of(old draft)

  order = ruin.jobs_by_interest(day, edit rng)
  waiting = ruin.take_out(edit draft, day, order, edit rng)
  for at, job in waiting {
    invariant every later in at..waiting.size { draft.unassigned.has(waiting[later]) }

    draft.assign(day, job, _ => ruin.passes_over(edit rng))
  }
}
