// Simulated annealing, which decides whether a search goes on from a round's result. It may keep a
// worse one, to get out of a dead end, but does so less often as the rounds go by.
import random { Rng }
import ./day { Day }
import ./draft { Draft }

// Costs are in units of an average job's driving, so they suit a town or a country.

// The temperature is roughly how much worse a result may be and still be kept. It falls from the
// first of these to the second.
const first_temperature = 0.5
const last_temperature = 0.01

// What it costs to leave a job unassigned, or with a released driver. That grows with each round
// that it's left, so an awkward job ends up pushing out easier ones, which then find room
// elsewhere.
const first_penalty = 3.0
const penalty_per_round = 0.01

pub type Annealing { rounds: Size, driving_per_job: F64, penalties: List<F64> }

pub fn Annealing.new(day: Day, start: Draft, rounds: Size) -> Annealing {
  served = day.jobs.size - start.unassigned.size
  Annealing {
    rounds,
    driving_per_job: max(F64(start.driving()) / F64(max(served, 1)), 1.0),
    penalties: List.filled(day.jobs.size, first_penalty),
  }
}

// Whether to go on from `candidate` in place of `current`. `extra_cost` is for any other way in
// which it's worse.
pub fn Annealing.accepts(
  self,
  round: Int,
  candidate: Draft,
  current: Draft,
  edit rng: Rng,
  extra_cost: F64 = 0.0,
) -> Bool {
  worsening = @cost(candidate) - @cost(current) + extra_cost
  rng.float() < (-worsening / @temperature(round)).exp()
}

// Ends a round, after which the search goes on from `current`.
pub fn Annealing.raise_penalties(edit self, current: Draft) {
  for job in current.unassigned { @penalties[job] += penalty_per_round }
  for job in current.not_handed_over() { @penalties[job] += penalty_per_round }
}

fn Annealing.cost(self, draft: Draft) -> F64 {
  var total = F64(draft.driving()) / @driving_per_job
  for job in draft.unassigned { total += @penalties[job] }
  for job in draft.not_handed_over() { total += @penalties[job] }
  total
}

fn Annealing.temperature(self, round: Int) -> F64 {
  first_temperature * (last_temperature / first_temperature).pow(F64(round) / F64(@rounds))
}
