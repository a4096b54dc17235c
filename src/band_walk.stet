// A random walk among choices of bands, by simulated annealing. At each step, a beam that's left
// out takes a band from its neighbors.
import random
import ./judge { Judge }
import ./layout { Band, Beam }
import ./merit { Merit, count_with_band }
import ./positions { positions_where }
import ./rivals { Load, Rivals }

// The search runs after each edit, so a walk is limited to about this many visits to a beam or a
// link. Counting work and not time, with a fixed seed, gives every machine the same answer.
const work_per_walk = 2_000_000
const max_steps_per_beam = 200
const seed = 1

// How much loss a walk will bear at its start, in typical beams. At 0.4 it takes a step that loses
// one such beam about one time in twelve, which is e^(-1 / 0.4). That's often enough to leave a
// dead end, and seldom enough to keep most of its gains. The exact figure is a judgment, and
// another would choose other bands on large maps.
const first_temperature = 0.4

// What a walk aims for. The first two are quick to measure, so they get many more steps, but only
// the last one knows that overlapping beams compete for the same towns.
pub type Goal = most_beams | most_demand_in_reach | most_served

// Returns the best beams that a random walk comes across. The walk may take a step that loses some
// of the merit, but is less and less likely to as it goes on.
pub fn anneal(start: [Beam], goal: Goal, rivals: Rivals, judge: Judge) -> List<Beam> {
  var rng = random.new(seed)
  var current = copy start, merit = measure(start, goal, rivals, judge)
  var best = copy start, best_merit = merit
  typical_minimums = F64(rivals.lone_loads.sum(load => load.minimums)) / F64(start.size)
  typical_demand = F64(rivals.lone_loads.sum(load => load.demand)) / F64(start.size)

  steps = step_count(goal, rivals, judge)
  for step in 0..steps {
    left_out = positions_where(current.size, at => rivals.can_seek_band(current, at))
    chosen = rng.choice(left_out) else break
    trial = step_from(current, chosen, edit rng, rivals)
    trial_merit = measure(trial, goal, rivals, judge)
    (loss, typical_beam) = if goal is :most_beams {
      (merit.beams_with_band - trial_merit.beams_with_band, 1.0)
    } else if trial_merit.minimums != merit.minimums {
      (merit.minimums - trial_merit.minimums, typical_minimums)
    } else {
      (merit.demand - trial_merit.demand, typical_demand)
    }

    temperature = first_temperature * typical_beam * F64(steps - step) / F64(steps)
    if loss > 0 and rng.float() >= (-F64(loss) / temperature).exp() { continue }

    (current, merit) = (trial, trial_merit)
    if merit > best_merit { (best, best_merit) = (current, merit) }
  }

  best
}

// The merit of these bands, as far as this goal looks into it.
fn measure(beams: [Beam], goal: Goal, rivals: Rivals, judge: Judge) -> Merit {
  match goal {
    :most_beams => Merit { beams_with_band: count_with_band(beams) }
    :most_demand_in_reach => merit_in_reach(beams, rivals)
    :most_served => judge.merit(beams)
  }
}

// As if each beam had its towns to itself.
fn merit_in_reach(beams: [Beam], rivals: Rivals) -> Merit {
  var total = Load {}
  for at, beam in beams {
    if beam.band is not none { total.add(rivals.lone_loads[at]) }
  }

  Merit { minimums: total.minimums, demand: total.demand, beams_with_band: count_with_band(beams) }
}

fn step_count(goal: Goal, rivals: Rivals, judge: Judge) -> Int {
  beam_count = rivals.neighbors.size
  degree = rivals.neighbors.sum(near => near.size) / beam_count
  work_to_move = beam_count + degree * degree
  work_to_measure = if goal is :most_served {
    judge.demand.coverage.work_per_flow()
  } else {
    beam_count
  }

  min(max_steps_per_beam * beam_count, work_per_walk / (work_to_move + work_to_measure))
}

// The beams after a step in which `chosen` gets a band.
fn step_from(current: [Beam], chosen: Size, edit rng: random.Rng, rivals: Rivals) -> List<Beam> {
  var trial = copy current
  seize_any_band(edit trial, chosen, edit rng, rivals)

  // Pins may leave a beam only the bands of neighbors that are worth more, and the walk would
  // seldom bear that loss. So such a neighbor sometimes takes another's band in the same step.
  if rivals.open_bands[chosen].size < rivals.band_count and rng.below(2) == 0 {
    evicted = rivals.neighbors[chosen].filter(
      near => current[near].band is not none and trial[near].band is none
    )
    if rng.choice(evicted) is some(next) { seize_any_band(edit trial, next, edit rng, rivals) }
  }

  trial
}

fn seize_any_band(edit beams: List<Beam>, chosen: Size, edit rng: random.Rng, rivals: Rivals) {
  open = rivals.open_bands[chosen]
  seize_band(edit beams, chosen, open[rng.below(open.size)], rivals)
}

// Gives a beam a band at its neighbors' expense. They move to another if they can, and the band
// that they lost may then be free for beams beyond them.
fn seize_band(edit beams: List<Beam>, chosen: Size, band: Band, rivals: Rivals) {
  for at in rivals.evict_for(edit beams, chosen, band) {
    for other_band in 0..rivals.band_count { offer_band(edit beams, at, other_band, rivals) }
    for beyond in rivals.neighbors[at] { offer_band(edit beams, beyond, band, rivals) }
  }
}

fn offer_band(edit beams: List<Beam>, at: Size, band: Band, rivals: Rivals) {
  if beams[at].band is none and rivals.neighbors[at].all(near => beams[near].band != some(band)) {
    beams[at].band = band
  }
}
