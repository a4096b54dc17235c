// Looks for a better choice of bands, by simulated annealing, and exactly in small groups. It only
// proposes: a Plan settles whatever comes out of here, so no claim depends on the search.
import graph { UnionFind }
import random
import ./bands { differ_only_in_bands, pins_fit, settle_bands, with_bands }
import ./judge { Judge }
import ./layout { Band, Beam, Layout, Neighbors }
import ./merit { Merit, count_with_band }
import ./positions { positions_where }
import ./retuning { undo_needless_changes, undo_needless_swaps }
import ./small_groups { solve_small_groups }
import ./towns { Town }

// The search runs after each key, so it's limited to about this many visits to a beam or a link for
// each goal. Counting work and not time, with a fixed seed, gives every machine the same answer.
const work_per_goal = 2_000_000
const max_steps_per_beam = 200
const seed = 1

// The search pursues these in turn. The first two are quick to measure, so they get many more
// steps, but only the last one knows that overlapping beams compete for the same towns.
type Goal = most_beams | most_demand_in_reach | most_served

// The Mbps that beams could carry of the towns' minimums, and of their whole demand. As in a Merit,
// the first outranks the second.
data Load { minimums: Int = 0, demand: Int = 0 }

Load is Ordered

fn Load.add(edit self, other: Load) {
  @minimums += other.minimums
  @demand += other.demand
}

type Search {
  judge: Judge,
  band_count: Int,
  neighbors: Neighbors,
  // The bands that each beam could take, since no neighbor is pinned to them.
  open_bands: List<List<Band>>,
  // What each beam would carry if it were the only one, counting only the minimums at stake.
  lone_loads: List<Load>,
}

// Bands change only where they have to, or for a plan of greater merit, since every change
// interrupts customers. `old_beams` are the beams as they were before the edit, or as they were
// listed.
pub fn improve_bands(towns: [Town], edit layout: Layout, old_beams: [Beam]) {
  proved require pins_fit(layout)
  claim differ_only_in_bands(layout, old layout)

  settle_bands(edit layout)

  // If every beam has a band, no other choice is better.
  if count_with_band(layout.beams) == layout.beams.size {
    return undo_needless_swaps(edit layout, old_beams)
  }

  search = Search(towns, layout)
  search.explore(edit layout)
  solve_small_groups(edit layout, search.neighbors, search.judge.demand)
  undo_needless_changes(edit layout, old_beams, search.neighbors, search.judge)
}

fn Search.explore(self, edit layout: Layout) {
  claim differ_only_in_bands(layout, old layout)

  for goal in Goal.all { @take_gains(edit layout, @anneal(goal, layout.beams)) }

  // A trade that gives up a minimum is refused until another has met it, so it gets a second
  // chance.
  if not @judge.minimums.towns.is_empty() {
    @take_gains(edit layout, @anneal(:most_served, layout.beams))
  }

  @take_gains(edit layout, @sweep(layout.beams))
}

// The search wanders all over the map, so each trade that it finds is judged by itself, and a gain
// in one place can't pay for a loss in another.
fn Search.take_gains(self, edit layout: Layout, found: [Beam]) {
  claim differ_only_in_bands(layout, old layout)

  var readings = @judge.read(layout.beams)
  for trade in @trades(layout.beams, found) {
    // Nothing is gained unless a beam that was left out gets a band.
    if trade.all(at => layout.beams[at].band is not none) { continue }

    trial = with_bands(layout, trade, trade.map(at => found[at].band))
    readings = @judge.approve(readings, layout.beams, trial.beams, allows_tie: false) else continue
    layout = trial
  }
}

// Groups the beams whose bands differ into trades, each of which can be made without the others and
// cause no clash. A beam is in the same trade as any neighbor whose band it takes.
fn Search.trades(self, before: [Beam], after: [Beam]) -> List<List<Size>> {
  changed = positions_where(before.size, at => before[at].band != after[at].band)
  var groups = UnionFind()
  for at in changed {
    band = after[at].band else continue
    for near in @neighbors[at] {
      if before[near].band == some(band) { _ = groups.union(at, near) }
    }
  }

  group_of = groups.labels(before.size)
  changed.group_by(at => group_of[at]).values()
}

fn Search.new(towns: [Town], layout: Layout) -> Search {
  count = layout.beams.size
  judge = Judge(towns, layout.beams)

  // A minimum that's safe without a beam is no reason for that beam to have a band.
  lone_minimums = judge.minimums.lone_loads(layout.beams, judge.minimums.at_stake(layout.beams))
  lone_demand = judge.demand.lone_loads(layout.beams, List.filled(judge.demand.towns.size, true))
  neighbors = layout.neighbors()
  Search {
    judge,
    band_count: layout.band_count,
    open_bands: neighbors.map(near => bands_not_pinned(layout, near)),
    neighbors,
    lone_loads: List.filled_by(count, at => Load {
      minimums: lone_minimums[at],
      demand: lone_demand[at],
    }),
  }
}

fn bands_not_pinned(layout: Layout, among: [Size]) -> List<Band> {
  var open = List.filled_by(layout.band_count, band => Band(band))
  for at in among {
    beam = layout.beams[at]
    if beam.is_pinned { open.retain(band => beam.band != some(band)) }
  }

  open
}

// The merit of these bands, as far as this goal looks into it.
fn Search.merit(self, goal: Goal, beams: [Beam]) -> Merit {
  match goal {
    :most_beams => Merit { beams_with_band: count_with_band(beams) }
    :most_demand_in_reach => @merit_in_reach(beams)
    :most_served => @judge.merit(beams)
  }
}

// As if each beam had its towns to itself.
fn Search.merit_in_reach(self, beams: [Beam]) -> Merit {
  var total = Load {}
  for at, beam in beams {
    if beam.band is not none { total.add(@lone_loads[at]) }
  }

  Merit { minimums: total.minimums, demand: total.demand, beams_with_band: count_with_band(beams) }
}

fn Search.step_count(self, goal: Goal) -> Int {
  beam_count = @neighbors.size
  degree = @neighbors.sum(near => near.size) / beam_count
  work_to_move = beam_count + degree * degree
  work_to_measure = if goal is :most_served {
    @judge.demand.coverage.work_per_flow()
  } else {
    beam_count
  }

  min(max_steps_per_beam * beam_count, work_per_goal / (work_to_move + work_to_measure))
}

// Whether this beam has no band, and the pins around it leave one to try for.
fn Search.can_seek_band(self, beams: [Beam], at: Size) -> Bool {
  beams[at].band is none and not @open_bands[at].is_empty()
}

// Returns the best beams that a random walk comes across. The walk may take a step that loses some
// of the merit, but is less and less likely to as it goes on.
fn Search.anneal(self, goal: Goal, start: [Beam]) -> List<Beam> {
  var rng = random.new(seed)
  var current = copy start, merit = @merit(goal, start)
  var best = copy start, best_merit = merit
  typical_minimums = F64(@lone_loads.sum(load => load.minimums)) / F64(start.size)
  typical_demand = F64(@lone_loads.sum(load => load.demand)) / F64(start.size)

  steps = @step_count(goal)
  for step in 0..steps {
    left_out = positions_where(current.size, at => @can_seek_band(current, at))
    chosen = rng.choice(left_out) else break
    var trial = copy current
    @seize_any_band(edit trial, chosen, edit rng)

    // Pins may leave a beam only the bands of neighbors that are worth more, and the walk would
    // seldom bear that loss. So such a neighbor sometimes takes another's band in the same step.
    if @open_bands[chosen].size < @band_count and rng.below(2) == 0 {
      evicted = @neighbors[chosen].filter(
        near => current[near].band is not none and trial[near].band is none
      )
      if rng.choice(evicted) is some(next) { @seize_any_band(edit trial, next, edit rng) }
    }

    trial_merit = @merit(goal, trial)
    (loss, typical_beam) = if goal is :most_beams {
      (merit.beams_with_band - trial_merit.beams_with_band, 1.0)
    } else if trial_merit.minimums != merit.minimums {
      (merit.minimums - trial_merit.minimums, typical_minimums)
    } else {
      (merit.demand - trial_merit.demand, typical_demand)
    }

    temperature = 0.4 * typical_beam * F64(steps - step) / F64(steps)
    if loss > 0 and rng.float() >= (-F64(loss) / temperature).exp() { continue }

    (current, merit) = (trial, trial_merit)
    if merit > best_merit { (best, best_merit) = (current, merit) }
  }

  best
}

// On a large map the random walk is too short to get round every beam. So this gives each one
// that's left out a turn to take a band from neighbors that could carry less between them.
fn Search.sweep(self, start: [Beam]) -> List<Beam> {
  var beams = copy start
  for at in 0..beams.size {
    if not @can_seek_band(beams, at) { continue }
    var costs = List.filled(@band_count, Load {})
    for near in @neighbors[at] {
      if beams[near].band is some(band) { costs[band].add(@lone_loads[near]) }
    }

    cheapest = @open_bands[at].min_by(band => costs[band]) else panic("it has an open band")
    if costs[cheapest] < @lone_loads[at] { _ = @evict_for(edit beams, at, cheapest) }
  }

  beams
}

// Gives a beam one of its open bands, and returns the neighbors that lost it.
fn Search.evict_for(self, edit beams: List<Beam>, chosen: Size, band: Band) -> List<Size> {
  evicted = @neighbors[chosen].filter(near => beams[near].band == some(band))
  for at in evicted { beams[at].band = none }
  beams[chosen].band = band
  evicted
}

fn Search.seize_any_band(self, edit beams: List<Beam>, chosen: Size, edit rng: random.Rng) {
  open = @open_bands[chosen]
  @seize_band(edit beams, chosen, open[rng.below(open.size)])
}

// Gives a beam a band at its neighbors' expense. They move to another if they can, and the band
// that they lost may then be free for beams beyond them.
fn Search.seize_band(self, edit beams: List<Beam>, chosen: Size, band: Band) {
  for at in @evict_for(edit beams, chosen, band) {
    for other_band in 0..@band_count { @offer_band(edit beams, at, other_band) }
    for beyond in @neighbors[at] { @offer_band(edit beams, beyond, band) }
  }
}

fn Search.offer_band(self, edit beams: List<Beam>, at: Size, band: Band) {
  if beams[at].band is none and @neighbors[at].all(near => beams[near].band != some(band)) {
    beams[at].band = band
  }
}
