// Looks for a better choice of bands, in four stages:
// 1. Random walks trade bands among neighbors (src/band_walk.stet).
// 2. A sweep gives a turn to each beam that's still left out (src/band_sweep.stet).
// 3. Each small group of beams is solved exactly (src/small_groups.stet).
// 4. Every change that gains nothing is put back (src/retuning.stet). This has to come last, since
//    it's what keeps an edit from changing a band needlessly.
//
// The search only proposes. A Plan settles whatever comes out of here, so the rules on clashes and
// loads don't depend on it.
import graph { UnionFind }
import ./band_sweep { sweep }
import ./band_walk { Goal, anneal }
import ./bands { differ_only_in_bands, pins_fit, settle_bands, with_bands }
import ./judge { Judge }
import ./layout { Beam, Layout, Neighbors }
import ./merit { count_with_band }
import ./positions { positions_where }
import ./retuning { undo_needless_changes, undo_needless_swaps }
import ./rivals { Rivals }
import ./small_groups { solve_small_groups }
import ./towns { Town }

// Bands change only where they have to, or for a plan of greater merit, since every change
// interrupts customers. `old_beams` are the beams as they were before the edit, or as they were
// listed.
pub fn improve_bands(towns: [Town], edit layout: Layout, old_beams: [Beam]) {
  proved require pins_fit(layout)
  claim differ_only_in_bands(layout, old layout)

  settle_bands(edit layout)

  // If every beam has a band, no other choice is better.
  if count_with_band(layout.beams) == layout.beams.size {
    return undo_needless_swaps(edit layout, old_beams)
  }

  (neighbors, judge) = (layout.neighbors(), Judge(towns, layout.beams))
  walk_and_sweep(edit layout, neighbors, judge)
  solve_small_groups(edit layout, neighbors, judge.demand)
  undo_needless_changes(edit layout, old_beams, neighbors, judge)
}

fn walk_and_sweep(edit layout: Layout, neighbors: Neighbors, judge: Judge) {
  claim differ_only_in_bands(layout, old layout)

  rivals = Rivals(layout, neighbors, judge)
  var goals: List<Goal> = [:most_beams, :most_demand_in_reach, :most_served]

  // A trade that gives up a minimum is refused until another has met it, so it gets a second
  // chance.
  if not judge.minimums.towns.is_empty() { goals.push(:most_served) }

  for goal in goals {
    take_gains(edit layout, anneal(layout.beams, goal, rivals, judge), neighbors, judge)
  }

  take_gains(edit layout, sweep(layout.beams, rivals), neighbors, judge)
}

// A walk wanders all over the map, so each trade that it finds is judged by itself, and a gain in
// one place can't pay for a loss in another.
fn take_gains(edit layout: Layout, found: [Beam], neighbors: Neighbors, judge: Judge) {
  claim differ_only_in_bands(layout, old layout)

  var readings = judge.read(layout.beams)
  for trade in trades(layout.beams, found, neighbors) {
    // Nothing is gained unless a beam that was left out gets a band.
    if trade.all(at => layout.beams[at].band is not none) { continue }

    trial = with_bands(layout, trade, trade.map(at => found[at].band))
    readings = judge.approve(readings, layout.beams, trial.beams, allows_tie: false) else continue
    layout = trial
  }
}

// Groups the beams whose bands differ into trades, each of which can be made without the others and
// cause no clash. A beam is in the same trade as any neighbor whose band it takes.
fn trades(before: [Beam], after: [Beam], neighbors: Neighbors) -> List<List<Size>> {
  changed = positions_where(before.size, at => before[at].band != after[at].band)
  var groups = UnionFind()
  for at in changed {
    band = after[at].band else continue
    for near in neighbors[at] {
      if before[near].band == some(band) { _ = groups.union(at, near) }
    }
  }

  group_of = groups.labels(before.size)
  changed.group_by(at => group_of[at]).values()
}
