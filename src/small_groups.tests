import random
import ./bands { settle_bands }
import ./merit_model { Outcome, best_possible, outcome_of }
import ./samples { beam, layout_of, town, with_pins }
import ./towns { max_mbps }

// The outcome, and then how many beams kept the band that they had at the start.
fn rank(towns: [Town], start: Layout, beams: [Beam]) -> (Outcome, Int) {
  kept = beams.count(one => one.band is not none and one.band == start.beams[one.number - 1].band)
  (outcome_of(towns, beams), kept)
}

// The figures are few, so that many choices tie, and may be as large as the files allow.
test "a small group's bands match an exhaustive search's, with as few changes" (seed: u64) {
  var rng = random.new(seed)
  unit = each(1, max_mbps / 4)
  towns = List.filled_by(rng.below(12), _ => {
    (x, y, demand) = (rng.below(40), rng.below(40), rng.below(5))
    town(x, y, unit * demand, minimum: unit * rng.below(2) * rng.below(demand + 1))
  })

  beams = List.filled_by(1 + rng.below(max_group_size), _ => {
    (x, y, radius) = (rng.below(40), rng.below(40), 5 + rng.below(20))
    beam(x, y, radius, unit * rng.below(5), rng.below(3))
  })

  var start = layout_of(beams, 1 + rng.below(3))
  settle_bands(edit start)
  start = with_pins(start, beams.map(_ => rng.below(6) == 0))

  var found = copy start
  for at, band in best_bands(towns, start) {
    found.beams[at].band = band
    if start.beams[at].is_pinned { expect band == start.beams[at].band }
  }

  var settled = copy found
  settle_bands(edit settled)
  expect settled == found
  expect rank(towns, start, found.beams) == best_possible(start, trial => rank(towns, start, trial))
}

test "of eight beams that are all neighbors, the one that carries least goes without" {
  least = each(0..8)
  towns = List.filled_by(8, at => town(10 * at, 0, if at == least { 5 } else { 6 }))
  beams = List.filled_by(8, at => beam(10 * at, 0, 1, band: if at < 7 { at } else { none }))
  for at, band in best_bands(towns, layout_of(beams, 7, 100)) {
    expect band == if at == least { none } else if at == 7 { some(least) } else { some(at) }
  }
}
