import random
import ./bands { is_free, settle_bands }
import ./samples { beam, layout_of, town, with_pins }
import ./service { divide_demand }
import ./towns { max_mbps }

// The minimums and the demand that are met, the beams with a band, and those that kept theirs.
fn merit(towns: [Town], start: Layout, beams: [Beam]) -> (Int, Int, Int, Int) {
  served = divide_demand(towns, beams).served
  minimums = List.filled_by(towns.size, at => min(served[at], towns[at].minimum))
  working = beams.filter(one => one.band is not none)
  kept = working.count(one => one.band == start.beams[one.number - 1].band)
  (minimums.sum(), served.sum(), working.size, kept)
}

// Tries every way to give bands to the beams from `next` on, which have none unless they're pinned.
fn best_merit(
  towns: [Town],
  start: Layout,
  take trial: Layout,
  next: Size,
) -> (Int, Int, Int, Int) {
  if next == trial.beams.size { return merit(towns, start, trial.beams) }

  var best = best_merit(towns, start, trial, next + 1)
  if trial.beams[next].is_pinned { return best }
  for band in 0..trial.band_count {
    if not is_free(trial, next, band) { continue }
    trial.beams[next].band = band
    best = max(best, best_merit(towns, start, trial, next + 1))
  }

  best
}

// The figures are few, so that many choices tie, and may be as large as the files allow.
test "it matches an exhaustive search, and changes as few bands as that does" (seed: u64) {
  var rng = random.new(seed)
  unit = each(1, max_mbps / 4)
  towns = List.filled_by(rng.below(12), _ => {
    (x, y, demand) = (rng.below(40), rng.below(40), rng.below(5))
    town(x, y, unit * demand, minimum: unit * rng.below(2) * rng.below(demand + 1))
  })

  beams = List.filled_by(1 + rng.below(max_group_size), _ => {
    (x, y, radius) = (rng.below(40), rng.below(40), 5 + rng.below(20))
    beam(x, y, radius, unit * rng.below(5), rng.below(3))
  })

  var start = layout_of(beams, 1 + rng.below(3))
  settle_bands(edit start)
  start = with_pins(start, beams.map(_ => rng.below(6) == 0))

  var found = copy start, cleared = start
  for at, band in best_bands(towns, start) {
    found.beams[at].band = band
    if start.beams[at].is_pinned {
      expect band == start.beams[at].band
    } else {
      cleared.beams[at].band = none
    }
  }

  var settled = copy found
  settle_bands(edit settled)
  expect settled == found
  expect merit(towns, start, found.beams) == best_merit(towns, start, cleared, 0)
}

test "of eight beams that are all neighbors, the one that carries least goes without" {
  least = each(0..8)
  towns = List.filled_by(8, at => town(10 * at, 0, if at == least { 5 } else { 6 }))
  beams = List.filled_by(8, at => beam(10 * at, 0, 1, band: if at < 7 { at } else { none }))
  for at, band in best_bands(towns, layout_of(beams, 7, 100)) {
    expect band == if at == least { none } else if at == 7 { some(least) } else { some(at) }
  }
}
