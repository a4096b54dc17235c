// A plain model of what makes one choice of bands better than another, for the tests of the search.
// It shares no code with the search, not even its types, so that one slip can't change both.
import ./bands { is_free }
import ./layout { Beam, Layout }
import ./service { divide_demand }
import ./towns { Town }

// The Mbps that are met of the minimums, and of the whole demand.
pub data Met { minimums: Int = 0, demand: Int = 0 }

// Both are compared field by field, in order, and more is better.
pub data Outcome { met: Met, beams_with_band: Int }

pub Met is Ordered
pub Outcome is Ordered

pub fn met_by(served: [Size], towns: [Town]) -> Met {
  minimums = List.filled_by(towns.size, at => min(served[at], towns[at].minimum))
  Met { minimums: minimums.sum(), demand: served.sum() }
}

pub fn outcome_of(towns: [Town], beams: [Beam]) -> Outcome {
  Outcome {
    met: met_by(divide_demand(towns, beams).served, towns),
    beams_with_band: beams.count(one => one.band is not none),
  }
}

// Tries every way to give bands to the unpinned beams, and returns the highest measure of any.
pub fn best_possible<T: Ordered + Owned>(take layout: Layout, measure: fn([Beam]) -> T) -> T {
  for edit one in layout.beams {
    if not one.is_pinned { one.band = none }
  }

  best_from(0, layout, measure)
}

// The beams before `next` have had their turn.
fn best_from<T: Ordered + Owned>(next: Size, take layout: Layout, measure: fn([Beam]) -> T) -> T {
  if next == layout.beams.size { return measure(layout.beams) }

  var best = best_from(next + 1, layout, measure)
  if layout.beams[next].is_pinned { return best }
  for band in 0..layout.band_count {
    if not is_free(layout, next, band) { continue }
    layout.beams[next].band = band
    found = best_from(next + 1, layout, measure)
    if found > best { best = found }
  }

  best
}
