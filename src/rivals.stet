// Which beams compete for bands, and what each has to offer. The walks and the sweep go by this.
import ./judge { Judge }
import ./layout { Band, Beam, Layout, Neighbors }

// The Mbps that beams could carry of the towns' minimums, and of their whole demand. As in a Merit,
// the first outranks the second.
pub data Load { minimums: Int = 0, demand: Int = 0 }

pub Load is Ordered

pub fn Load.add(edit self, other: Load) {
  @minimums += other.minimums
  @demand += other.demand
}

pub type Rivals {
  pub readonly band_count: Int,
  pub readonly neighbors: read Neighbors,
  // The bands that each beam could take, since no neighbor is pinned to them.
  pub readonly open_bands: List<List<Band>>,
  // What each beam would carry if it were the only one, counting only the minimums at stake.
  pub readonly lone_loads: List<Load>,
}

pub fn Rivals.new(layout: Layout, neighbors: Neighbors, judge: Judge) -> Rivals {
  from neighbors

  beams = layout.beams

  // A minimum that's safe without a beam is no reason for that beam to have a band.
  minimums = judge.minimums.lone_loads(beams, judge.minimums.at_stake(beams))
  demand = judge.demand.lone_loads(beams, List.filled(judge.demand.towns.size, true))
  Rivals {
    band_count: layout.band_count,
    neighbors,
    open_bands: neighbors.map(near => bands_not_pinned(layout, near)),
    lone_loads: List.filled_by(beams.size, at => Load {
      minimums: minimums[at],
      demand: demand[at],
    }),
  }
}

fn bands_not_pinned(layout: Layout, among: [Size]) -> List<Band> {
  var open = List.filled_by(layout.band_count, band => Band(band))
  for at in among {
    beam = layout.beams[at]
    if beam.is_pinned { open.retain(band => beam.band != some(band)) }
  }

  open
}

// Whether this beam has no band, and the pins around it leave one to try for.
pub fn Rivals.can_seek_band(self, beams: [Beam], at: Size) -> Bool {
  beams[at].band is none and not @open_bands[at].is_empty()
}

// Gives a beam one of its open bands, and returns the neighbors that lost it.
pub fn Rivals.evict_for(self, edit beams: List<Beam>, chosen: Size, band: Band) -> List<Size> {
  evicted = @neighbors[chosen].filter(near => beams[near].band == some(band))
  for at in evicted { beams[at].band = none }
  beams[chosen].band = band
  evicted
}
