// Measures choices of bands by their merit, and says whether a change is for the better.
import ./layout { Beam }
import ./market { Market, Reading }
import ./merit { Merit, count_with_band }
import ./positions { positions_where }
import ./towns { Town, max_mbps }

pub type Judge {
  // Pools stand in for the towns. See `pool_towns`.
  pub readonly demand: Market,
  // The pools that have a minimum, wanting only that. A plan meets as much of this as can be met.
  pub readonly minimums: Market,
}

// What has been measured of one choice of bands, which makes a change to it quicker to judge.
pub type Readings { minimums: Reading, demand: Reading }

pub fn Judge.new(towns: [Town], beams: [Beam]) -> Judge {
  pools = pool_towns(towns, beams)
  promised =
    pools.filter(pool => pool.minimum > 0).map(pool => Town { ..pool, demand: pool.minimum })
  Judge { demand: Market(pools, beams), minimums: Market(promised, beams) }
}

// Towns that are under the same beams can be served as one, which makes each flow much quicker.
fn pool_towns(towns: [Town], beams: [Beam]) -> List<Town> {
  var pools = List<Town>(), pool_under = Map<List<Size>, Size>()
  for town in towns {
    over = positions_where(beams.size, at => beams[at].spot.covers(town.place))
    if pool_under.get(over) is some(at) and pools[at].demand + town.demand <= max_mbps {
      pools[at].demand += town.demand
      pools[at].minimum += town.minimum
    } else {
      pool_under[over] = pools.size
      pools.push(town)
    }
  }

  pools
}

// Here and below, the beams are those that this was made from, though the bands may have changed.
pub fn Judge.merit(self, beams: [Beam]) -> Merit {
  Merit {
    minimums: @minimums.served(beams),
    demand: @demand.served(beams),
    beams_with_band: count_with_band(beams),
  }
}

pub fn Judge.read(self, beams: [Beam]) -> Readings {
  Readings { minimums: @minimums.read(beams), demand: @demand.read(beams) }
}

// Takes the readings for `before`, and returns those for `after` if it's the better choice. Returns
// none if it isn't.
pub fn Judge.approve(
  self,
  now: Readings,
  before: [Beam],
  after: [Beam],
  allows_tie: Bool,
) -> Readings? {
  to_beat = Merit {
    minimums: now.minimums.served,
    demand: now.demand.served,
    beams_with_band: count_with_band(before),
  }

  // Each flow brings a ceiling down to the true figure, so most changes are refused without the
  // time that both take.
  var at_most = Merit {
    minimums: now.minimums.ceiling(before, after),
    demand: now.demand.ceiling(before, after),
    beams_with_band: count_with_band(after),
  }

  if not at_most.beats(to_beat, allows_tie) { return none }
  minimums = @minimums.read(after)
  at_most.minimums = minimums.served
  if not at_most.beats(to_beat, allows_tie) { return none }
  demand = @demand.read(after)
  at_most.demand = demand.served
  if not at_most.beats(to_beat, allows_tie) { return none }

  Readings { minimums, demand }
}
