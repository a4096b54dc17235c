// Towns and the beams over them, for measuring many choices of bands.
import ./coverage { Coverage, find_bottleneck }
import ./layout { Beam }
import ./towns { Town }

pub type Market { pub readonly towns: List<Town>, pub readonly coverage: Coverage }

// The demand that a choice of bands meets, and what each beam could carry for the bottleneck.
pub type Reading { pub readonly served: Int, bottleneck_loads: List<Int> }

pub fn Market.new(take towns: List<Town>, beams: [Beam]) -> Market {
  coverage = Coverage(towns, beams)
  Market { towns, coverage }
}

// Here and below, the beams are those that this was made from, though the bands may have changed.
pub fn Market.served(self, beams: [Beam]) -> Int { @coverage.max_flow(@towns, beams).total }

pub fn Market.read(self, beams: [Beam]) -> Reading {
  flow = @coverage.max_flow(@towns, beams)
  Reading {
    served: flow.total,
    bottleneck_loads: @lone_loads(beams, find_bottleneck(flow, @towns, beams).has_town),
  }
}

// The most that could be served if the bands that were read changed to these. The towns outside the
// bottleneck have nothing to gain, and those in it can get only what their beams carry.
pub fn Reading.ceiling(self, before: [Beam], after: [Beam]) -> Int {
  var most = @served
  for at, load in @bottleneck_loads {
    if before[at].band is not none { most -= load }
    if after[at].band is not none { most += load }
  }

  most
}

// What each beam would carry for the towns that count, if it were the only one.
pub fn Market.lone_loads(self, beams: [Beam], counts: [Bool]) -> List<Int> {
  var loads = List.filled(beams.size, 0)
  for (town, beam) in @coverage.links {
    if counts[town] {
      loads[beam] = min(loads[beam] + @towns[town].demand, beams[beam].capacity)
    }
  }

  loads
}

// Marks the towns that are in the bottleneck, or that have no working beam to spare.
pub fn Market.at_stake(self, beams: [Beam]) -> List<Bool> {
  bottleneck = find_bottleneck(@coverage.max_flow(@towns, beams), @towns, beams)
  var servers = List.filled(@towns.size, 0)
  for (town, beam) in @coverage.links {
    if beams[beam].band is not none { servers[town] += 1 }
  }

  List.filled_by(@towns.size, at => bottleneck.has_town[at] or servers[at] < 2)
}
