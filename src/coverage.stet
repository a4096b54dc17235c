// Which beams reach which towns, as a flow network. Demand flows from a source through the towns to
// the beams that cover them, and on to a sink, so a maximum flow meets as much of it as can be met.
import graph { Flow, Network }
import ./geometry { is_inside }
import ./layout { Beam }
import ./towns { Town }

const source = 0
const sink = 1
const first_town_node = 2

// The part of a town's demand that one beam carries. Both are given by their positions.
pub data Share { town: Size, beam: Size, mbps: Size }

// `links` has a town and a beam that covers it. The network's edges are those links, then one into
// each town, and then one out of each beam.
pub type Coverage { pub readonly links: List<(Size, Size)>, network: Network }

pub spec fn has_every_link(links: [(Size, Size)], towns: [Town], beams: [Beam]) -> Bool {
  every town_at, town in towns {
    every beam_at, beam in beams {
      if is_inside(town.place, beam.spot) { links.has((town_at, beam_at)) }
    }
  }
}

pub fn Coverage.new(towns: [Town], beams: [Beam]) -> Coverage {
  claim has_every_link(result.links, towns, beams)

  var links = List<(Size, Size)>()
  for town_at, town in towns {
    for beam_at, beam in beams {
      if beam.spot.covers(town.place) { links.push((town_at, beam_at)) }
    }
  }

  first_beam_node = first_town_node + towns.size
  var edges: List<(Int, Int)> =
    links.map(((town, beam)) => (first_town_node + town, first_beam_node + beam))
  for town in 0..towns.size { edges.push((source, first_town_node + town)) }
  for beam in 0..beams.size { edges.push((first_beam_node + beam, sink)) }

  network = Network.from_edges(first_beam_node + beams.size, edges)
    else panic("the beams cover more than a billion towns between them")
  Coverage { links, network }
}

// Takes the towns and beams that this was made from, though the bands may have changed.
pub fn Coverage.max_flow(self, towns: [Town], beams: [Beam]) -> Flow {
  // A link is never the limit, so a minimum cut crosses only towns and beams.
  var limits = List.filled(@links.size, u32.max_value())
  for town in towns { limits.push(u32(town.demand)) }
  for beam in beams {
    limits.push(if beam.band is none { 0 } else { u32(beam.capacity) })
  }

  @network.max_flow(source, sink, limits)
}

// A rough count of the visits that `max_flow` makes, as it passes over each edge several times.
pub fn Coverage.work_per_flow(self) -> Int { 10 * @network.edge_count }

pub fn Coverage.shares(self, flow: Flow) -> List<Share> {
  var shares = List<Share>()
  for edge, (town, beam) in @links {
    mbps = flow.edge_flows[edge]
    if mbps > 0 { shares.push(Share { town, beam, mbps }) }
  }

  shares
}

// A group of towns, and the beams that they all depend on, marked by their positions.
pub data Bottleneck { has_town: List<Bool>, has_beam: List<Bool> }

// The towns that compete for full beams or have none, which is the flow's minimum cut.
pub fn find_bottleneck(flow: Flow, towns: [Town], beams: [Beam]) -> Bottleneck {
  nodes = flow.is_source_side[first_town_node..]
  Bottleneck {
    has_town: nodes[..towns.size],
    has_beam: List.filled_by(
      beams.size,
      at => nodes[towns.size + at] and beams[at].band is not none,
    ),
  }
}
