// Divides the beams of a bottleneck fairly among its towns. Every division that meets the most
// demand fills those beams, and with those towns alone, so this changes no beam's load.
//
// It shares out the beams' capacity as if every town could reach all of it, and asks a flow to
// deliver those portions. If it can't, the towns that are stuck are worse off than the rest, and
// keep their beams to themselves. Each of the two groups is then divided in the same way.
import graph { Flow, Network }
import ./coverage { Bottleneck, Coverage, Share }
import ./layout { Beam }
import ./need { share_out }
import ./towns { Town }

const source = 0
const sink = 1
const first_beam_node = 2

// Towns that can use the same beams are one node in a flow, which makes it much quicker.
data Pool { towns: List<Size>, beams: List<Size> }

pub fn fair_shares(
  coverage: Coverage,
  bottleneck: Bottleneck,
  towns: [Town],
  beams: [Beam],
) -> List<Share> {
  var shares = List<Share>(), portions = List.filled(towns.size, Size(0))
  var groups: List<List<Pool>> = [pools_in(bottleneck, coverage)]
  while groups.pop() is some(pools) {
    capacities = capacities_for(pools, beams)
    members = pools.flat_map(pool => pool.towns).sorted()
    for at, portion in share_out(capacities.sum(), members, towns) {
      portions[members[at]] = portion
    }

    flow = deliver(portions, pools, capacities)
    if flow.total == capacities.sum() {
      shares += shares_of(flow, portions, pools)
    } else {
      (stuck, others) = split(pools, flow, beams.size)
      groups.push(stuck)
      groups.push(others)
    }
  }

  shares
}

fn pools_in(bottleneck: Bottleneck, coverage: Coverage) -> List<Pool> {
  var towns_under = Map<List<Size>, List<Size>>()
  links =
    coverage.links.filter(((town, beam)) => bottleneck.has_town[town] and bottleneck.has_beam[beam])
  for run in links.chunks_by(link => link.0) {
    towns_under.get_or_insert(run.map(link => link.1), []).push(run[0].0)
  }

  towns_under.map((beams, towns) => Pool { towns, beams })
}

// Each beam's capacity, or 0 if it's none of these pools'.
fn capacities_for(pools: [Pool], beams: [Beam]) -> List<u32> {
  var capacities = List.filled(beams.size, u32(0))
  for pool in pools {
    for beam in pool.beams { capacities[beam] = u32(beams[beam].capacity) }
  }

  capacities
}

// The flow's first edges are the links from each pool in turn to its beams.
fn deliver(portions: [Size], pools: [Pool], capacities: [u32]) -> Flow {
  first_pool_node = first_beam_node + capacities.size
  var edges = List<(Int, Int)>()
  for at, pool in pools {
    for beam in pool.beams { edges.push((first_pool_node + at, first_beam_node + beam)) }
  }

  var limits = List.filled(edges.size, u32.max_value())
  for at, pool in pools {
    // A pool may be due more than one edge can carry.
    var due = pool.towns.sum(town => portions[town])
    while due > 0 {
      limit = min(due, u32.max_value())
      edges.push((source, first_pool_node + at))
      limits.push(u32(limit))
      due -= limit
    }
  }

  for beam, capacity in capacities {
    if capacity == 0 { continue }
    edges.push((first_beam_node + beam, sink))
    limits.push(capacity)
  }

  network = Network.from_edges(first_pool_node + pools.size, edges)
    else panic("the beams cover more than a billion towns between them")
  network.max_flow(source, sink, limits)
}

// Parts the pools along the flow's minimum cut. Those beyond it give up the beams that are inside.
fn split(take pools: List<Pool>, flow: Flow, beam_count: Size) -> (List<Pool>, List<Pool>) {
  is_stuck = flow.is_source_side[first_beam_node..]
  var stuck = List<Pool>(), others = List<Pool>()
  for at, pool in take pools {
    if is_stuck[beam_count + at] {
      stuck.push(pool)
    } else {
      open_beams = pool.beams.filter(beam => not is_stuck[beam])
      others.push(Pool { ..pool, beams: open_beams })
    }
  }

  (stuck, others)
}

// Passes on to a pool's towns what each beam carries for the pool.
fn shares_of(flow: Flow, portions: [Size], pools: [Pool]) -> List<Share> {
  var shares = List<Share>(), carried = flow.edge_flows, first_link = 0
  for pool in pools {
    var link = 0
    for town in pool.towns {
      var due = portions[town]
      while due > 0 {
        mbps = min(due, carried[first_link + link])
        if mbps > 0 { shares.push(Share { town, beam: pool.beams[link], mbps }) }
        due -= mbps
        carried[first_link + link] -= u32(mbps)
        if due > 0 { link += 1 }
      }
    }

    first_link += pool.beams.size
  }

  shares
}
