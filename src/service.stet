// Divides each town's demand among the beams that can serve it.
part service_bound, service_fairness

import graph { Graph }
import ./coverage { Bottleneck, Coverage, Share, find_bottleneck, has_every_link }
import ./fair_shares { fair_shares }
import ./geometry { is_inside }
import ./layout { Beam }
import ./need { Standing, contented, is_worse_off, standing, standings_are_exact }
import ./towns { Town }

// `loads` has an item for each beam, and `served` and `unserved` have one for each town.
pub data Service {
  shares: List<Share>,
  loads: List<Size>,
  served: List<Size>,
  unserved: List<Size>,
}

pub fn can_serve(beam: Beam, town: Town) -> Bool {
  beam.band is not none and beam.spot.covers(town.place)
}

pub spec fn received_by(town: Int, shares: [Share]) -> Int {
  shares.sum(share => if share.town == town { share.mbps } else { 0 })
}

pub spec fn carried_by(beam: Int, shares: [Share]) -> Int {
  shares.sum(share => if share.beam == beam { share.mbps } else { 0 })
}

// A beam without a band serves nobody, and no beam serves a town outside its spot.
pub spec fn stays_in_reach(shares: [Share], towns: [Town], beams: [Beam]) -> Bool {
  every share in shares {
    share.town < towns.size
      and share.beam < beams.size
      and beams[share.beam].band is not none
      and is_inside(towns[share.town].place, beams[share.beam].spot)
  }
}

// A beam's load is what it carries, and is no more than its capacity.
pub spec fn has_no_overload(service: Service, beams: [Beam]) -> Bool {
  service.loads.size == beams.size and every at, load in service.loads {
    load == carried_by(at, service.shares) and load <= beams[at].capacity
  }
}

// What a town is served is what beams carry for it, and the rest of its demand is unserved.
pub spec fn adds_up(service: Service, towns: [Town]) -> Bool {
  service.served.size == towns.size
    and service.unserved.size == towns.size
    and every at, town in towns {
      service.served[at] == received_by(at, service.shares)
        and service.served[at] + service.unserved[at] == town.demand
    }
}

pub spec fn is_sound(service: Service, towns: [Town], beams: [Beam]) -> Bool {
  stays_in_reach(service.shares, towns, beams)
    and has_no_overload(service, beams)
    and adds_up(service, towns)
}

pub fn divide_demand(towns: [Town], beams: [Beam]) -> Service {
  claim is_sound(result, towns, beams)
  claim is_best(result.shares, towns, beams)
  claim is_fair(result.served, towns, beams)

  coverage = Coverage(towns, beams)
  flow = coverage.max_flow(towns, beams)
  bottleneck = find_bottleneck(flow, towns, beams)

  // Towns outside the bottleneck have all that they want, so only those in it are divided again.
  var shares = coverage.shares(flow).filter(share => not bottleneck.has_town[share.town])
  shares += fair_shares(coverage, bottleneck, towns, beams)
  shares.sort_by(share => (share.town, share.beam))

  service = tally(shares, towns, beams)
  confirm_best(service.shares, bottleneck, towns, beams)
  confirm_fair(service, coverage.links, towns, beams)
  service
}

// The flow solver makes no claims about its answer, so each share is checked as it's entered.
fn tally(shares: [Share], towns: [Town], beams: [Beam]) -> Service {
  claim is_sound(result, towns, beams)

  var service = Service {
    shares: [],
    loads: List.filled(beams.size, 0),
    served: List.filled(towns.size, 0),
    unserved: towns.map(town => Size(town.demand)),
  }

  for share in shares {
    beam = beams[share.beam]
    if not can_serve(beam, towns[share.town]) {
      panic("a beam was given a town that it can't serve")
    }

    if share.mbps > beam.capacity - service.loads[share.beam] { panic("a beam was overloaded") }
    if share.mbps > service.unserved[share.town] { panic("a town was given more than it wants") }

    service.shares.push(share)
    service.loads[share.beam] += share.mbps
    service.served[share.town] += share.mbps
    service.unserved[share.town] -= share.mbps
  }

  service
}
