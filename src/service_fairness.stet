// Shows that a division is fair. Each town and beam gets a bar, which is the standing of the
// worst-off town that it could pass capacity to. The towns and beams up to any bar are a
// bottleneck, so one of those towns gains only if another loses, and each of them got its last Mbps
// while it was below its bar.
part of service

// However traffic is moved, a town gets more only if another gets less, and just one Mbps less
// would leave that one worse off than the receiver was.
pub spec fn is_fair(served: [Size], towns: [Town], beams: [Beam]) -> Bool {
  served.size == towns.size and every rival: Division {
    every receiver in 0..towns.size {
      if is_allowed(rival.shares, towns, beams)
          and received_by(receiver, rival.shares) > served[receiver] {
        has_needier_giver(rival.shares, receiver, served, towns)
      }
    }
  }
}

spec fn has_needier_giver(rival: [Share], receiver: Int, served: [Size], towns: [Town]) -> Bool {
  any giver in 0..towns.size {
    received_by(giver, rival) < served[giver]
      and is_worse_off(towns, giver, served[giver] - 1, receiver, served[receiver])
  }
}

// A town that's below its minimum could get more only by leaving another town below its own. So
// what any town has beyond its minimum is of no use to it.
pub proof fn minimums_come_first(
  served: [Size],
  towns: [Town],
  beams: [Beam],
  rival: Division,
  receiver: Size,
) {
  require is_fair(served, towns, beams), is_allowed(rival.shares, towns, beams)
  require receiver < towns.size, served[receiver] < towns[receiver].minimum
  require received_by(receiver, rival.shares) > served[receiver]
  claim any giver, town in towns {
    received_by(giver, rival.shares) < served[giver] <= town.minimum
  }
}

data Bars { of_town: List<Standing>, of_beam: List<Standing> }

fn confirm_fair(service: Service, links: [(Size, Size)], towns: [Town], beams: [Beam]) {
  proved require is_sound(service, towns, beams), has_every_link(links, towns, beams)
  claim is_fair(service.served, towns, beams)

  bars = find_bars(service, links, towns, beams)
  if not check_bars(bars, service, links, towns, beams) {
    panic("the division might have been fairer")
  }

  prove every rival: Division {
    every receiver in 0..towns.size {
      if is_allowed(rival.shares, towns, beams)
          and received_by(receiver, rival.shares) > service.served[receiver] {
        has_needier_giver(rival.shares, receiver, service.served, towns)
      }
    }
  } by {
    if is_allowed(rival.shares, towns, beams)
        and received_by(receiver, rival.shares) > service.served[receiver] {
      gain_costs_a_needier_town(rival.shares, receiver, bars, service, towns, beams)
    }
  }
}

// A working beam can pass capacity to a town that it covers, and a town to a beam that it uses.
fn find_bars(service: Service, links: [(Size, Size)], towns: [Town], beams: [Beam]) -> Bars {
  var edges: List<(Int, Int)> = service.shares.map(share => (share.town, towns.size + share.beam))
  for (town, beam) in links {
    if beams[beam].band is not none { edges.push((towns.size + beam, town)) }
  }

  var waiting = List<Standing>()
  for at, town in towns {
    if service.unserved[at] > 0 { waiting.push(standing(town, at, service.served[at])) }
  }

  waiting.sort()
  passes = Graph.from_edges(towns.size + beams.size, edges)
    else panic("the beams cover more than a billion towns between them")

  // allow(slow-guard): the goals are checked in one pass, which is less than the search takes.
  bars = passes.first_goal(waiting.map(((_, town)) => town))
    .map(first => if first is some(at) { waiting[at] } else { contented })
  Bars { of_town: bars[..towns.size], of_beam: bars[towns.size..] }
}

// The town got its last Mbps below its bar, and wouldn't get its next one there.
fn straddles(bar: Standing, town: Town, at: Size, served: Size) -> Bool {
  require served <= town.demand

  (served == 0 or standing(town, at, served - 1) < bar)
    and (served == town.demand or bar <= standing(town, at, served))
}

spec fn bars_hold(bars: Bars, service: Service, towns: [Town], beams: [Beam]) -> Bool {
  bars.of_town.size == towns.size
    and bars.of_beam.size == beams.size
    and is_sound(service, towns, beams)
    and (every at, town in towns { straddles(bars.of_town[at], town, at, service.served[at]) })
    and (every at, beam in beams {
      if bars.of_beam[at] < contented { service.loads[at] == beam.capacity }
    })
    and (every share in service.shares { bars.of_town[share.town] <= bars.of_beam[share.beam] })
    and every town_at, town in towns {
      every beam_at, beam in beams {
        if beam.band is not none and is_inside(town.place, beam.spot) {
          bars.of_beam[beam_at] <= bars.of_town[town_at]
        }
      }
    }
}

fn check_bars(
  bars: Bars,
  service: Service,
  links: [(Size, Size)],
  towns: [Town],
  beams: [Beam],
) -> Bool {
  require bars.of_town.size == towns.size, bars.of_beam.size == beams.size
  proved require is_sound(service, towns, beams), has_every_link(links, towns, beams)
  claim if result { bars_hold(bars, service, towns, beams) }

  for at, town in towns {
    if not straddles(bars.of_town[at], town, at, service.served[at]) { return false }
  }

  for at, beam in beams {
    if bars.of_beam[at] < contented and service.loads[at] != beam.capacity { return false }
  }

  for share in service.shares {
    if bars.of_town[share.town] > bars.of_beam[share.beam] { return false }
  }

  for (town, beam) in links {
    if beams[beam].band is not none and bars.of_beam[beam] > bars.of_town[town] { return false }
  }

  true
}

spec fn received_up_to(bar: Standing, bars: Bars, town: Int, shares: [Share]) -> Int {
  if bars.of_town[town] <= bar { received_by(town, shares) } else { 0 }
}

spec fn carried_up_to(bar: Standing, bars: Bars, beam: Int, shares: [Share]) -> Int {
  if bars.of_beam[beam] <= bar { carried_by(beam, shares) } else { 0 }
}

proof fn gain_costs_a_needier_town(
  rival: [Share],
  receiver: Size,
  bars: Bars,
  service: Service,
  towns: [Town],
  beams: [Beam],
) {
  require bars_hold(bars, service, towns, beams), is_allowed(rival, towns, beams)
  require receiver < towns.size, received_by(receiver, rival) > service.served[receiver]
  claim has_needier_giver(rival, receiver, service.served, towns)

  bar = standing(towns[receiver], receiver, service.served[receiver])
  (all_towns, all_beams) = (range_list(0, towns.size), range_list(0, beams.size))

  // The beams up to the receiver's standing are full, and carry just the towns up to it. So those
  // towns get no more between them in any other division.
  count_by_shares(service.shares, bar, bars)
  count_by_shares(rival, bar, bars)
  sum_le(
    service.shares,
    share => if bars.of_beam[share.beam] <= bar { share.mbps } else { 0 },
    share => if bars.of_town[share.town] <= bar { share.mbps } else { 0 },
  )
  sum_le(
    rival,
    share => if bars.of_town[share.town] <= bar { share.mbps } else { 0 },
    share => if bars.of_beam[share.beam] <= bar { share.mbps } else { 0 },
  )
  sum_le(
    all_beams,
    at => carried_up_to(bar, bars, at, rival),
    at => carried_up_to(bar, bars, at, service.shares),
  )

  // The receiver is one of them, so another has to lose.
  if every at in all_towns {
    received_up_to(bar, bars, at, service.shares) <= received_up_to(bar, bars, at, rival)
  } {
    sum_without(all_towns, receiver, at => received_up_to(bar, bars, at, service.shares))
    sum_without(all_towns, receiver, at => received_up_to(bar, bars, at, rival))
    sum_le(
      all_towns.without(receiver),
      at => received_up_to(bar, bars, at, service.shares),
      at => received_up_to(bar, bars, at, rival),
    )
    prove false
  }

  prove every giver in 0..towns.size {
    if bars.of_town[giver] <= bar and service.served[giver] > 0 {
      is_worse_off(towns, giver, service.served[giver] - 1, receiver, service.served[receiver])
    }
  } by {
    if service.served[giver] > 0 {
      standings_are_exact(
        towns,
        giver,
        service.served[giver] - 1,
        receiver,
        service.served[receiver],
      )
    }
  }
}

// Adding up by towns, or by beams, counts each of their shares once.
proof fn count_by_shares(shares: [Share], bar: Standing, bars: Bars) {
  require every share in shares {
    share.town < bars.of_town.size and share.beam < bars.of_beam.size
  }

  claim range_list(0, bars.of_town.size).sum(at => received_up_to(bar, bars, at, shares))
    == shares.sum(share => if bars.of_town[share.town] <= bar { share.mbps } else { 0 })
  claim range_list(0, bars.of_beam.size).sum(at => carried_up_to(bar, bars, at, shares))
    == shares.sum(share => if bars.of_beam[share.beam] <= bar { share.mbps } else { 0 })

  (all_towns, all_beams) = (range_list(0, bars.of_town.size), range_list(0, bars.of_beam.size))
  if shares.last() is some(last) {
    earlier = shares[..shares.size - 1]
    count_by_shares(earlier, bar, bars)
    sum_differs_at(
      all_towns,
      last.town,
      at => received_up_to(bar, bars, at, shares),
      at => received_up_to(bar, bars, at, earlier),
    )
    sum_differs_at(
      all_beams,
      last.beam,
      at => carried_up_to(bar, bars, at, shares),
      at => carried_up_to(bar, bars, at, earlier),
    )
  }
}
