// Shows that a division is the best one. The towns in a bottleneck can get no more than its beams
// carry, and the others no more than they want. A division that reaches that bound can't be beaten.
part of service

spec fn is_allowed(shares: [Share], towns: [Town], beams: [Beam]) -> Bool {
  stays_in_reach(shares, towns, beams)
    and (every at, town in towns { received_by(at, shares) <= town.demand })
    and every at, beam in beams { carried_by(at, shares) <= beam.capacity }
}

spec fn total(shares: [Share]) -> Int { shares.sum(share => share.mbps) }

// Unlike the code's lists, this may have any number of shares.
spec data Division { shares: List<Share> }

// With the bands as they are, no other way to divide the towns meets more demand.
pub spec fn is_best(shares: [Share], towns: [Town], beams: [Beam]) -> Bool {
  every rival: Division {
    if is_allowed(rival.shares, towns, beams) { total(rival.shares) <= total(shares) }
  }
}

// No town is left short while a working beam over it has room.
pub proof fn nobody_is_short_needlessly(
  service: Service,
  towns: [Town],
  beams: [Beam],
  town: Size,
) {
  require is_sound(service, towns, beams), is_best(service.shares, towns, beams)
  require town < towns.size, service.unserved[town] > 0
  claim every at, beam in beams {
    if is_inside(towns[town].place, beam.spot) and beam.band is not none {
      service.loads[at] == beam.capacity
    }
  } by {
    // Otherwise the same division with one more megabit would be a better one.
    if service.loads[at] < beam.capacity {
      rival = Division { shares: service.shares + [Share { town, beam: at, mbps: 1 }] }
      prove is_allowed(rival.shares, towns, beams)
      prove total(rival.shares) == total(service.shares) + 1
    }
  }
}

fn confirm_best(shares: [Share], bottleneck: Bottleneck, towns: [Town], beams: [Beam]) {
  require bottleneck.has_town.size == towns.size, bottleneck.has_beam.size == beams.size
  claim is_best(shares, towns, beams)

  if not is_closed(bottleneck, towns, beams) { panic("a bottleneck left out a beam") }
  if shares.sum(share => share.mbps) < upper_bound(bottleneck, towns, beams) {
    panic("more demand might have been met")
  }

  prove every rival: Division {
    if is_allowed(rival.shares, towns, beams) {
      total(rival.shares) <= exact_bound(bottleneck, towns, beams)
    }
  } by {
    nothing_passes_bound(rival.shares, bottleneck, towns, beams)
  }
}

spec fn has_every_server(bottleneck: Bottleneck, towns: [Town], beams: [Beam]) -> Bool {
  every town_at, town in towns {
    every beam_at, beam in beams {
      if bottleneck.has_town[town_at] and can_serve(beam, town) { bottleneck.has_beam[beam_at] }
    }
  }
}

fn is_closed(bottleneck: Bottleneck, towns: [Town], beams: [Beam]) -> Bool {
  require bottleneck.has_town.size == towns.size, bottleneck.has_beam.size == beams.size
  claim if result { has_every_server(bottleneck, towns, beams) }

  for town_at, town in towns {
    if not bottleneck.has_town[town_at] { continue }
    for beam_at, beam in beams {
      if not bottleneck.has_beam[beam_at] and can_serve(beam, town) { return false }
    }
  }

  true
}

spec fn demand_outside(bottleneck: Bottleneck, towns: [Town]) -> Int {
  range_list(0, towns.size).sum(at => if bottleneck.has_town[at] { 0 } else { towns[at].demand })
}

spec fn capacity_inside(bottleneck: Bottleneck, beams: [Beam]) -> Int {
  range_list(0, beams.size).sum(at => if bottleneck.has_beam[at] { beams[at].capacity } else { 0 })
}

spec fn exact_bound(bottleneck: Bottleneck, towns: [Town], beams: [Beam]) -> Int {
  demand_outside(bottleneck, towns) + capacity_inside(bottleneck, beams)
}

fn upper_bound(bottleneck: Bottleneck, towns: [Town], beams: [Beam]) -> Int {
  require bottleneck.has_town.size == towns.size, bottleneck.has_beam.size == beams.size
  claim result == exact_bound(bottleneck, towns, beams)

  var demand = 0, capacity = 0
  for at, town in towns {
    if not bottleneck.has_town[at] { demand += town.demand }
  }

  for at, beam in beams {
    if bottleneck.has_beam[at] { capacity += beam.capacity }
  }

  demand + capacity
}

spec fn received_outside(bottleneck: Bottleneck, town: Int, shares: [Share]) -> Int {
  if bottleneck.has_town[town] { 0 } else { received_by(town, shares) }
}

spec fn carried_inside(bottleneck: Bottleneck, beam: Int, shares: [Share]) -> Int {
  if bottleneck.has_beam[beam] { carried_by(beam, shares) } else { 0 }
}

proof fn nothing_passes_bound(
  shares: [Share],
  bottleneck: Bottleneck,
  towns: [Town],
  beams: [Beam],
) {
  require bottleneck.has_town.size == towns.size, bottleneck.has_beam.size == beams.size
  require has_every_server(bottleneck, towns, beams), is_allowed(shares, towns, beams)
  claim total(shares) <= exact_bound(bottleneck, towns, beams)

  each_share_is_counted(shares, bottleneck, towns, beams)

  // No town receives more than it wants.
  sum_le(
    range_list(0, towns.size),
    at => received_outside(bottleneck, at, shares),
    at => if bottleneck.has_town[at] { 0 } else { towns[at].demand },
  )

  // Likewise, no beam carries more than its capacity.
  sum_le(
    range_list(0, beams.size),
    at => carried_inside(bottleneck, at, shares),
    at => if bottleneck.has_beam[at] { beams[at].capacity } else { 0 },
  )
}

// Every share goes to a town outside the bottleneck, or through a beam inside it.
proof fn each_share_is_counted(
  shares: [Share],
  bottleneck: Bottleneck,
  towns: [Town],
  beams: [Beam],
) {
  require bottleneck.has_town.size == towns.size, bottleneck.has_beam.size == beams.size
  require has_every_server(bottleneck, towns, beams), stays_in_reach(shares, towns, beams)
  claim total(shares)
    <= range_list(0, towns.size).sum(at => received_outside(bottleneck, at, shares))
      + range_list(0, beams.size).sum(at => carried_inside(bottleneck, at, shares))

  (all_towns, all_beams) = (range_list(0, towns.size), range_list(0, beams.size))
  if shares.last() is some(last) {
    earlier = shares[..shares.size - 1]
    each_share_is_counted(earlier, bottleneck, towns, beams)
    sum_differs_at(
      all_towns,
      last.town,
      at => received_outside(bottleneck, at, shares),
      at => received_outside(bottleneck, at, earlier),
    )
    sum_differs_at(
      all_beams,
      last.beam,
      at => carried_inside(bottleneck, at, shares),
      at => carried_inside(bottleneck, at, earlier),
    )
  } else {
    sum_bounds(all_towns, at => received_outside(bottleneck, at, shares), 0, 0)
  }
}
