import random
import ./merit_model { Met, Outcome, best_possible, met_by, outcome_of }
import ./plan { Plan }
import ./samples { SmallBeam, SmallTown, beam, beams_from, layout_of, pinned, town, towns_from }

fn searched(towns: [Town], start: Layout) -> Plan {
  var layout = start
  improve_bands(towns, edit layout, start.beams)
  plan = Plan(Frozen.of(copy towns), layout)
  expect plan.layout == layout  // The search left nothing for the plan to mend.
  plan
}

// Groups of more than eight beams rely on the walks and the sweep alone, so those are also measured
// by themselves.
fn walked(towns: [Town], take layout: Layout) -> Plan {
  settle_bands(edit layout)
  walk_and_sweep(edit layout, layout.neighbors(), Judge(towns, layout.beams))
  Plan(Frozen.of(copy towns), layout)
}

fn searched_both_ways(towns: [Town], layout: Layout) -> List<Plan> {
  [searched(towns, layout), walked(towns, layout)]
}

test "the search gets out of a corner that first come, first served paints itself into" {
  row = [beam(0, 0, 6), beam(30, 0, 6), beam(10, 0, 6), beam(20, 0, 6)]
  for plan in searched_both_ways([], layout_of(row, 2)) {
    expect count_with_band(plan.layout.beams) == 4
  }
}

fn Plan.met(self) -> Met { met_by(@service.served, @towns.value) }

// If `has_minimums`, about half of these towns have one.
fn random_town(edit rng: random.Rng, x: Int, y: Int, demand: Int, has_minimums: Bool) -> Town {
  town(x, y, demand, minimum: if has_minimums { rng.below(2) * rng.below(demand + 1) } else { 0 })
}

test "a minimum outranks any amount of demand" {
  layout = layout_of([beam(0, 0, 10, 1000), beam(40, 0, 10, 1000)], 1, 50)
  (minimum, loads) = each((100, [0, 200]), (1, [0, 200]), (0, [900, 0]))
  expect searched([town(0, 0, 900), town(40, 0, 200, minimum: minimum)], layout).service.loads
    == loads
}

test "minimums count in Mbps, each up to its own, and then demand decides" {
  layout = layout_of([beam(0, 0, 10), beam(40, 0, 10)], 1, 50)
  two_small = [town(0, 0, 20, minimum: 10), town(1, 0, 20, minimum: 10)]
  (demand, minimum, loads) =
    each((21, 21, [0, 21]), (90, 19, [40, 0]), (41, 20, [0, 41]), (39, 20, [40, 0]))
  expect searched(two_small + [town(40, 0, demand, minimum: minimum)], layout).service.loads
    == loads
}

test "fairness alone never changes a band" {
  layout = layout_of([beam(0, 0, 10, band: 0), beam(20, 0, 20)], 1)
  expect searched([town(0, 0, 100), town(30, 0, 100)], layout).layout == layout
}

test "a wide beam gives way to two narrow ones only if they carry more" {
  layout = layout_of([beam(0, 0, 50), beam(-30, 0, 5), beam(30, 0, 5)], 1)
  expect searched([town(-30, 0, 70), town(30, 0, 70)], layout).service.loads == [0, 70, 70]
  expect searched([town(-30, 0, 30), town(0, 0, 5)], layout).service.loads == [35, 0, 0]
}

test "a beam that only repeats another gives up its band" {
  layout = layout_of([beam(0, 0, 5), beam(0, 0, 5), beam(9, 0, 5)], 2)
  expect searched([town(0, 0, 90), town(12, 0, 3)], layout).service.unserved == [0, 0]
}

test "bands stay as they are if another choice is only as good" {
  layout = layout_of([beam(0, 0, 5, band: 0), beam(9, 0, 5, band: 1), beam(0, 0, 5)], 2)
  expect searched([town(0, 0, 50)], layout).layout == layout
}

test "four bands are enough for a honeycomb, in whatever order it was placed" {
  var cells = List.filled_by(64, at => beam(at % 8 * 100 + at / 8 % 2 * 50, at / 8 * 87, 58))
  var rng = random.new(each(0..5))
  rng.shuffle(edit cells)
  expect count_with_band(searched([], layout_of(cells, 4)).layout.beams) == 64
}

test "bands change only for the better" (
  drawn_towns: List<SmallTown>,
  drawn_beams: List<SmallBeam>,
) {
  towns = towns_from(drawn_towns.first_items(8))
  before = Plan(Frozen.of(towns), layout_of(beams_from(drawn_beams.first_items(6)), 2))
  after = searched(towns, before.layout)
  expect after.layout == before.layout
    or outcome_of(towns, after.layout.beams) > outcome_of(towns, before.layout.beams)
}

// Counts only the beams from `first` up to `end`.
fn outcome_of_island(plan: Plan, first: Size, end: Size) -> Outcome {
  beams = plan.layout.beams[first..end]
  var served = List.filled(plan.towns.value.size, Size(0))
  for share in plan.service.shares {
    if first <= share.beam < end { served[share.town] += share.mbps }
  }

  Outcome {
    met: met_by(served, plan.towns.value),
    beams_with_band: beams.count(one => one.band is not none),
  }
}

// The islands are too far apart to affect each other, so none has to pay for another's gain.
test "bands change only for the better in each part of the map" (seed: u64, has_minimums: Bool) {
  (island_count, beams_each) = (40, 5)
  var rng = random.new(seed), towns = List<Town>(), beams = List<Beam>()
  for island in 0..island_count {
    west = 400 * island
    towns += List.filled_by(6, _ => {
      (x, y, demand) = (west + rng.below(80), rng.below(80), rng.below(90))
      random_town(edit rng, x, y, demand, has_minimums)
    })

    beams += List.filled_by(
      beams_each,
      _ => beam(west + rng.below(80), rng.below(80), 10 + rng.below(40)),
    )
  }

  before = Plan(Frozen.of(towns), layout_of(beams, 1 + rng.below(3)))
  after = searched(towns, before.layout)
  for first in 0..beams.size by beams_each {
    end = first + beams_each
    expect after.layout.beams[first..end] == before.layout.beams[first..end]
      or outcome_of_island(after, first, end) > outcome_of_island(before, first, end)
  }
}

// All the beams on an island are neighbors, and each has a town to itself. So the best choice is
// known, however large the map: the bands go to the beams that can carry most.
test "the search finds the best bands for any number of simple islands" (
  seed: u64,
  has_minimums: Bool,
) {
  var rng = random.new(seed), towns = List<Town>(), beams = List<Beam>(), most = Met {}
  band_count = 1 + rng.below(3)
  for island in 0..1 + rng.below(300) {
    var loads = List<(Int, Int)>()
    for place in 0..2 + rng.below(4) {
      (x, y) = (island % 20 * 200 + place * 10, island / 20 * 200)
      (demand, capacity) = (rng.below(900), rng.below(900))
      own = random_town(edit rng, x, y, demand, has_minimums)
      towns.push(own)
      beams.push(beam(x, y, 1, capacity))
      loads.push((min(own.minimum, capacity), min(demand, capacity)))
    }

    for (minimum, load) in loads.sorted().last_items(band_count) {
      most.minimums += minimum
      most.demand += load
    }
  }

  for plan in searched_both_ways(towns, layout_of(beams, band_count, 50)) {
    expect plan.met() == most
  }
}

fn small_map(edit rng: random.Rng, has_minimums: Bool) -> (List<Town>, Layout) {
  towns = List.filled_by(20, _ => {
    (x, y, demand) = (rng.below(100), rng.below(100), rng.below(60))
    random_town(edit rng, x, y, demand, has_minimums)
  })

  beams = List.filled_by(8, _ => beam(rng.below(100), rng.below(100), 10 + rng.below(30)))
  (towns, layout_of(beams, 1 + rng.below(3), 5))
}

// The walks don't promise the best answer, so this measures them on a fixed set of maps.
test "the search finds the best bands for a hundred small maps, with minimums and without" {
  var rng = random.new(each(0..100))
  (towns, layout) = small_map(edit rng, each(false, true))
  most = best_possible(layout, trial => outcome_of(towns, trial).met)
  for plan in searched_both_ways(towns, layout) { expect plan.met() == most }
}

// Makes this many tries to pin a beam to a band that's free.
fn pin_some(edit rng: random.Rng, edit layout: Layout, tries: Int) {
  for _ in 0..tries {
    (at, band) = (rng.below(layout.beams.size), rng.below(layout.band_count))
    if bands.is_free(layout, at, band) { layout.beams[at] = pinned(layout.beams[at], band) }
  }
}

test "the search finds the best bands around the pins on a hundred small maps" {
  var rng = random.new(each(0..100))
  (towns, unpinned) = small_map(edit rng, each(false, true))
  var layout = unpinned
  pin_some(edit rng, edit layout, 3)
  most = best_possible(layout, trial => outcome_of(towns, trial).met)
  for plan in searched_both_ways(towns, layout) { expect plan.met() == most }
}

// On each island, the second beam only repeats the first, and keeps a band from the third.
test "a minimum that's met anyway doesn't keep a band from a beam that's needed, on a large map" {
  var towns = List<Town>(), beams = List<Beam>()
  for island in 0..600 {
    (x, y) = (island % 30 * 200, island / 30 * 200)
    towns += [town(x, y, 10, minimum: 10), town(x + 20, y, 90)]
    beams += [beam(x, y, 1, band: 0), beam(x, y, 1, band: 1), beam(x + 20, y, 1)]
  }

  for plan in searched_both_ways(towns, layout_of(beams, 2, 50)) {
    expect plan.short_towns.is_empty()
  }
}

test "a pin outranks minimums and demand" {
  layout = layout_of([beam(0, 0, 10, 1000), pinned(beam(40, 0, 10, each(0, 1000)), 0)], 1, 50)
  expect searched([town(0, 0, 900, minimum: each(0, 600)), town(40, 0, 200)], layout).layout
    == layout
}

// On each island, the last beam would rather take the idle beam's band, but that one is pinned.
test "a beam takes the cheapest band that isn't pinned, on a large map" {
  var towns = List<Town>(), beams = List<Beam>()
  for island in 0..600 {
    (x, y) = (island % 30 * 200, island / 30 * 200)
    towns += [town(x + 10, y, 10), town(x + 20, y, 90)]
    beams += [pinned(beam(x, y, 1), 0), beam(x + 10, y, 1, band: 1), beam(x + 20, y, 1)]
  }

  for plan in searched_both_ways(towns, layout_of(beams, 2, 50)) {
    expect plan.service.served.sum() == 600 * 90
  }
}

// The pin leaves beam 2 only band A. Beam 3 has that, and has to move to the band of beam 4.
test "a valuable beam moves to another band, to make room for one beside a pin" {
  beams = [
    pinned(beam(0, 0, 1), 1),
    beam(40, 0, 1),
    beam(70, 0, 1, 100_000, band: 0),
    beam(80, 0, 1, band: 1),
  ]
  towns = [town(40, 0, 90), town(70, 0, 100_000), town(80, 0, 10)]
  for plan in searched_both_ways(towns, layout_of(beams, 2, 50)) {
    expect plan.service.loads == [0, 90, 100_000, 0]
  }
}

test "of two beams that could go back to one band, the one that was moved gives way" {
  moved = each(0, 1)
  var old_beams = layout_of([beam(0, 0, 5, band: 0), beam(9, 0, 5, band: 0)], 3).beams
  old_beams[moved].spot.center.y = 500
  var layout = layout_of([beam(0, 0, 5, band: 1), beam(9, 0, 5, band: 2)], 3)
  improve_bands([], edit layout, old_beams)
  expect layout.beams[moved].band != some(0) and layout.beams[1 - moved].band == some(0)
}

// The third beam clashes only with the second, which has to give way to the first anyway.
test "a beam keeps its band if the one that it clashed with gives way" {
  row = [beam(0, 0, 5, band: 2), beam(9, 0, 5, band: 2), beam(18, 0, 5, band: 2)]
  expect searched([], layout_of(row, 3)).layout.beams.map(one => one.band)
    == [some(2), some(0), some(2)]
}

// In each group, the second beam only repeats the first, and must leave its band to the third.
test "beams that carry nothing don't keep bands that others need, in hundreds of groups" {
  (group_count, total) = each((200, 220_000), (600, 660_000))
  var towns = List<Town>(), beams = List<Beam>()
  for group in 0..group_count {
    (x, y) = (group % 25 * 500, group / 25 * 500)
    towns += [town(x, y, 900), town(x + 40, y, 200)]
    beams += [beam(x, y, 10, 1000), beam(x, y, 20, 1000), beam(x + 40, y, 10, 1000)]
  }

  expect searched(towns, layout_of(beams, 2, 50)).service.served.sum() == total
}

// Up to eight beams that crowd over a few towns, with some pins.
fn small_group(edit rng: random.Rng, band_count: Int, has_minimums: Bool) -> (List<Town>, Layout) {
  (towns, map) = small_map(edit rng, has_minimums)
  var group = layout_of(map.beams[..2 + rng.below(7)], band_count, map.separation)
  for edit one in group.beams { one.capacity = rng.below(300) }
  pin_some(edit rng, edit group, rng.below(3))
  (towns[..1 + rng.below(towns.size)], group)
}

// The map has many copies of each group, and a chain that's too long to be a small group.
test "a small group is served as well on a large map as it is alone" (
  seed: u64,
  has_minimums: Bool,
) {
  var rng = random.new(seed), towns = List<Town>(), beams = List<Beam>()
  band_count = 1 + rng.below(4)
  groups = List.filled_by(12, _ => small_group(edit rng, band_count, has_minimums))
  alone = groups.map(((own_towns, group)) => searched(own_towns, group).met())
  var copies = List<(Size, Size, Met)>()
  for at in 0..120 {
    (own_towns, group) = groups[at % groups.size]
    (east, north) = (at % 20 * 200, at / 20 * 200)
    copies.push((beams.size, beams.size + group.beams.size, alone[at % groups.size]))
    for one in own_towns {
      towns.push(town(one.place.x + east, one.place.y + north, one.demand, minimum: one.minimum))
    }

    for one in group.beams {
      beams.push(Beam { ..one, spot: one.spot.moved(east, north) else panic("it's on the map") })
    }
  }

  beams += List.filled_by(20, at => beam(at * 5, -500, 10))
  plan = searched(towns, layout_of(beams, band_count, 5))
  for (first, end, least) in copies { expect outcome_of_island(plan, first, end).met >= least }
}
