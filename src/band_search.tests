import ./plan { Plan }
import ./samples { SmallBeam, SmallTown, beam, beams_from, layout_of, town, towns_from }
import ./service { divide_demand }

fn searched(towns: [Town], take layout: Layout) -> Plan {
  improve_bands(towns, edit layout)
  plan = Plan(Frozen.of(copy towns), layout)
  expect plan.layout == layout  // The search left nothing for the plan to mend.
  plan
}

test "it gets out of a corner that first come, first served paints itself into" {
  row = [beam(0, 0, 6), beam(30, 0, 6), beam(10, 0, 6), beam(20, 0, 6)]
  expect count_with_band(searched([], layout_of(row, 2)).layout.beams) == 4
}

test "a wide beam gives way to two narrow ones only if they carry more" {
  layout = layout_of([beam(0, 0, 50), beam(-30, 0, 5), beam(30, 0, 5)], 1)
  expect searched([town(-30, 0, 70), town(30, 0, 70)], layout).service.loads == [0, 70, 70]
  expect searched([town(-30, 0, 30), town(0, 0, 5)], layout).service.loads == [35, 0, 0]
}

test "a beam that only repeats another gives up its band" {
  layout = layout_of([beam(0, 0, 5), beam(0, 0, 5), beam(9, 0, 5)], 2)
  expect searched([town(0, 0, 90), town(12, 0, 3)], layout).service.unserved == [0, 0]
}

test "bands stay as they are if another choice is only as good" {
  layout = layout_of([beam(0, 0, 5, band: 0), beam(9, 0, 5, band: 1), beam(0, 0, 5)], 2)
  expect searched([town(0, 0, 50)], layout).layout == layout
}

test "four bands are enough for a honeycomb, in whatever order it was placed" {
  var cells = List.filled_by(64, at => beam(at % 8 * 100 + at / 8 % 2 * 50, at / 8 * 87, 58))
  var rng = random.new(each(0..5))
  rng.shuffle(edit cells)
  expect count_with_band(searched([], layout_of(cells, 4)).layout.beams) == 64
}

test "bands change only for the better" (
  drawn_towns: List<SmallTown>,
  drawn_beams: List<SmallBeam>,
) {
  towns = towns_from(drawn_towns.first_items(8))
  before = Plan(Frozen.of(towns), layout_of(beams_from(drawn_beams.first_items(6)), 2))
  after = searched(towns, before.layout)
  expect after.layout == before.layout
    or (after.service.served.sum(), count_with_band(after.layout.beams))
      > (before.service.served.sum(), count_with_band(before.layout.beams))
}

// The demand that these beams meet, and how many of them have a band.
fn merit_of_island(plan: Plan, first: Size, end: Size) -> (Int, Int) {
  (plan.service.loads[first..end].sum(), count_with_band(plan.layout.beams[first..end]))
}

// The islands are too far apart to affect each other, so none has to pay for another's gain.
test "bands change only for the better in each part of the map" (seed: u64) {
  (island_count, beams_each) = (40, 5)
  var rng = random.new(seed), towns = List<Town>(), beams = List<Beam>()
  for island in 0..island_count {
    west = 400 * island
    towns += List.filled_by(6, _ => town(west + rng.below(80), rng.below(80), rng.below(90)))
    beams += List.filled_by(
      beams_each,
      _ => beam(west + rng.below(80), rng.below(80), 10 + rng.below(40)),
    )
  }

  before = Plan(Frozen.of(towns), layout_of(beams, 1 + rng.below(3)))
  after = searched(towns, before.layout)
  for first in 0..beams.size by beams_each {
    end = first + beams_each
    expect after.layout.beams[first..end] == before.layout.beams[first..end]
      or merit_of_island(after, first, end) > merit_of_island(before, first, end)
  }
}

// All the beams on an island are neighbors, and each has a town to itself. So the best choice is
// known, however large the map: the bands go to the beams that can carry most.
test "it finds the best bands for any number of simple islands" (seed: u64) {
  var rng = random.new(seed), towns = List<Town>(), beams = List<Beam>(), most = 0
  band_count = 1 + rng.below(3)
  for island in 0..1 + rng.below(300) {
    var loads = List<Int>()
    for place in 0..2 + rng.below(4) {
      (x, y) = (island % 20 * 200 + place * 10, island / 20 * 200)
      (demand, capacity) = (rng.below(900), rng.below(900))
      towns.push(town(x, y, demand))
      beams.push(beam(x, y, 1, capacity))
      loads.push(min(demand, capacity))
    }

    most += loads.sorted().last_items(band_count).sum()
  }

  expect searched(towns, layout_of(beams, band_count, 50)).service.served.sum() == most
}

test "the search measures what a plan would serve" (
  drawn_towns: List<SmallTown>,
  drawn_beams: List<SmallBeam>,
) {
  (towns, beams) = (towns_from(drawn_towns), beams_from(drawn_beams))
  expect Search(towns, layout_of(beams, 2)).merit(:most_served, beams).0
    == divide_demand(towns, beams).served.sum()
}

test "towns under the same beams may want more together than any one town can" {
  beams = List.filled(3, beam(0, 0, 5, max_mbps, band: 0))
  search = Search([town(0, 0, max_mbps), town(1, 0, max_mbps), town(2, 0, 1)], layout_of(beams, 1))
  expect search.merit(:most_served, beams).0 == 2 * max_mbps + 1
}

// Tries every way to give bands to the beams from `next` on, which have none.
fn most_possible(towns: [Town], take layout: Layout, next: Size) -> Int {
  if next == layout.beams.size { return divide_demand(towns, layout.beams).served.sum() }
  var most = most_possible(towns, layout, next + 1)
  for band in 0..layout.band_count {
    if not bands.is_free(layout, next, band) { continue }
    layout.beams[next].band = band
    most = max(most, most_possible(towns, layout, next + 1))
  }

  most
}

// The search doesn't promise the best answer, so this measures it on a fixed set of maps.
test "it finds the best bands for a hundred small maps" {
  var rng = random.new(each(0..100))
  towns = List.filled_by(20, _ => town(rng.below(100), rng.below(100), rng.below(60)))
  beams = List.filled_by(8, _ => beam(rng.below(100), rng.below(100), 10 + rng.below(30)))
  layout = layout_of(beams, 1 + rng.below(3), 5)
  expect searched(towns, layout).service.served.sum() == most_possible(towns, layout, 0)
}
