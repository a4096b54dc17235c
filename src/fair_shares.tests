import random
import ./samples { SmallBeam, SmallTown, beam, beams_from, town, towns_from }
import ./service { divide_demand }
import ./towns { Mbps, max_mbps }

// What towns at x = 0, 1 and so on are served by one beam. Each has a demand and a minimum.
fn under_one_beam(wants: [(Int, Int)], capacity: Mbps) -> List<Size> {
  towns = List.filled_by(wants.size, at => town(at, 0, wants[at].0, minimum: wants[at].1))
  divide_demand(towns, [beam(0, 0, 10, capacity, 0)]).served
}

test "a shortfall is shared in proportion, and ties go to the earlier town" {
  wants = [(1000, 0), (20, 0), (1000, 0)]
  expect under_one_beam(wants, 1000) == [495, 10, 495]
  expect under_one_beam(wants, 4) == [2, 1, 1]
  expect under_one_beam(wants, 2) == [1, 1, 0]
}

test "figures may run to a billion" {
  expect under_one_beam([(1_000_000_000, 0), (500_000_000, 0), (3, 0)], 900_000_002)
    == [600_000_000, 300_000_000, 2]
}

// 1 / 1,000,000,000 and 1 / 999,999,999 are as close as two fractions can be.
test "the closest fractions are told apart" {
  (larger, smaller) =
    each(((max_mbps, 0), (max_mbps - 1, 0)), ((max_mbps, max_mbps), (max_mbps - 1, max_mbps - 1)))
  expect under_one_beam([smaller, larger], 3) == [1, 2]

  // So are 999,999,998 / 999,999,999 and 999,999,999 / 1,000,000,000.
  towns = [town(0, 0, larger.0, minimum: larger.1), town(0, 0, smaller.0, minimum: smaller.1)]
  beams = [beam(0, 0, 1, max_mbps, 0), beam(0, 0, 1, max_mbps - 2, 1)]
  expect divide_demand(towns, beams).unserved == [1, 0]
}

test "minimums are met first, and share a shortfall in proportion" {
  wants = [(1000, 600), (500, 0), (100, 100)]
  expect under_one_beam(wants, 1150) == [800, 250, 100]
  expect under_one_beam(wants, 700) == [600, 0, 100]
  expect under_one_beam(wants, 350) == [300, 0, 50]
}

test "traffic moves between beams to make room for the worst off" {
  (capacity, minimum, served, to_birch) = each(
    (500, 0, [400, 400, 400], [300, 100]),
    (200, 0, [350, 350, 200], [350, 0]),
    (500, 600, [300, 600, 300], [400, 200]),
  )
  service = divide_demand(
    [town(0, 0, 600), town(50, 0, 600, minimum: minimum), town(100, 0, 600)],
    [beam(25, 0, 30, 700, 0), beam(75, 0, 30, capacity, 1)],
  )
  expect service.served == served
  expect service.shares.filter(share => share.town == 1).map(share => share.mbps)
    == to_birch.filter(mbps => mbps > 0)
}

test "towns under the same beams may be due more than 32 bits between them" {
  service = divide_demand(
    List.filled(16, town(0, 0, max_mbps)),
    List.filled(10, beam(0, 0, 1, max_mbps, 0)),
  )
  expect service.served == List.filled(16, 625_000_000)
}

// The rule just as it's worded. `carried` has the town that each of a beam's Mbps goes to.
type Model { towns: List<Town>, beams: List<Beam>, served: List<Int>, carried: List<List<Int>> }

// Whether the town has its minimum, and the top and bottom of its fraction.
fn Model.standing(self, at: Int) -> (Bool, Int, Int) {
  (one, served) = (@towns[at], @served[at])
  if served < one.minimum { return (false, served, one.minimum) }
  (true, served - one.minimum, one.demand - one.minimum)
}

fn Model.is_worse_off(self, a: Int, b: Int) -> Bool {
  (a_has_minimum, a_top, a_bottom) = @standing(a)
  (b_has_minimum, b_top, b_bottom) = @standing(b)
  (a_has_minimum, a_top * b_bottom, a) < (b_has_minimum, b_top * a_bottom, b)
}

// Finds a beam for one more of this town's Mbps, moving others' to other beams if it has to.
fn Model.make_room(edit self, at: Int, edit tried: Set<Int>) -> Bool {
  for over in 0..@beams.size {
    if @beams[over].band is none or not @beams[over].spot.covers(@towns[at].place) { continue }
    if tried.has(over) { continue }
    tried.add(over)
    if @carried[over].size < @beams[over].capacity {
      @carried[over].push(at)
      return true
    }

    for slot in 0..@carried[over].size {
      if @make_room(@carried[over][slot], edit tried) {
        @carried[over][slot] = at
        return true
      }
    }
  }

  false
}

fn handed_out(towns: [Town], beams: [Beam]) -> List<Int> {
  var model = Model {
    towns: copy towns,
    beams: copy beams,
    served: List.filled(towns.size, 0),
    carried: List.filled(beams.size, []),
  }

  // A town that can't get more never will, since nobody's share goes down.
  var waiting = List.filled_by(towns.size, at => at)
  loop {
    waiting.retain(at => model.served[at] < towns[at].demand)
    var worst = waiting.first() else return model.served
    for at in waiting {
      if model.is_worse_off(at, worst) { worst = at }
    }

    var tried = Set<Int>()
    if model.make_room(worst, edit tried) {
      model.served[worst] += 1
    } else {
      waiting.retain(at => at != worst)
    }
  }
}

test "each town gets what handing out one Mbps at a time would give it" (
  drawn_towns: List<SmallTown>,
  drawn_beams: List<SmallBeam>,
) {
  (towns, beams) = (towns_from(drawn_towns), beams_from(drawn_beams))
  expect divide_demand(towns, beams).served.map(mbps => Int(mbps)) == handed_out(towns, beams)
}

// Beams that overlap in long chains, over towns that want more or less than they carry.
fn crowded_map(seed: u64) -> (List<Town>, List<Beam>) {
  var rng = random.new(seed)
  (width, most) = (10 + rng.below(120), 2 + rng.below(30))
  towns = List.filled_by(1 + rng.below(40), _ => {
    demand = rng.below(most)
    minimum = [0, 0, demand, rng.below(demand + 1)][rng.below(4)]
    town(rng.below(width), rng.below(20), demand, minimum: minimum)
  })

  beams = List.filled_by(1 + rng.below(14), _ => {
    band = if rng.below(8) == 0 { none } else { some(layout.Band(0)) }
    beam(rng.below(width), rng.below(20), 5 + rng.below(20), rng.below(2 * most), band)
  })

  (towns, beams)
}

test "on crowded maps, each town gets what handing out one Mbps at a time would" (seed: u64) {
  (towns, beams) = crowded_map(seed)
  expect divide_demand(towns, beams).served.map(mbps => Int(mbps)) == handed_out(towns, beams)
}

// Saved lists hold these loads, and would open as unsaved if they got others.
test "loads are those of the plain maximum flow, whatever the minimums" (seed: u64) {
  (towns, beams) = crowded_map(seed)
  plain_towns = towns.map(one => Town { ..one, minimum: 0 })
  coverage = Coverage(plain_towns, beams)
  var loads = List.filled(beams.size, Size(0))
  for share in coverage.shares(coverage.max_flow(plain_towns, beams)) {
    loads[share.beam] += share.mbps
  }

  expect divide_demand(towns, beams).loads == loads
}
