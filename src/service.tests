import ./samples { SmallBeam, SmallTown, beam, beams_from, town, towns_from }
import ./towns { max_mbps }

test "a town in an overlap makes room for one that only a single beam reaches" {
  service = divide_demand(
    [town(10, 0, 120), town(-5, 0, 80)],
    [beam(0, 0, 10, band: 0), beam(20, 0, 10, band: 1)],
  )
  expect service.shares == [
    Share { town: 0, beam: 0, mbps: 20 },
    Share { town: 0, beam: 1, mbps: 100 },
    Share { town: 1, beam: 0, mbps: 80 },
  ]
  expect service.loads == [100, 100] and service.unserved == [0, 0]
}

test "a full beam leaves a town short, and an uncovered town gets nothing" {
  service = divide_demand([town(0, 0, 130), town(50, 0, 7)], [beam(0, 0, 10, band: 0)])
  expect service.served == [100, 0] and service.unserved == [30, 7]
}

test "a beam without a band serves nobody" {
  service = divide_demand([town(0, 0, 30)], [beam(0, 0, 10)])
  expect service == Service { shares: [], loads: [0], served: [0], unserved: [30] }
}

test "totals may pass 32 bits" {
  service =
    divide_demand(List.filled(9, town(0, 0, max_mbps)), List.filled(8, beam(0, 0, 1, max_mbps, 0)))
  expect service.loads.sum() == 8 * max_mbps and service.unserved.sum() == max_mbps
}

// By Hall's theorem, what has to go unserved is the most by which any group of towns wants more
// than all the working beams over that group can carry.
fn least_unserved(towns: [Town], beams: [Beam]) -> Int {
  var worst = 0
  for members in 0..(1 << towns.size) {
    var group = List<Town>()
    for at, member in towns {
      if ((members >> at) & 1) == 1 { group.push(member) }
    }

    over = beams.filter(
      one => one.band is not none and group.any(member => one.spot.covers(member.place))
    )
    worst = max(worst, group.sum(member => member.demand) - over.sum(one => one.capacity))
  }

  worst
}

test "as much demand as possible is met" (
  drawn_towns: List<SmallTown>,
  drawn_beams: List<SmallBeam>,
) {
  (towns, beams) = (towns_from(drawn_towns.first_items(8)), beams_from(drawn_beams))
  expect divide_demand(towns, beams).unserved.sum() == least_unserved(towns, beams)
}

test "a bottleneck has to include every working beam over its towns" {
  towns = [town(0, 0, 150)]
  one_beam = Bottleneck { has_town: [true], has_beam: [true, false] }
  expect is_closed(one_beam, towns, [beam(0, 0, 5, band: 0), beam(0, 0, 5)])
  expect not is_closed(one_beam, towns, [beam(0, 0, 5, band: 0), beam(0, 0, 5, band: 1)])
}

// Whether the check passes these shares, each of which is a town, a beam and its Mbps.
fn passes_as_fair(shares: [(Int, Int, Int)], towns: [Town], beams: [Beam]) -> Bool {
  service = tally(shares.map(((town, beam, mbps)) => Share { town, beam, mbps }), towns, beams)
  links = Coverage(towns, beams).links
  check_bars(find_bars(service, links, towns, beams), service, links, towns, beams)
}

test "the check of fairness passes only the one division, even where traffic has to move" {
  towns = [town(0, 0, 6), town(50, 0, 2, minimum: 2), town(100, 0, 6)]
  beams = [beam(25, 0, 30, 5, 0), beam(75, 0, 30, 4, 1)]
  (to_first, moved, to_last) = (each(0..=3), each(0..=2), each(0..=2))
  shares = [(0, 0, to_first + moved), (1, 0, 2 - moved), (1, 1, moved), (2, 1, to_last + 2 - moved)]
  expect passes_as_fair(shares.filter(share => share.2 > 0), towns, beams)
    == ((to_first, moved, to_last) == (3, 1, 2))
}
