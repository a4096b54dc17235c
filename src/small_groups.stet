// Finds the very best bands for each small group of beams, which the walks can't do on a large map,
// since their work is limited. A group with no neighbor outside it shares no town with the rest
// either, so it can be solved by itself, by measuring every set of its beams that could have bands.
import graph { UnionFind }
import ./bands { differ_only_in_bands, with_bands }
import ./layout { Band, Beam, Layout, Neighbors }
import ./market { Market }
import ./merit { Merit, count_with_band }
import ./positions { positions_where }
import ./towns { Town }

const max_group_size = 8

pub fn solve_small_groups(edit layout: Layout, neighbors: Neighbors, demand: Market) {
  claim differ_only_in_bands(layout, old layout)

  var groups = UnionFind()
  for at, near in neighbors {
    for other in near { _ = groups.union(at, other) }
  }

  group_of = groups.labels(layout.beams.size)
  var towns_of = List.filled(group_of.size, List<Town>())
  for run in demand.coverage.links.chunks_by(link => link.0) {
    (town, beam) = run[0]
    towns_of[group_of[beam]].push(demand.towns[town])
  }

  for label, members in positions_where(group_of.size, _ => true).group_by(at => group_of[at]) {
    if members.size > max_group_size { continue }
    group = Layout { ..layout, beams: members.map(at => layout.beams[at]) }
    if count_with_band(group.beams) == members.size { continue }
    layout = with_bands(layout, members, best_bands(towns_of[label], group))
  }
}

// A way to give bands to a set of beams, and how many of them it leaves on the band that they have.
data Choice { bands: [Band?; max_group_size] = [none; max_group_size], kept: Int = 0 }

// A set is a number, with a bit for each beam's position in its group.
fn is_in(set: Size, at: Size) -> Bool { (set >> at) & 1 == 1 }

// The bands with the greatest merit. Of those, it changes the fewest, so bands that are already the
// best come back unchanged.
fn best_bands(towns: [Town], group: Layout) -> List<Band?> {
  require group.beams.size <= max_group_size

  minimums = served_by_each_set(towns, group.beams, town => town.minimum)
  demand = served_by_each_set(towns, group.beams, town => town.demand)
  var best = Choice {}, best_merit = Merit {}
  for set, possible in choices_by_set(group) {
    choice = possible else continue
    merit = Merit {
      minimums: minimums[set],
      demand: demand[set],
      beams_with_band: choice.bands.count(band => band is not none),
    }

    if (merit, choice.kept) > (best_merit, best.kept) { (best, best_merit) = (choice, merit) }
  }

  best.bands[..group.beams.size]
}

// What a flow would deliver if just each set had bands, which is its minimum cut. Either every town
// in the set's reach has all that it wants, or one beam is full, on top of what the others deliver.
fn served_by_each_set(towns: [Town], beams: [Beam], wants: fn(Town) -> Int) -> List<Int> {
  var wanted_under = Map<Size, Int>()
  for town in towns {
    var over: Size = 0
    for at, beam in beams {
      if beam.spot.covers(town.place) { over += 1 << at }
    }

    wanted_under.get_or_insert(over, 0) += wants(town)
  }

  var served = List<Int>()
  for set in 0..1 << beams.size {
    var most = 0
    for over, wanted in wanted_under {
      if over & set != 0 { most += wanted }
    }

    for at, beam in beams {
      if is_in(set, at) { most = min(most, served[set - (1 << at)] + beam.capacity) }
    }

    served.push(most)
  }

  served
}

// For each set whose beams can all have bands, the choice that changes the fewest. It hands out one
// band at a time, in every way that it can.
fn choices_by_set(group: Layout) -> List<Choice?> {
  set_count = 1 << group.beams.size
  var choices = List<Choice?>.filled(set_count, none)
  choices[0] = Choice {}
  for band in 0..group.band_count {
    earlier = replace(edit choices, List<Choice?>.filled(set_count, none))
    for sharers in 0..set_count {
      if not can_have_band(group, sharers, band) { continue }
      for set in 0..set_count {
        if set & sharers != 0 { continue }
        var choice = earlier[set] else continue
        for at, beam in group.beams {
          if not is_in(sharers, at) { continue }
          choice.bands[at] = band
          if beam.band == some(band) { choice.kept += 1 }
        }

        if choices[set | sharers] is some(rival) and rival.kept >= choice.kept { continue }
        choices[set | sharers] = choice
      }
    }
  }

  choices
}

// Whether just these beams could have the band, with no clash and every pin kept.
fn can_have_band(group: Layout, sharers: Size, band: Band) -> Bool {
  for at, beam in group.beams {
    if beam.is_pinned and is_in(sharers, at) != (beam.band == some(band)) { return false }
    if not is_in(sharers, at) { continue }
    for other in 0..at {
      if is_in(sharers, other) and group.are_neighbors(at, other) { return false }
    }
  }

  true
}
