// On a large map a random walk is too short to get round every beam. So the sweep gives each one
// that's left out a turn to take a band from neighbors that could carry less between them.
import ./layout { Beam }
import ./rivals { Load, Rivals }

pub fn sweep(start: [Beam], rivals: Rivals) -> List<Beam> {
  var beams = copy start
  for at in 0..beams.size {
    if not rivals.can_seek_band(beams, at) { continue }
    var costs = List.filled(rivals.band_count, Load {})
    for near in rivals.neighbors[at] {
      if beams[near].band is some(band) { costs[band].add(rivals.lone_loads[near]) }
    }

    cheapest = rivals.open_bands[at].min_by(band => costs[band]) else panic("it has an open band")
    if costs[cheapest] < rivals.lone_loads[at] { _ = rivals.evict_for(edit beams, at, cheapest) }
  }

  beams
}
