// Towns and beams for the other modules' tests.
import ./geometry { Coordinate, Point, Radius, Spot }
import ./layout { Band, Beam, Layout }
import ./towns { Mbps, Town }

pub fn beam(
  x: Coordinate,
  y: Coordinate,
  radius: Radius,
  capacity: Mbps = 100,
  band: Band? = none,
) -> Beam {
  Beam { number: 1, spot: Spot { center: Point { x, y }, radius }, capacity, band }
}

// Numbers the beams in order.
pub fn layout_of(beams: [Beam], band_count: Int, separation: Int = 0) -> Layout {
  Layout {
    beams: List.filled_by(beams.size, at => Beam { ..beams[at], number: at + 1 }),
    band_count,
    separation,
  }
}
