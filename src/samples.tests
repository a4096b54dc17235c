// Towns, beams and files for the other modules' tests.
import ./beam_list { format_beam_list }
import ./geometry { Coordinate, Point, Radius, Spot }
import ./layout { Band, Beam, Layout }
import ./plan { Plan }
import ./towns { Mbps, Town }

pub const town_header = "name,x_km,y_km,demand_mbps\n"
pub const town_header_with_minimum = "name,x_km,y_km,demand_mbps,minimum_mbps\n"

pub const list_header =
  "beam,x_km,y_km,radius_km,capacity_mbps,band,load_mbps,band_count,separation_km\n"

pub fn beam(
  x: Coordinate,
  y: Coordinate,
  radius: Radius,
  capacity: Mbps = 100,
  band: Band? = none,
) -> Beam {
  Beam { number: 1, spot: Spot { center: Point { x, y }, radius }, capacity, band }
}

pub fn pinned(beam: Beam, band: Band) -> Beam { Beam { ..beam, band, is_pinned: true } }

// Numbers the beams in order.
pub fn layout_of(beams: [Beam], band_count: Int, separation: Int = 0) -> Layout {
  Layout {
    beams: List.filled_by(beams.size, at => Beam { ..beams[at], number: at + 1 }),
    band_count,
    separation,
  }
}

// Pins the beams that are marked, if they have a band.
pub fn with_pins(take layout: Layout, pins: [Bool]) -> Layout {
  for at, is_pinned in pins.first_items(layout.beams.size) {
    if layout.beams[at].band is not none { layout.beams[at].is_pinned = is_pinned }
  }

  layout
}

pub fn town(
  x: Coordinate,
  y: Coordinate,
  demand: Mbps,
  name: Str = "Ash",
  minimum: Mbps = 0,
) -> Town {
  Town { name, place: Point { x, y }, demand, minimum }
}

// What saving would write, once the layout's bands are settled.
pub fn saved_list(towns: [Town], layout: Layout) -> Text {
  format_beam_list(Plan(Frozen.of(copy towns), layout))
}

// Four beams over a town at (0, 0) that wants 3,600. They aren't in the order of their numbers, one
// is pinned, and one has no band.
pub const stacked_list = list_header + """
  10,0,0,10,1100,A*,1100,3,50
  9,0,0,10,1200,B,1200,3,50
  3,0,0,10,1300,C,1300,3,50
  4,0,0,10,1000,none,0,3,50

  """

// Generated towns and beams are kept close together, so that they often overlap.
pub type Small = Int where 0 <= it <= 12

pub data SmallTown { x: Small, y: Small, demand: Small, minimum: Small? }
pub data SmallBeam { x: Small, y: Small, size: Small, capacity: Small, band: Small? }

pub fn towns_from(drawn: [SmallTown]) -> List<Town> {
  drawn.map(
    small => town(small.x, small.y, small.demand, minimum: min(small.minimum else 0, small.demand))
  )
}

pub fn beams_from(drawn: [SmallBeam]) -> List<Beam> {
  drawn.map(
    small => beam(
      small.x,
      small.y,
      small.size + 1,
      small.capacity,
      small.band.map(band => Band(band)),
    )
  )
}
