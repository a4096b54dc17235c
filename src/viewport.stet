// Which part of the ground the map shows. The map is measured in Braille dots, which are about
// square, with two across a cell and four down it.
import ./geometry { Point }
import ./towns { Town }

pub const dots_per_column = 2
pub const dots_per_row = 4

// A lone town has no extent of its own to go by.
const lone_town_km = 100

// The share of the map that the towns fill before zooming, which leaves room for spots and names.
const fill = 0.84

// The rectangle around the towns, in kilometers.
pub data Region { west: Int, south: Int, width: Size, height: Size }

pub fn Region.around(towns: [Town]) -> Region {
  require not towns.is_empty()

  var west = Int(towns[0].place.x), south = Int(towns[0].place.y)
  var east = west, north = south
  for town in towns {
    (west, east) = (min(west, town.place.x), max(east, town.place.x))
    (south, north) = (min(south, town.place.y), max(north, town.place.y))
  }

  margin = if west == east and south == north { lone_town_km / 2 } else { 0 }
  Region {
    west: west - margin,
    south: south - margin,
    width: east - west + 2 * margin,
    height: north - south + 2 * margin,
  }
}

pub fn Region.span(self) -> Size { max(@width, @height) }

// `west` and `north` are the ground at the map's top left corner.
pub type Viewport { west: F64, north: F64, pub readonly km_per_dot: F64 }

// Each level of zoom doubles the scale, and centers on the focus. With no zoom the map centers on
// the region, and shifts only as far as it must to keep the focus in sight.
pub fn Viewport.new(
  region: Region,
  zoom: Size,
  focus: Point?,
  columns: Size,
  rows: Size,
) -> Viewport {
  require columns > 0, rows > 0

  (across, down) = (F64(columns * dots_per_column), F64(rows * dots_per_row))
  km_per_dot = max(F64(region.width) / across, F64(region.height) / down) / fill / F64(1 << zoom)
  (half_width, half_height) = (across * km_per_dot / 2.0, down * km_per_dot / 2.0)

  var x = F64(region.west) + F64(region.width) / 2.0
  var y = F64(region.south) + F64(region.height) / 2.0
  if focus is some(point) {
    slack = if zoom == 0 { (1.0 + fill) / 2.0 } else { 0.0 }
    x = x.clamp(F64(point.x) - slack * half_width, F64(point.x) + slack * half_width)
    y = y.clamp(F64(point.y) - slack * half_height, F64(point.y) + slack * half_height)
  }

  Viewport { west: x - half_width, north: y + half_height, km_per_dot }
}

// Dots to the right of the top left corner, and below it.
pub fn Viewport.dot_at(self, place: Point) -> (F64, F64) {
  ((F64(place.x) - @west) / @km_per_dot, (@north - F64(place.y)) / @km_per_dot)
}

// The column and row, which may be off the map.
pub fn Viewport.cell_at(self, place: Point) -> (Int, Int) {
  (x, y) = @dot_at(place)
  (whole_dots(x).floor_div(dots_per_column), whole_dots(y).floor_div(dots_per_row))
}

pub fn whole_dots(dots: F64) -> Int { dots.floor().to_int() else panic("a region is never empty") }
