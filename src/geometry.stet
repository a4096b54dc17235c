// Places and round spots on a flat map. Lengths are whole kilometers, and are compared by their
// squares, so nothing is ever rounded.
part geometry_rules

// No place on Earth is farther than this from another.
pub const max_km = 20_000

pub type Coordinate = Int where -max_km <= it <= max_km
pub type Radius = Int where 1 <= it <= max_km
pub type Separation = Int where 0 <= it <= max_km

// x grows to the east, and y to the north.
pub data Point { x: Coordinate, y: Coordinate }

pub data Spot { center: Point, radius: Radius }

pub fn distance_squared(a: Point, b: Point) -> Int {
  (a.x - b.x) * (a.x - b.x) + (a.y - b.y) * (a.y - b.y)
}

// A place that's exactly on the edge is covered.
pub fn Spot.covers(self, place: Point) -> Bool {
  claim result == is_inside(place, self)

  distance_squared(@center, place) <= @radius * @radius
}

// Returns none if the center would leave the map.
pub fn Spot.moved(self, east: Int, north: Int) -> Spot? {
  x = try Coordinate.of(@center.x + east)
  y = try Coordinate.of(@center.y + north)
  Spot { ..self, center: Point { x, y } }
}

// Returns none if the radius would be out of range.
pub fn Spot.widened(self, km: Int) -> Spot? { Spot { ..self, radius: try Radius.of(@radius + km) } }

// Whether two spots touch, or their edges are closer than the separation.
pub fn are_too_close(a: Spot, b: Spot, separation: Separation) -> Bool {
  claim result == not are_far_enough(a, b, separation)

  // The rule also holds for someone who measures the separation between centers.
  claim result or is_at_least(separation, a.center, b.center)

  apart = distance_squared(a.center, b.center)
  touching = a.radius + b.radius
  clear = touching + separation
  apart <= touching * touching or apart < clear * clear
}
