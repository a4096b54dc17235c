// Places and round spots on a flat map. Lengths are whole kilometers, and are compared by their
// squares, so nothing is ever rounded.

// No place on Earth is farther than this from another.
pub const max_km = 20_000

pub type Coordinate = Int where -max_km <= it <= max_km
pub type Radius = Int where 1 <= it <= max_km
pub type Separation = Int where 0 <= it <= max_km

// x grows to the east, and y to the north.
pub data Point { x: Coordinate, y: Coordinate }

pub data Spot { center: Point, radius: Radius }

pub fn distance_squared(a: Point, b: Point) -> Int {
  (a.x - b.x) * (a.x - b.x) + (a.y - b.y) * (a.y - b.y)
}

// A place that's exactly on the edge is covered.
pub fn Spot.covers(self, place: Point) -> Bool {
  distance_squared(@center, place) <= @radius * @radius
}

// Returns none if the center would leave the map.
pub fn Spot.moved(self, east: Int, north: Int) -> Spot? {
  x = try Coordinate.of(@center.x + east)
  y = try Coordinate.of(@center.y + north)
  Spot { ..self, center: Point { x, y } }
}

// Returns none if the radius would be out of range.
pub fn Spot.widened(self, km: Int) -> Spot? { Spot { ..self, radius: try Radius.of(@radius + km) } }

// Whether two spots touch, or their edges are closer than the separation.
pub fn are_too_close(a: Spot, b: Spot, separation: Separation) -> Bool {
  // The rule also holds for someone who measures the separation between centers.
  claim if distance_squared(a.center, b.center) < separation * separation { result }

  apart = distance_squared(a.center, b.center)
  touching = a.radius + b.radius
  clear = touching + separation
  apart <= touching * touching or apart < clear * clear
}

pub proof fn closeness_is_mutual(a: Spot, b: Spot, separation: Separation) {
  claim are_too_close(a, b, separation) == are_too_close(b, a, separation)
}

// Whatever separation is chosen, two spots that reach the same place are too close.
pub proof fn overlap_is_too_close(a: Spot, b: Spot, separation: Separation, place: Point) {
  require a.covers(place), b.covers(place)
  claim are_too_close(a, b, separation)

  triangle_inequality(
    a.center.x - place.x,
    a.center.y - place.y,
    a.radius,
    place.x - b.center.x,
    place.y - b.center.y,
    b.radius,
  )
}

// A step (ux, uy) that's at most r long and a step (vx, vy) that's at most s long go at most r + s.
proof fn triangle_inequality(ux: Int, uy: Int, r: Int, vx: Int, vy: Int, s: Int) {
  require r >= 0, ux * ux + uy * uy <= r * r
  require s >= 0, vx * vx + vy * vy <= s * s
  claim (ux + vx) * (ux + vx) + (uy + vy) * (uy + vy) <= (r + s) * (r + s)

  dot = ux * vx + uy * vy
  cross = ux * vy - uy * vx
  prove dot * dot + cross * cross == (ux * ux + uy * uy) * (vx * vx + vy * vy)
  product_grows(ux * ux + uy * uy, vx * vx + vy * vy, r * r, s * s)
  prove dot * dot <= (r * s) * (r * s)
  root_grows(dot, r * s)
}

proof fn root_grows(a: Int, b: Int) {
  require b >= 0, a * a <= b * b
  claim a <= b
}

proof fn product_grows(a: Int, b: Int, larger_a: Int, larger_b: Int) {
  require 0 <= a <= larger_a, 0 <= b <= larger_b
  claim a * b <= larger_a * larger_b
}
