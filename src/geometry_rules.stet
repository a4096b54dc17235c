// What the claims mean by "inside a spot" and "far enough apart". These definitions call none of
// the code that's held to them, so that a slip in it can't change the rules too.
part of geometry

// By Pythagoras, the straight line between two places is the square root of this.
spec fn square_on_line(a: Point, b: Point) -> Int {
  (east, north) = (b.x - a.x, b.y - a.y)
  east * east + north * north
}

pub spec fn is_at_most(km: Int, a: Point, b: Point) -> Bool {
  km >= 0 and square_on_line(a, b) <= km * km
}

pub spec fn is_at_least(km: Int, a: Point, b: Point) -> Bool {
  km <= 0 or square_on_line(a, b) >= km * km
}

pub spec fn is_inside(place: Point, spot: Spot) -> Bool {
  is_at_most(spot.radius, spot.center, place)
}

// Two spots may share a band if they don't touch, and the line between their centers has room for
// one's radius, then the whole separation, and then the other's radius.
pub spec fn are_far_enough(a: Spot, b: Spot, separation: Separation) -> Bool {
  not is_at_most(a.radius + b.radius, a.center, b.center)
    and is_at_least(a.radius + separation + b.radius, a.center, b.center)
}

pub proof fn closeness_is_mutual(a: Spot, b: Spot, separation: Separation) {
  claim are_too_close(a, b, separation) == are_too_close(b, a, separation)
}

// Whatever separation is chosen, two spots that reach the same place are too close.
pub proof fn overlap_is_too_close(a: Spot, b: Spot, separation: Separation, place: Point) {
  require is_inside(place, a), is_inside(place, b)
  claim not are_far_enough(a, b, separation)

  triangle_inequality(
    a.center.x - place.x,
    a.center.y - place.y,
    a.radius,
    place.x - b.center.x,
    place.y - b.center.y,
    b.radius,
  )
}

// The separation is between edges: it lies between every place in one spot and every place in the
// other.
pub proof fn separation_is_between_edges(
  a: Spot,
  b: Spot,
  separation: Separation,
  in_a: Point,
  in_b: Point,
) {
  require are_far_enough(a, b, separation), is_inside(in_a, a), is_inside(in_b, b)
  claim is_at_least(separation, in_a, in_b)

  // If the places were closer, the way from center to center through them would be too short.
  if not is_at_least(separation, in_a, in_b) {
    strict_triangle_inequality(
      in_a.x - in_b.x,
      in_a.y - in_b.y,
      separation,
      a.center.x - in_a.x,
      a.center.y - in_a.y,
      a.radius,
    )
    strict_triangle_inequality(
      a.center.x - in_b.x,
      a.center.y - in_b.y,
      separation + a.radius,
      in_b.x - b.center.x,
      in_b.y - b.center.y,
      b.radius,
    )
  }
}

// A step (ux, uy) that's at most r long and a step (vx, vy) that's at most s long go at most r + s.
proof fn triangle_inequality(ux: Int, uy: Int, r: Int, vx: Int, vy: Int, s: Int) {
  require r >= 0, ux * ux + uy * uy <= r * r
  require s >= 0, vx * vx + vy * vy <= s * s
  claim (ux + vx) * (ux + vx) + (uy + vy) * (uy + vy) <= (r + s) * (r + s)

  cauchy_schwarz(ux, uy, r, vx, vy, s)
}

// If the first step is shorter than r, they go less than r + s.
proof fn strict_triangle_inequality(ux: Int, uy: Int, r: Int, vx: Int, vy: Int, s: Int) {
  require r >= 0, ux * ux + uy * uy < r * r
  require s >= 0, vx * vx + vy * vy <= s * s
  claim (ux + vx) * (ux + vx) + (uy + vy) * (uy + vy) < (r + s) * (r + s)

  cauchy_schwarz(ux, uy, r, vx, vy, s)
}

proof fn cauchy_schwarz(ux: Int, uy: Int, r: Int, vx: Int, vy: Int, s: Int) {
  require r >= 0, ux * ux + uy * uy <= r * r
  require s >= 0, vx * vx + vy * vy <= s * s
  claim ux * vx + uy * vy <= r * s

  dot = ux * vx + uy * vy
  cross = ux * vy - uy * vx

  // Lagrange's identity: these are the legs of a right triangle whose hypotenuse is at most r * s.
  prove dot * dot + cross * cross == (ux * ux + uy * uy) * (vx * vx + vy * vy)
  product_grows(ux * ux + uy * uy, vx * vx + vy * vy, r * r, s * s)
  leg_is_within_hypotenuse(dot, cross, r * s)
}

proof fn leg_is_within_hypotenuse(leg: Int, other: Int, hypotenuse: Int) {
  require hypotenuse >= 0, leg * leg + other * other <= hypotenuse * hypotenuse
  claim leg <= hypotenuse
}

proof fn product_grows(a: Int, b: Int, larger_a: Int, larger_b: Int) {
  require 0 <= a <= larger_a, 0 <= b <= larger_b
  claim a * b <= larger_a * larger_b
}
