fn spot(x: Coordinate, y: Coordinate, radius: Radius) -> Spot {
  Spot { center: Point { x, y }, radius }
}

test "a spot is round, and includes its edge" {
  expect spot(0, 0, 5).covers(Point { x: 3, y: -4 })
  expect not spot(0, 0, 5).covers(Point { x: 4, y: 4 })
}

test "edges that are exactly the separation apart are far enough" {
  expect not are_too_close(spot(0, 0, 10), spot(30, 40, 15), 25)
  expect are_too_close(spot(0, 0, 10), spot(30, 40, 15), 26)
}

test "spots that touch or nest are too close even with no separation" {
  expect are_too_close(spot(0, 0, 10), spot(20, 0, 10), 0)
  expect are_too_close(spot(0, 0, 500), spot(20, 0, 1), 0)
  expect not are_too_close(spot(0, 0, 10), spot(21, 0, 10), 0)
}

test "the largest spots in opposite corners can be compared" {
  (a, b) = (spot(-max_km, -max_km, max_km), spot(max_km, max_km, max_km))
  expect are_too_close(a, b, max_km) and not are_too_close(a, b, 0)
}
