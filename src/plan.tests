import ./samples { beam, layout_of, town }

test "a plan says who is left short, and why" {
  towns = [town(0, 0, 130), town(18, 0, 40), town(90, 0, 35), town(200, 0, 60), town(300, 0, 0)]
  plan = Plan(Frozen.of(towns), layout_of([beam(0, 0, 10), beam(15, 0, 10), beam(200, 0, 10)], 1))
  expect plan.service.loads == [100, 0, 60]
  expect plan.short_towns == [1, 2, 0]
  expect List.filled_by(5, at => plan.cause_of_shortfall(at))
    == [some(:full), some(:no_band), some(:no_beam), none, none]
}

test "a town under a full beam and one with no band is short because the beam is full" {
  beams: List<layout.Beam> = [beam(0, 0, 10, band: 0), beam(5, 0, 10)]
  plan = Plan(Frozen.of([town(3, 0, 130)]), layout_of(each(beams, beams.reversed()), 1))
  expect plan.cause_of_shortfall(0) == :full
}

test "towns that are equally short keep the order of their file" {
  towns = [town(0, 0, 7), town(0, 0, 9), town(0, 0, 0), town(0, 0, 7), town(0, 0, 9)]
  expect Plan(Frozen.of(towns), Layout {}).short_towns == [1, 4, 0, 3]
}

test "a plan may have no beams or no towns" {
  expect Plan(Frozen.of([town(0, 0, 5)]), Layout {}).service.unserved == [5]
  expect Plan(Frozen.of([]), layout_of([beam(0, 0, 1)], 1)).service.loads == [0]
}

test "towns below their minimum come first, by most below it, with ties in the order of the file" {
  towns = [
    town(0, 0, 1_000_000_000),
    town(0, 0, 7, minimum: 5),
    town(0, 0, 90, minimum: 5),
    town(0, 0, 6, minimum: 6),
    town(50, 0, 300, minimum: 100),
    town(0, 0, 1, minimum: 1),
  ]
  expect Plan(Frozen.of(towns), layout_of([beam(50, 0, 1)], 1)).short_towns == [3, 1, 2, 5, 0, 4]
}
