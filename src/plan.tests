import ./samples { beam, layout_of, town }

test "a plan says who is left short, and why" {
  towns = [town(0, 0, 130), town(18, 0, 40), town(90, 0, 35), town(200, 0, 60), town(300, 0, 0)]
  plan = Plan(Frozen.of(towns), layout_of([beam(0, 0, 10), beam(15, 0, 10), beam(200, 0, 10)], 1))
  expect plan.service.loads == [100, 0, 60]
  expect plan.short_towns == [1, 2, 0]
  expect List.filled_by(5, at => plan.cause_of_shortfall(at))
    == [some(:full), some(:no_band), some(:no_beam), none, none]
}

test "a plan may have no beams or no towns" {
  expect Plan(Frozen.of([town(0, 0, 5)]), Layout {}).service.unserved == [5]
  expect Plan(Frozen.of([]), layout_of([beam(0, 0, 1)], 1)).service.loads == [0]
}
