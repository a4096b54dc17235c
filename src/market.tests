import ./samples { SmallBeam, SmallTown, beam, beams_from, town, towns_from }

test "no choice of bands serves more than the ceiling" (
  drawn_towns: List<SmallTown>,
  drawn_beams: List<(SmallBeam, Bool)>,
) {
  before = beams_from(drawn_beams.map(drawn => drawn.0))
  after = List.filled_by(before.size, at => Beam {
    ..before[at],
    band: if drawn_beams[at].1 { 0 } else { none },
  })

  market = Market(towns_from(drawn_towns), before)
  reading = market.read(before)
  expect market.served(after) <= reading.ceiling(before, after)
  expect market.served(before) == reading.ceiling(before, before)
}

test "a beam over towns that are served doesn't raise the ceiling" {
  before = [beam(0, 0, 5, band: 0), beam(0, 0, 5), beam(50, 0, 5)]
  after = before.map(one => Beam { ..one, band: 0 })
  expect Market([town(0, 0, 60), town(50, 0, 7)], before).read(before).ceiling(before, after) == 67
}
