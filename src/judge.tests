import ./merit_model { Met, outcome_of }
import ./samples { SmallBeam, SmallTown, beam, beams_from, town, towns_from }

test "the judge measures what a plan would serve" (
  drawn_towns: List<SmallTown>,
  drawn_beams: List<SmallBeam>,
) {
  (towns, beams) = (towns_from(drawn_towns), beams_from(drawn_beams))
  merit = Judge(towns, beams).merit(beams)
  expect Met { minimums: merit.minimums, demand: merit.demand } == outcome_of(towns, beams).met
}

test "towns under the same beams may want more together than any one town can" {
  beams = List.filled(3, beam(0, 0, 5, max_mbps, band: 0))
  judge = Judge([town(0, 0, max_mbps), town(1, 0, max_mbps), town(2, 0, 1)], beams)
  expect judge.merit(beams).demand == 2 * max_mbps + 1
}
