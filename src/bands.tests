import ./samples { beam, layout_of, pinned }

fn settled(beams: [Beam], band_count: Int, separation: Int = 0) -> List<Band?> {
  var layout = layout_of(beams, band_count, separation)
  settle_bands(edit layout)
  layout.beams.map(each => each.band)
}

test "a band is used again once the separation allows it" {
  row = [beam(0, 0, 10), beam(30, 0, 10), beam(60, 0, 10)]
  expect settled(row, 3, separation: 10) == [some(0), some(0), some(0)]
  expect settled(row, 3, separation: 11) == [some(0), some(1), some(0)]
  expect settled(row, 3, separation: 41) == [some(0), some(1), some(2)]
}

test "a beam goes without when its neighbors use every band" {
  expect settled([beam(0, 0, 5), beam(0, 0, 5), beam(0, 0, 5)], 2) == [some(0), some(1), none]
}

test "the earlier of two beams keeps a band that both want" {
  expect settled([beam(0, 0, 5, band: 2), beam(1, 0, 5, band: 2)], 3) == [some(2), some(0)]
}

test "a band that no longer exists is replaced" {
  expect settled([beam(0, 0, 5, band: 3)], 2) == [some(0)]
}

test "a layout may have no beams" { expect settled([], 1).is_empty() }

test "an unpinned beam gives way to a pinned one, even if it's the earlier" {
  beams = [beam(0, 0, 5, band: 0), pinned(beam(1, 0, 5), 0)]
  expect settled(beams, 2) == [some(1), some(0)]
  expect settled(beams, 1) == [none, some(0)]
}
