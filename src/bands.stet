// The rules for sharing bands.
import ./geometry { are_far_enough }
import ./layout { Band, Beam, BeamNumber, Layout, band_name }

// Beams that are too close never share a band, and every band that's in use exists.
pub spec fn has_no_clash(layout: Layout) -> Bool {
  every at, beam in layout.beams {
    if beam.band is some(band) {
      band < layout.band_count and not is_blocked(layout, at, band)
    }
  }
}

// A beam goes without a band only if its neighbors use every one.
pub spec fn wastes_no_band(layout: Layout) -> Bool {
  every at in 0..layout.beams.size { has_band_if_possible(layout, at) }
}

spec fn has_band_if_possible(layout: Layout, at: Int) -> Bool {
  layout.beams[at].band is not none
    or every band in 0..layout.band_count { is_blocked(layout, at, band) }
}

spec fn is_blocked(layout: Layout, at: Int, band: Int) -> Bool {
  any other, beam in layout.beams {
    other != at
      and beam.band is some(used)
      and used == band
      and not are_far_enough(layout.beams[at].spot, beam.spot, layout.separation)
  }
}

// Every pinned beam can keep its band, once the unpinned ones have given way.
pub spec fn pins_fit(layout: Layout) -> Bool {
  every at, beam in layout.beams {
    if beam.is_pinned and beam.band is some(band) {
      band < layout.band_count and not is_blocked_by_pin(layout, at, band)
    }
  }
}

spec fn is_blocked_by_pin(layout: Layout, at: Int, band: Int) -> Bool {
  any other, beam in layout.beams {
    other != at
      and beam.is_pinned
      and beam.band is some(used)
      and used == band
      and not are_far_enough(layout.beams[at].spot, beam.spot, layout.separation)
  }
}

// They have the same pins, and only the bands of unpinned beams may differ.
pub spec fn differ_only_in_bands(a: Layout, b: Layout) -> Bool {
  a.band_count == b.band_count
    and a.separation == b.separation
    and a.beams.size == b.beams.size
    and every at, beam in a.beams {
      beam.number == b.beams[at].number
        and beam.spot == b.beams[at].spot
        and beam.capacity == b.beams[at].capacity
        and beam.is_pinned == b.beams[at].is_pinned
        and (beam.band == b.beams[at].band or not beam.is_pinned)
    }
}

// Whether this beam has a band that exists, and that none of its neighbors has.
spec fn has_clear_band(layout: Layout, at: Int) -> Bool {
  layout.beams[at].band is some(band)
    and band < layout.band_count
    and not is_blocked(layout, at, band)
}

// Beams that are far enough apart may go on sharing a band: only a clash takes one away.
pub spec fn keeps_clear_bands(after: Layout, before: Layout) -> Bool {
  after.beams.size == before.beams.size and every at, beam in before.beams {
    if has_clear_band(before, at) { after.beams[at].band == beam.band }
  }
}

// Gives the beams at these positions these bands. Pinned beams keep their own, so the claim doesn't
// depend on what a search proposes.
pub fn with_bands(take layout: Layout, positions: [Size], bands: [Band?]) -> Layout {
  claim differ_only_in_bands(result, old layout)

  for index, at in positions {
    if not layout.beams[at].is_pinned { layout.beams[at].band = bands[index] }
  }

  layout
}

// Why a layout's pins can't all be kept.
pub type PinConflict = missing_band(BeamNumber, Band) | too_close(BeamNumber, BeamNumber, Band)

pub PinConflict is Shown {
  fn text(self) -> LogLine {
    match self {
      :missing_band(number, band) =>
        "beam {number} is pinned to {band_name(band)}, so there have to be {band + 1} bands or more"
      :too_close(first, second, band) =>
        "beams {first} and {second} are both pinned to {band_name(band)}, and would be too close"
    }
  }
}

pub fn find_pin_conflict(layout: Layout) -> PinConflict? {
  claim (result is none) == pins_fit(layout)

  for at, beam in layout.beams {
    if not beam.is_pinned { continue }
    band = beam.band else panic("a pinned beam has a band")
    if band >= layout.band_count { return :missing_band(beam.number, band) }
    for near, other in layout.beams {
      if other.is_pinned and other.band == some(band) and layout.are_neighbors(at, near) {
        return :too_close(beam.number, other.number, band)
      }
    }
  }

  none
}

// Whether no neighbor of this beam uses the band.
pub fn is_free(layout: Layout, at: Size, band: Band) -> Bool {
  require at < layout.beams.size
  claim result == not is_blocked(layout, at, band)

  for other, beam in layout.beams {
    if beam.band == some(band) and layout.are_neighbors(at, other) { return false }
  }

  true
}

fn first_free(layout: Layout, at: Size) -> Band? {
  require at < layout.beams.size
  claim if result is some(band) {
    band < layout.band_count and not is_blocked(layout, at, band)
  }

  claim if result is none {
    every band in 0..layout.band_count { is_blocked(layout, at, band) }
  }

  for band in 0..layout.band_count {
    if is_free(layout, at, band) { return band }
  }

  none
}

// Makes a layout follow the rules. Beams keep the bands that they have, unless those clash.
pub fn settle_bands(edit layout: Layout) {
  proved require pins_fit(layout)
  claim has_no_clash(layout), wastes_no_band(layout)
  claim differ_only_in_bands(layout, old layout), keeps_clear_bands(layout, old layout)
  claim if has_no_clash(old layout) and wastes_no_band(old layout) { layout == old layout }

  drop_clashes(edit layout)
  hand_out_free_bands(edit layout)
}

// Of two beams that clash, the later one gives way, unless it's pinned.
fn drop_clashes(edit layout: Layout) {
  proved require pins_fit(layout)
  claim has_no_clash(layout)
  claim differ_only_in_bands(layout, old layout), keeps_clear_bands(layout, old layout)
  claim if has_no_clash(old layout) { layout == old layout }

  for at in reverse 0..layout.beams.size {
    invariant differ_only_in_bands(layout, old layout), pins_fit(layout)
    invariant every done in at..layout.beams.size {
      layout.beams[done].is_pinned
        or layout.beams[done].band is none
        or has_clear_band(layout, done)
    }

    if layout.beams[at].is_pinned { continue }
    band = layout.beams[at].band else continue
    if band >= layout.band_count or not is_free(layout, at, band) { layout.beams[at].band = none }
  }
}

fn hand_out_free_bands(edit layout: Layout) {
  proved require has_no_clash(layout)
  claim has_no_clash(layout), wastes_no_band(layout)
  claim differ_only_in_bands(layout, old layout)
  claim every at, beam in old layout.beams {
    if beam.band is not none { layout.beams[at].band == beam.band }
  }

  claim if wastes_no_band(old layout) { layout == old layout }

  for at in 0..layout.beams.size {
    if layout.beams[at].band is none { layout.beams[at].band = first_free(layout, at) }
  }
}
