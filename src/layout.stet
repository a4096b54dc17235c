// The beams that the planner has placed, and the bands that they have to share.
import ./geometry { Separation, Spot, are_too_close }
import ./positions { positions_where }
import ./towns { Mbps }

// Bands are named by the letters A to Z.
pub const max_bands = 26

pub type Band = Int where 0 <= it < max_bands
pub type BandCount = Int where 1 <= it <= max_bands
pub type BeamNumber = Int where it >= 1

// A beam that's pinned stays on its band.
pub data Beam {
  number: BeamNumber,
  spot: Spot,
  capacity: Mbps,
  band: Band? = none,
  is_pinned: Bool = false,
} where band is not none or not is_pinned

pub data Layout { beams: List<Beam> = [], band_count: BandCount = 4, separation: Separation = 50 }

// Whether the beams at these two positions are too close to share a band.
pub fn Layout.are_neighbors(self, a: Size, b: Size) -> Bool {
  require a < @beams.size, b < @beams.size

  a != b and are_too_close(@beams[a].spot, @beams[b].spot, @separation)
}

// For each beam, the positions of those that are too close to share its band.
pub type Neighbors = List<List<Size>>

pub fn Layout.neighbors(self) -> Neighbors {
  count = @beams.size
  List.filled_by(count, at => positions_where(count, other => @are_neighbors(at, other)))
}

pub fn band_name(band: Band) -> Text { "{Char(u8('A' + band))}" }

pub fn parse_band(name: Str) -> Band? {
  upper = name.upper_ascii()
  [letter] = upper.bytes else return none
  Band.of(Int(letter) - 'A')
}

// Follows the letter of a band that its beam is pinned to.
pub const pin_mark = "*"

pub fn Beam.mark(self) -> Str {
  if @is_pinned { pin_mark } else { "" }
}

// The beam's number and band, such as 3B, or 3! if it has no band.
pub fn Beam.tag(self) -> Text {
  if @band is some(band) { "{@number}{band_name(band)}" } else { "{@number}!" }
}

// A beam list that repeated a number couldn't be opened again.
pub spec fn is_taken(number: Int, beams: [Beam]) -> Bool {
  any beam in beams { beam.number == number }
}

// The new beam goes last, and gets the lowest number that's free.
pub fn Layout.add_beam(edit self, spot: Spot, capacity: Mbps) {
  claim @beams.last() is some(added)
    and @beams == old @beams + [Beam { number: added.number, spot, capacity }]
    and not is_taken(added.number, old @beams)
    and every lower in 1..added.number { is_taken(lower, old @beams) }

  var number = 1
  while @beams.any(beam => beam.number == number) { number += 1 }
  @beams.push(Beam { number, spot, capacity })
}
