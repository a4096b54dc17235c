// What makes one plan better than another.
import ./layout { Beam }

// The Mbps that a choice of bands meets of the towns' minimums and of their whole demand, and how
// many beams it gives a band. Each field outranks those after it, and more is better.
pub data Merit { minimums: Int = 0, demand: Int = 0, beams_with_band: Int = 0 }

pub Merit is Ordered

pub fn Merit.beats(self, other: Merit, allows_tie: Bool) -> Bool {
  self > other or (allows_tie and self == other)
}

pub fn count_with_band(beams: [Beam]) -> Int { beams.count(beam => beam.band is not none) }
