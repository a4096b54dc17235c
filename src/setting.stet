// The numbers that the planner types in.
import ./geometry { max_km }
import ./layout { Layout, max_bands }
import ./towns { max_mbps }

pub table Setting | title: Str                        | low: Int | high: Int {
  capacity        | "This beam's capacity, in Mbps"   | 0        | max_mbps
  band_count      | "Number of bands"                 | 1        | max_bands
  separation      | "Separation between edges, in km" | 0        | max_km
}

// Returns none unless the text is a whole number in this setting's range. It may have commas just
// where the screen would show them.
pub fn Setting.parse(self, typed: Str) -> Int? {
  text = typed.trim()
  value = try text.replace(",", "").to_int()
  if text.contains(",") and text != value.with_commas() { return none }
  if @low <= value <= @high { value } else { none }
}

// `beam` matters only for the capacity.
pub fn Setting.value_in(self, layout: Layout, beam: Size) -> Int {
  match self {
    :capacity => layout.beams[beam].capacity
    :band_count => layout.band_count
    :separation => layout.separation
  }
}

pub fn Setting.set_in(self, edit layout: Layout, beam: Size, value: Int) {
  require @low <= value <= @high

  match self {
    :capacity => layout.beams[beam].capacity = value
    :band_count => layout.band_count = value
    :separation => layout.separation = value
  }
}
