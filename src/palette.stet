// The colors of the bands and the map. The map has a background of its own, so that it reads the
// same on light and dark terminals.
import extra/tui { Color, Style }
import ./layout { Band }

pub type Rgb = (u8, u8, u8)

pub const ground: Rgb = (14, 18, 28)
pub const selection: Color = :rgb(255, 255, 255)
pub const town_name: Color = :rgb(190, 196, 208)

// These repeat if there are more bands, whose letters still tell them apart.
const band_colors: List<Rgb> = [
  (86, 180, 233),
  (240, 160, 40),
  (70, 200, 140),
  (215, 130, 220),
  (235, 225, 90),
  (140, 140, 255),
  (250, 130, 120),
  (110, 230, 230),
]

const no_band_color: Rgb = (150, 150, 150)

fn band_rgb(band: Band?) -> Rgb {
  if band is some(index) { band_colors[index % band_colors.size] } else { no_band_color }
}

pub fn color_of(rgb: Rgb) -> Color { :rgb(rgb.0, rgb.1, rgb.2) }

pub fn band_color(band: Band?) -> Color { color_of(band_rgb(band)) }

// The ground as it looks through a spot of this band.
pub fn tinted(below: Rgb, band: Band) -> Rgb {
  above = band_rgb(band)
  (blend(below.0, above.0), blend(below.1, above.1), blend(below.2, above.2))
}

fn blend(below: u8, above: u8) -> u8 { u8((4 * Int(below) + above) / 5) }

pub fn band_badge(band: Band?) -> Style {
  Style { color: :rgb(0, 0, 0), background: band_color(band) }
}
