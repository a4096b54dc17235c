// The colors of the bands.
import extra/tui { Color, Style }
import ./layout { Band }

type Rgb = (u8, u8, u8)

// These repeat if there are more bands, whose letters still tell them apart.
const band_colors: List<Rgb> = [
  (86, 180, 233),
  (240, 160, 40),
  (70, 200, 140),
  (215, 130, 220),
  (235, 225, 90),
  (140, 140, 255),
  (250, 130, 120),
  (110, 230, 230),
]

const no_band_color: Rgb = (150, 150, 150)

fn band_rgb(band: Band?) -> Rgb {
  if band is some(index) { band_colors[index % band_colors.size] } else { no_band_color }
}

pub fn band_color(band: Band?) -> Color {
  (red, green, blue) = band_rgb(band)
  :rgb(red, green, blue)
}

pub fn band_badge(band: Band?) -> Style {
  Style { color: :rgb(0, 0, 0), background: band_color(band) }
}
