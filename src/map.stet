// Draws the map. Each spot is tinted and outlined in its band's color, and the towns go on top.
import unicode
import extra/tui { Color, Frame, Style, display_width }
import ./layout { Beam }
import ./palette { Rgb }
import ./plan { Plan }
import ./viewport { Viewport, dots_per_column, dots_per_row, whole_dots }

const blank_braille = 0x2800

// A Braille character's bit for each row and column of its dots.
const braille_bits: [[u8; 2]; 4] = [[0x01, 0x08], [0x02, 0x10], [0x04, 0x20], [0x40, 0x80]]

// How much of their demand the towns in a cell get.
pub table Supply | mark: Str | meaning: Str    | color: Color {
  full           | "●"       | "fully served"  | :rgb(120, 225, 130)
  partial        | "◐"       | "partly served" | :rgb(255, 215, 80)
  nothing        | "○"       | "not served"    | :rgb(255, 110, 110)
  below_minimum  | "▼"       | "below minimum" | :rgb(255, 90, 200)
}

data Cell {
  background: Rgb = palette.ground,
  outline_dots: u8 = 0,
  outline_color: Color = :usual,
  supply: Supply? = none,
  has_label: Bool = false,
}

type Picture { viewport: Viewport, columns: Size, rows: Size, cells: List<Cell> }

pub fn draw_map(edit frame: Frame, plan: Plan, selected: Size, viewport: Viewport) {
  var picture = Picture {
    viewport,
    columns: frame.columns,
    rows: frame.rows,
    cells: List.filled(frame.columns * frame.rows, Cell {}),
  }

  // The selected beam is drawn last and labeled first, so that no other hides it.
  beams = plan.layout.beams
  for at, beam in beams {
    if at != selected { picture.add_spot(beam, is_selected: false) }
  }

  if beams.get(selected) is some(beam) { picture.add_spot(beam, is_selected: true) }
  picture.add_towns(plan)
  picture.paint(edit frame)

  if beams.get(selected) is some(beam) { picture.label_beam(edit frame, beam, is_selected: true) }
  for at, beam in beams {
    if at != selected { picture.label_beam(edit frame, beam, is_selected: false) }
  }

  picture.label_towns(edit frame, plan)
}

fn Picture.index_of(self, column: Int, row: Int) -> Size? {
  if 0 <= column < @columns and 0 <= row < @rows { row * @columns + column } else { none }
}

// The outline is dashed if the beam has no band.
fn Picture.add_spot(edit self, beam: Beam, is_selected: Bool) {
  (center_x, center_y) = @viewport.dot_at(beam.spot.center)
  radius = F64(beam.spot.radius) / @viewport.km_per_dot
  color = if is_selected { palette.selection } else { palette.band_color(beam.band) }
  (left, right) = visible_dots(center_x, radius, @columns * dots_per_column)
  (top, bottom) = visible_dots(center_y, radius, @rows * dots_per_row)

  for y in top..bottom {
    for x in left..right {
      (dx, dy) = (F64(x) + 0.5 - center_x, F64(y) + 0.5 - center_y)
      past_edge = (dx * dx + dy * dy).sqrt() - radius
      (dot_column, dot_row) = (x % dots_per_column, y % dots_per_row)
      edit cell = @cells[y / dots_per_row * @columns + x / dots_per_column]

      // One dot near its middle decides whether a cell is tinted.
      if past_edge < 0.0 and (dot_column, dot_row) == (0, 2) and beam.band is some(band) {
        cell.background = palette.tinted(cell.background, band)
      }

      is_gap = beam.band is none and (x / 2 + y / 2) % 2 == 0
      if past_edge.abs() <= 0.5 and not is_gap {
        cell.outline_dots |= braille_bits[dot_row][dot_column]
        cell.outline_color = color
      }
    }
  }
}

// The range of dots along one axis that a spot may touch, cut to the map.
fn visible_dots(center: F64, radius: F64, size: Int) -> (Int, Int) {
  (
    whole_dots(center - radius - 1.0).clamp(0, size),
    whole_dots(center + radius + 2.0).clamp(0, size),
  )
}

// Towns that share a cell share a mark, so one that's served never hides one that's short.
fn Picture.add_towns(edit self, plan: Plan) {
  for at, town in plan.towns.value {
    (column, row) = @viewport.cell_at(town.place)
    index = @index_of(column, row) else continue
    supply = supply_of(plan, at)
    @cells[index].supply = shared_supply(@cells[index].supply else supply, supply)
  }
}

fn shared_supply(a: Supply, b: Supply) -> Supply {
  if a is :below_minimum or b is :below_minimum { return :below_minimum }
  if a == b { a } else { :partial }
}

fn supply_of(plan: Plan, town: Size) -> Supply {
  if plan.below_minimum(town) > 0 { return :below_minimum }
  if plan.service.unserved[town] == 0 { return :full }
  if plan.service.served[town] == 0 { :nothing } else { :partial }
}

fn Picture.paint(self, edit frame: Frame) {
  for at, cell in @cells {
    (column, row) = (at % @columns, at / @columns)
    background = palette.color_of(cell.background)
    if cell.supply is some(supply) {
      frame.put(column, row, supply.mark, Style { color: supply.color, background })
    } else {
      frame.put(column, row, "{braille(cell.outline_dots)}", Style {
        color: cell.outline_color,
        background,
      })
    }
  }
}

fn braille(dots: u8) -> Char {
  if dots == 0 { return ' ' }
  Char.of(u32(blank_braille + Int(dots))) else panic("every pattern of dots is a character")
}

// Only the selected beam's label may hide a town, and only if there's nowhere else for it.
fn Picture.label_beam(edit self, edit frame: Frame, beam: Beam, is_selected: Bool) {
  tag = beam.tag() + beam.mark()
  label = if is_selected { "[{tag}]" } else { tag }
  style = palette.band_badge(beam.band)
  (center, middle) = @viewport.cell_at(beam.spot.center)
  column = center - label.size / 2
  for row in [middle, middle - 1, middle + 1, middle - 2, middle + 2] {
    if @reserve(column, row, label.size) { return frame.put(column, row, label, style) }
  }

  if is_selected {
    frame.put(max(0, min(column, @columns - label.size)), middle, label, style)
  }
}

// Names the towns that are left short, and then the others, while there's room. Names may cover
// only so much of the map, or they would bury the spots.
fn Picture.label_towns(edit self, edit frame: Frame, plan: Plan) {
  var room = Int(@cells.size / 14)
  for town in plan.short_towns {
    if room > 0 { room -= @label_town(edit frame, plan, town) }
  }

  for town, unserved in plan.service.unserved {
    if room > 0 and unserved == 0 { room -= @label_town(edit frame, plan, town) }
  }
}

// Returns how many cells the name took.
fn Picture.label_town(edit self, edit frame: Frame, plan: Plan, at: Size) -> Size {
  town = plan.towns.value[at]
  (mark, row) = @viewport.cell_at(town.place)
  if @index_of(mark, row) is none { return 0 }

  // On a crowded map this spares most names the time that it takes to measure them.
  if @has_mark(mark - 1, row) and @has_mark(mark + 1, row) { return 0 }

  // A tab's width depends on where it falls, and a name is written a letter at a time.
  name = town.name.replace("\t", " ")
  width = display_width(name)
  for (column, beyond) in [(mark + 1, mark + 1 + width), (mark - width, mark - width - 1)] {
    // A name with a mark at each end could belong to either.
    if @has_mark(beyond, row) { continue }
    if not @reserve(column, row, width) { continue }
    @write_name(edit frame, column, row, name)
    return width
  }

  0
}

fn Picture.has_mark(self, column: Int, row: Int) -> Bool {
  @index_of(column, row) is some(index) and @cells[index].supply is not none
}

// Each letter keeps its cell's tint, so that a name doesn't change the shape of a spot.
fn Picture.write_name(self, edit frame: Frame, start: Int, row: Int, name: Str) {
  var column = start
  for letter in unicode.graphemes(name) {
    index = @index_of(column, row) else return
    background = palette.color_of(@cells[index].background)
    frame.put(column, row, letter, Style { color: palette.town_name, background })
    column += display_width(letter)
  }
}

// Takes these cells for a label, unless it would leave the map, hide a town or touch another label.
fn Picture.reserve(edit self, column: Int, row: Int, width: Size) -> Bool {
  first = @index_of(column, row) else return false
  if column + width > @columns { return false }
  if @cells[first..first + width].any(cell => cell.supply is not none) { return false }
  for near in column - 1..=column + width {
    if @index_of(near, row) is some(index) and @cells[index].has_label { return false }
  }

  for index in first..first + width { @cells[index].has_label = true }
  true
}
