// The CSV file that a plan is saved in. It has a row for each beam, and every row repeats the band
// count and the separation, so that it stays one plain table. With no beams, those two have a row
// to themselves, unless they're a new plan's.
import csv
import ./bands { PinConflict, find_pin_conflict, pins_fit }
import ./geometry { Coordinate, Point, Radius, Separation, Spot }
import ./layout { Band, BandCount, Beam, BeamNumber, Layout, band_name, parse_band, pin_mark }
import ./plan { Plan }
import ./towns { Mbps }

const no_band = "none"

data Row {
  beam: BeamNumber,
  x_km: Coordinate,
  y_km: Coordinate,
  radius_km: Radius,
  capacity_mbps: Mbps,
  band: Text,
  load_mbps: Size?,
  band_count: BandCount,
  separation_km: Separation,
}

Row is csv.Csv { is_saved = true }

data Settings { band_count: BandCount, separation_km: Separation }

Settings is csv.Csv { is_saved = true }

// In the layout, a beam whose band was left blank has none, like one that's listed with "none".
pub data BeamList { layout: Layout, has_blank_band: Bool = false }

pub type Problem =
  | wrong_columns
  | repeated_beam(BeamNumber)
  | bad_band(BeamNumber)
  | settings_differ(BeamNumber)
  | pin_conflict(PinConflict)

pub Problem is Shown {
  fn text(self) -> LogLine {
    match self {
      :wrong_columns => "its columns aren't those of a beam list"
      :repeated_beam(number) => "beam {number} is listed twice"
      :bad_band(number) => "beam {number} needs a letter or \"none\" as its band"
      :settings_differ(number) =>
        "beam {number} has a different band_count or separation_km from the first row"
      :pin_conflict(conflict) => "{conflict}"
    }
  }
}

pub fn format_beam_list(plan: Plan) -> Text {
  var writer = csv.Writer.for_programs(',', line_ending: :lf)
  writer.write_header<Row>()
  if plan.layout.beams.is_empty() and plan.layout != Layout {} {
    settings = Settings {
      band_count: plan.layout.band_count,
      separation_km: plan.layout.separation,
    }

    writer.write_record(settings) catch _ { panic("every row can be written") }
  }

  for at, beam in plan.layout.beams {
    row = Row {
      beam: beam.number,
      x_km: beam.spot.center.x,
      y_km: beam.spot.center.y,
      radius_km: beam.spot.radius,
      capacity_mbps: beam.capacity,
      band: if beam.band is some(band) { band_name(band) + beam.mark() } else { no_band },
      load_mbps: plan.service.loads[at],
      band_count: plan.layout.band_count,
      separation_km: plan.layout.separation,
    }

    writer.write_record(row) catch _ { panic("every row can be written") }
  }

  writer.take_text()
}

// Loads are ignored, since a Plan works them out again. An extra column is refused, because the
// next save would drop it. That also keeps some other table, such as the towns, from being
// overwritten.
pub fn parse_beam_list(text: Str) -> BeamList {
  claim if succeeds { pins_fit(result.layout) }

  var layout = Layout {}, has_blank_band = false
  if text.is_blank() { return BeamList { layout } }

  var reader = csv.named_reader(text, csv.guess_separator(text))
  reader.rename_columns(name => name.trim())
  if reader.names.sorted() != csv.column_names<Row>().sorted() { fail Problem.wrong_columns }

  options = csv.RecordOptions { trim_cells: true }
  var is_first = true
  while reader.next() {
    if is_blank_row(reader.row) { continue }
    if replace(edit is_first, false) {
      settings = reader.decode<Settings>(options)
      (layout.band_count, layout.separation) = (settings.band_count, settings.separation_km)
      has_only_settings = reader.row.count(cell => not cell.is_blank()) == 2
      if has_only_settings { continue }
    }

    row = reader.decode<Row>(options)
    if row.band_count != layout.band_count or row.separation_km != layout.separation {
      fail Problem.settings_differ(row.beam)
    }

    if layout.beams.any(beam => beam.number == row.beam) { fail Problem.repeated_beam(row.beam) }
    if row.band.is_empty() { has_blank_band = true }
    layout.beams.push(Beam {
      number: row.beam,
      spot: Spot { center: Point { x: row.x_km, y: row.y_km }, radius: row.radius_km },
      capacity: row.capacity_mbps,
      band: row.read_band(),
      is_pinned: row.band.ends_with(pin_mark),
    })
  }

  if find_pin_conflict(layout) is some(conflict) { fail Problem.pin_conflict(conflict) }
  BeamList { layout, has_blank_band }
}

// A spreadsheet writes such a row where its cells were cleared.
fn is_blank_row(cells: [Text]) -> Bool { cells.all(cell => cell.is_blank()) }

// Leaves the rest of the list as it was written.
pub fn without_blank_rows(text: Str) -> Text {
  if text.is_blank() { return text }

  separator = csv.guess_separator(text)
  var reader = csv.named_reader(text, separator), removals = List<csv.Change>()
  var is_last_blank = false
  while reader.next() {
    is_last_blank = is_blank_row(reader.row)
    if is_last_blank { removals.push(:remove(reader.row_number)) }
  }

  // A last row with no line ending would take that of the row before it away.
  ending = if is_last_blank and not text.ends_with("\n") { "\n" } else { "" }
  csv.with_changes(text + ending, csv.Writer.for_programs(separator), removals)
}

fn Row.read_band(self) -> Band? {
  if @band.is_empty() or @band == no_band { return none }
  some(parse_band(@band.strip_suffix(pin_mark) else @band) else fail Problem.bad_band(@beam))
}
