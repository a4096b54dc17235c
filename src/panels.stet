// The parts of the screen that give the plan in words and numbers.
import extra/term_ui as ui
import extra/tui { Style }
import ./layout { BandCount, band_name }
import ./map { Supply }
import ./palette { band_badge }
import ./plan { Plan }

pub const muted = Style { dim: true }
pub const alarm = Style { color: :red, bold: true }

// More than this would push the separation off a narrow screen.
const max_bands_listed = 8

const band_width = 4

const short_columns = [
  ui.TableColumn { title: "Town" },
  ui.TableColumn { title: "Mbps", width: :fit, align: :right },
  ui.TableColumn { title: "Why", width: :fixed(10) },
]

pub fn summary(plan: Plan) {
  served = plan.service.served.sum()
  demand = served + plan.service.unserved.sum()

  // This rounds down, so it says 100% only when nobody is short.
  percent = if demand == 0 { 100 } else { served * 100 / demand }
  ui.row(gap: 2, padding: (1, 0), () => {
    ui.label(
      "Served {served.with_commas()} of {demand.with_commas()} Mbps ({percent}%)",
      style: Style { bold: true },
    )
    ui.progress_bar(percent, 100, style: Style { color: :green })
    band_key(plan.layout.band_count)

    ui.label("Separation {plan.layout.separation} km")
  })
}

fn band_key(count: BandCount) {
  if count > max_bands_listed { return ui.label("Bands A-{band_name(count - 1)}") }
  ui.row(() => {
    ui.label("Bands ")
    for band in 0..count { ui.label(band_name(band), style: band_badge(band)) }
  })
}

fn number_width(plan: Plan) -> Size {
  highest = plan.layout.beams.map(beam => beam.number).max() else 0
  "{highest}".size
}

// The columns that the table needs, to show every figure in full. No load is wider than a capacity.
pub fn beam_table_width(plan: Plan) -> Size {
  capacity = plan.layout.beams.map(beam => beam.capacity).max() else 0
  borders_gaps_and_scroll_bar = 6
  number_width(plan) + band_width + 2 * capacity.with_commas().size + borders_gaps_and_scroll_bar
}

pub fn beam_table(plan: Plan, selected: Size) {
  beams = plan.layout.beams
  left_out = beams.count(beam => beam.band is none)
  title = if left_out == 0 { "Beams" } else { "Beams: {left_out} without a band" }
  columns = [
    ui.TableColumn { title: "#", width: :fixed(number_width(plan)), align: :right },
    ui.TableColumn { title: "Band", width: :fixed(band_width) },
    ui.TableColumn { title: "Load", align: :right },
    ui.TableColumn { title: "Capacity", align: :right },
  ]

  ui.panel(title, height: :fill, () => {
    _ = ui.table_list("beams", columns, beams.size, selected, takes_focus: false, (row, column) => {
      beam = beams[row]
      match column {
        0 => ui.label("{beam.number}", align: :right)
        1 => if beam.band is some(band) {
          ui.label(" {band_name(band)}{beam.mark()}".pad_end(3), style: band_badge(band))
        } else {
          ui.label("none", style: alarm)
        }
        2 => ui.label(plan.service.loads[row].with_commas(), align: :right)
        else => ui.label(beam.capacity.with_commas(), align: :right)
      }
    })
  })
}

pub fn short_table(plan: Plan) {
  count = plan.short_towns.size
  ui.panel("Left short: {count.with_noun("town", "towns")}", height: :fill, () => {
    if count == 0 {
      return ui.text("Every town is fully served.", style: Style { color: :green })
    }

    below = plan.short_towns.count(town => plan.below_minimum(town) > 0)
    if below > 0 {
      ui.label("{below.with_noun("town", "towns")} below minimum", style: alarm)
    }

    _ = ui.table_list("short", short_columns, count, 0, takes_focus: false, (row, column) => {
      town = plan.short_towns[row]
      match column {
        0 => ui.label(marked_name(plan, town))
        1 => ui.label(plan.service.unserved[town].with_commas(), align: :right)
        else => {
          cause = plan.cause_of_shortfall(town) else panic("only short towns are listed")
          ui.label(cause.text, style: muted)
        }
      }
    })
  })
}

pub fn marked_name(plan: Plan, town: Size) -> Text {
  name = plan.towns.value[town].name
  if plan.below_minimum(town) > 0 { "{Supply.below_minimum.mark} {name}" } else { name }
}

pub fn beam_details(plan: Plan, selected: Size) {
  beam = plan.layout.beams.get(selected)
    else return ui.label("There are no beams yet. Press n for a narrow one, or w for a wide one.")
  center = beam.spot.center
  place = "Beam {beam.number} at ({center.x}, {center.y}), radius {beam.spot.radius} km"
  band = beam.band
    else return ui.label("{place}: no band, too close to {blockers(plan, selected)}", style: alarm)
  load = plan.service.loads[selected].with_commas()
  town_count = plan.service.shares.count(share => share.beam == selected)
  pinned = if beam.is_pinned { ", pinned" } else { "" }
  towns = town_count.with_noun("town", "towns")
  ui.label("{place}: band {band_name(band)}{pinned}, {load} Mbps to {towns}")
}

// The neighbors that hold the bands that this beam could otherwise use.
fn blockers(plan: Plan, blocked: Size) -> Text {
  var tags = List<Text>()
  for at, beam in plan.layout.beams {
    if beam.band is not none and plan.layout.are_neighbors(blocked, at) { tags.push(beam.tag()) }
  }

  tags.join(" ")
}
