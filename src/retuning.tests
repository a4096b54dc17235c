// Every change of band interrupts customers. These make random edits on random maps, and judge
// each change by a plain model of putting it back.
import random
import ./app { App }
import ./beam_list { format_beam_list }
import ./layout { Band, Beam, Layout, band_name }
import ./merit_model { outcome_of }
import ./plan { Plan }
import ./samples { beam, layout_of, town }
import ./setting { Setting }
import ./towns { Town }

// A beam that's new had no band.
fn old_band(before: Layout, one: Beam) -> Band? {
  (try before.beams.first_where(old_beam => old_beam.number == one.number)).band
}

// Puts one beam's old band back, and then those of the beams that have to follow. Returns none if
// that can't be done.
fn with_old_band(before: Layout, after: Layout, first: Size) -> Layout? {
  var layout = after, going_back: List<Size> = [first]
  while going_back.pop() is some(at) {
    layout.beams[at].band = old_band(before, layout.beams[at])
    band = layout.beams[at].band else continue
    if band >= layout.band_count { return none }
    for near, other in layout.beams {
      if other.band != some(band) or not layout.are_neighbors(at, near) { continue }
      if old_band(before, other) == some(band) { return none }
      going_back.push(near)
    }
  }

  layout
}

fn expect_no_needless_change(before: Layout, plan: Plan) {
  (towns, after) = (plan.towns.value, plan.layout)
  reached = outcome_of(towns, after.beams)
  for at, one in after.beams {
    if one.band == old_band(before, one) { continue }
    put_back = with_old_band(before, after, at) else continue
    expect outcome_of(towns, put_back.beams) < reached
  }
}

// Few demands and capacities are drawn, so that many choices of bands tie. The bands keep the
// rules, but are seldom the best.
fn random_plan(edit rng: random.Rng) -> Plan {
  count = 3 + rng.below(30)
  (width, height, has_minimums) = (10 * count, 1 + rng.below(150), rng.below(2) == 0)
  band_count = 1 + rng.below(each(2, 8))
  var towns = List<Town>(), beams = List<Beam>()
  for _ in 0..count {
    (x, y, demand) = (rng.below(width), rng.below(height), 100 * rng.below(4))
    towns.push(town(x, y, demand, minimum: if has_minimums { rng.below(2) * demand } else { 0 }))
    beams.push(beam(x, y, 5 + rng.below(25), 100 * (1 + rng.below(3)), rng.below(band_count)))
  }

  Plan(Frozen.of(towns), layout_of(beams, band_count, rng.below(40)))
}

fn enter(edit app: App, setting: Setting, value: Int) {
  app.typed = "{value}"
  app.enter_setting(setting)
}

fn make_random_edit(edit app: App, edit rng: random.Rng) {
  app.select_next(rng.below(100))
  match rng.below(8) {
    0 => app.add_beam(:wide, rng.below(app.plan.towns.value.size))
    1 => app.remove_beam()
    2 => app.move_beam(rng.below(21) - 10, rng.below(21) - 10)
    3 => app.resize_beam(rng.below(11) - 3)
    4 => if app.selected_beam() is not none { enter(edit app, :capacity, 100 * rng.below(4)) }
    5 => enter(edit app, :band_count, 1 + rng.below(8))
    6 => enter(edit app, :separation, rng.below(60))
    else => app.toggle_pin()
  }
}

test "an edit changes a band only if it has to, or the plan would be worse" (seed: u64) {
  var rng = random.new(seed)
  start = random_plan(edit rng)
  var app = App(start.towns.value, format_beam_list(start))
  for _ in 0..4 {
    before = app.plan.layout
    make_random_edit(edit app, edit rng)
    expect_no_needless_change(before, app.plan.value)
  }
}

test "opening a list in which one band was typed over changes no other needlessly" (seed: u64) {
  var rng = random.new(seed)
  start = random_plan(edit rng)
  (at, band) = (rng.below(start.layout.beams.size), Band.of(rng.below(4) - 1))
  var listed = copy start.layout, rows = format_beam_list(start).lines().map(row => copy row)
  var cells = rows[at + 1].split(',').map(cell => copy cell)
  (listed.beams[at].band, cells[5]) = (band, band.map(typed => band_name(typed)) else "")
  rows[at + 1] = cells.join(",")
  expect_no_needless_change(listed, App(start.towns.value, rows.join("\n")).plan.value)
}
