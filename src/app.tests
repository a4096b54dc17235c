import random
import tasks
import ./beam_list { format_beam_list }
import ./driver { opened }
import ./layout { Band, BandCount }
import ./samples {
  SmallBeam, SmallTown, beam, beams_from, layout_of, pinned, saved_list, town, towns_from,
  with_pins,
}

fn App.bands(self) -> List<Band?> { @plan.layout.beams.map(each => each.band) }

// A step is 10 km on this map.
const two_towns: List<Town> = [town(0, 0, 5), town(500, 0, 70)]

// Beams 1 and 2 are rivals for the only band. Beam 1 has it, though beam 2 would carry more. Beams
// 3 and 4 are far from them.
fn poor_layout() -> Layout {
  layout_of([beam(0, 0, 300), beam(500, 0, 300), beam(0, 900, 10), beam(500, 900, 10)], 1)
}

test "a saved list opens with its own bands, even if others would meet more demand" {
  app = opened(two_towns, poor_layout())
  expect app.bands() == [some(0), none, some(0), some(0)]
  expect app.plan.service.loads == [5, 0, 0, 0] and not app.has_unsaved_changes()
}

test "better bands are looked for all over the map if any band is blank or breaks a rule" {
  list = saved_list(two_towns, poor_layout())
  app = App(two_towns, list.replace("500,900,10,100,A,", "500,900,10,100,{each("", "none", "B")},"))
  expect app.plan.service.loads == [0, 70, 0, 0] and app.has_unsaved_changes()
}

table BlankRow | text: Str {
  commas       | ",,,,,,,,\n"
  from_windows | ",,,,,,,,\r\n"
  spaces       | " , , , , , , , , \n"
  quoted       | "\"\",,,,,,,,\"\"\n"
}

// Puts each blank row somewhere after the header.
fn with_blank_rows(list: Str, blanks: [(u8, BlankRow)]) -> Text {
  var lines = list.lines().map(line => "{line}\n")
  for (place, blank) in blanks { lines.insert(1 + place % lines.size, blank.text) }
  lines.join("")
}

fn expect_to_open_alike(towns: List<Town>, list: Str, other_list: Str) {
  (app, other) = (App(towns, list), App(towns, other_list))
  expect app.plan == other.plan and app.has_unsaved_changes() == other.has_unsaved_changes()
}

test "any list opens as it would without its blank rows" (
  drawn_towns: List<SmallTown>,
  drawn_beams: List<SmallBeam>,
  band_count: BandCount,
  is_edited: Bool,
  blanks: List<(u8, BlankRow)>,
) {
  towns = [town(0, 0, 5)] + towns_from(drawn_towns)
  saved = saved_list(towns, layout_of(beams_from(drawn_beams), band_count))
  list = if is_edited { saved.replace(",A,", ",,") } else { saved }
  expect_to_open_alike(towns, with_blank_rows(list, blanks), list)
}

test "a blank row doesn't make a saved list give up its bands, wherever it stands" {
  list = saved_list(two_towns, poor_layout())
  spaced = with_blank_rows(list, [(u8(each(0..5)), each(BlankRow.all))])
  expect_to_open_alike(two_towns, spaced, list)
}

test "the last row needs no line ending, whether or not it's the blank one" {
  list = saved_list(two_towns, poor_layout())
  expect_to_open_alike(two_towns, list + ",,,,,,,,", list)
  expect_to_open_alike(two_towns, with_blank_rows(list, [(0, :commas)]).trim_end(), list.trim_end())
}

// Ways that a spreadsheet or a planner may write a list again, without changing its beams.
type Rewrite = crlf | no_last_newline | byte_order_mark | semicolons | spaces | lower_case | quotes

fn rewritten(list: Str, rewrite: Rewrite) -> Text {
  match rewrite {
    :crlf => list.replace("\n", "\r\n")
    :no_last_newline => list.trim_end()
    :byte_order_mark => "\u{feff}{list}"
    :semicolons => list.replace(",", ";")
    :spaces => list.replace(",", " , ")
    :lower_case => list.lower_ascii()
    :quotes => list.replace(",none,", ",\"none\",")
  }
}

test "any list whose bands keep the rules opens with them, in any form and over any towns" (
  earlier_towns: List<SmallTown>,
  drawn_towns: List<SmallTown>,
  drawn_beams: List<SmallBeam>,
  pins: List<Bool>,
  rewrite: Rewrite?,
) {
  earlier = Frozen.of(towns_from(earlier_towns))
  layout = with_pins(Plan(earlier, layout_of(beams_from(drawn_beams), 2)).layout, pins)
  saved = format_beam_list(Plan(earlier, layout))
  list = if rewrite is some(how) { rewritten(saved, how) } else { saved }
  app = App([town(0, 0, 5)] + towns_from(drawn_towns), list)
  expect app.plan.layout == layout
  expect app.has_unsaved_changes() == (format_beam_list(app.plan.value) != list)
}

type Edit = add | remove | move | resize | set_capacity | set_separation | unpin

fn App.make(edit self, change: Edit) {
  @typed = "7"
  match change {
    :add => @add_beam(:narrow, 0)
    :remove => @remove_beam()
    :move => @move_beam(1, 0)
    :resize => @resize_beam(1)
    :set_capacity => @enter_setting(:capacity)
    :set_separation => @enter_setting(:separation)
    :unpin => @toggle_pin()
  }
}

test "every edit but pinning looks for better bands, and undo brings back the old ones" {
  change = each(Edit.all)
  var layout = poor_layout()
  if change == :unpin { layout.beams[2] = pinned(layout.beams[2], 0) }
  var app = opened(two_towns, layout)
  app.select_next(2)
  app.make(change)
  expect app.plan.service.served[1] == 70
  app.undo()
  expect app.plan == opened(two_towns, layout).plan
}

// Opens pairs of beams that are far apart. Each pair are rivals for the only band, which the
// one that carries more has. If they're joined, an idle beam over them all is every beam's
// neighbor.
fn opened_pairs(count: Size, seed: u64, are_joined: Bool) -> App {
  var rng = random.new(seed), towns = List<Town>(), beams = List<Beam>()
  for pair in 0..count {
    (x, y, demand) = (pair % 20 * 300, pair / 20 * 300, 500 + rng.below(500))
    towns += [town(x, y, demand), town(x + 50, y, demand - 1 - rng.below(400))]
    beams += [beam(x, y, 30, 1000), beam(x + 50, y, 30, 1000)]
  }

  if are_joined { beams.push(beam(0, 0, 9000, 0)) }
  opened(towns, layout_of(beams, 1))
}

test "an edit in one corner of a large map doesn't cut off towns in the others" {
  var app = opened_pairs(200, each(1, 2, 3), each(false, true))
  before = app.plan.service.served
  app.typed = "0"
  app.enter_setting(:capacity)
  expect app.plan.service.served[2..] == before[2..]
}

test "a beam that can carry nothing gives up its band, even on a large map" {
  var app = opened_pairs(500, 1, false)
  app.typed = "0"
  app.enter_setting(:capacity)
  expect app.bands()[..2] == [none, some(0)]
}

test "a setting that's entered unchanged isn't an edit" {
  var app = opened(two_towns, poor_layout())
  app.typed = "1"
  app.enter_setting(:band_count)
  expect app.plan.service.loads == [5, 0, 0, 0] and app.past.is_empty()
}

test "the beam that's moved or resized into a clash gives way" {
  (band_count, second_choice) = each((2, some(Band(1))), (1, none))
  var app = opened(two_towns, layout_of([beam(200, 0, 20), beam(250, 0, 20)], band_count))
  expect app.bands() == [some(0), some(0)]

  moved = each(0, 1)
  app.select_next(moved)
  if each(true, false) { app.move_beam(1 - 2 * moved, 0) } else { app.resize_beam(1) }
  expect app.bands()[moved] == second_choice and app.bands()[1 - moved] == some(0)
}

test "a beam that's moved with no clash keeps its band, though a lower one is free" {
  var app = opened(two_towns, layout_of([beam(200, 0, 20, band: 2)], 3))
  app.move_beam(1, 0)
  expect app.bands() == [some(2)]
}

test "an edit, an undo or a redo that a signal cuts short changes nothing" {
  var app = App([town(0, 0, 700), town(500, 0, 40)], "")
  app.add_beam(:narrow, 0)
  app.add_beam(:wide, 1)
  app.undo()
  before = app

  step = each(0..3)
  tasks.limit_waits(0s, () => match step {
    0 => app.add_beam(:wide, 1)
    1 => app.undo()
    else => app.redo()
  })

  expect app == before
}

test "a saved list keeps its bands when a minimum is added, until the next edit" {
  rivals = layout_of([beam(0, 0, 10, 1000), beam(40, 0, 10, 1000)], 1, 50)
  plain: List<Town> = [town(0, 0, 900), town(40, 0, 200)]
  promised: List<Town> = [town(0, 0, 900), town(40, 0, 200, minimum: 100)]
  list = saved_list(plain, rivals)
  blank_list = list.replace("A,900,", ",,").replace("none,0,", ",,")
  expect App(promised, blank_list).plan.service.loads == [0, 200]
  expect format_beam_list(App(plain, blank_list).plan.value) == list

  var app = App(promised, list)
  expect app.bands() == [some(0), none] and not app.has_unsaved_changes()
  expect app.plan.cause_of_shortfall(1) == :no_band
  app.typed = "950"
  app.enter_setting(:capacity)
  expect app.bands() == [none, some(0)] and app.plan.service.served == [0, 200]
  app.undo()
  expect app.plan == App(promised, list).plan
}

test "any saved list opens with its own bands and loads, whatever minimums were added" (
  drawn_towns: List<SmallTown>,
  drawn_beams: List<SmallBeam>,
) {
  promised = [town(0, 0, 5, minimum: 2)] + towns_from(drawn_towns)
  plain = promised.map(one => Town { ..one, minimum: 0 })
  list = saved_list(plain, layout_of(beams_from(drawn_beams), 2))
  app = App(promised, list)
  expect format_beam_list(app.plan.value) == list and not app.has_unsaved_changes()
}
