import system { FakeDisk }
import ./driver { opened, press, press_in, single_spaced }
import ./layout { band_name }
import ./samples { beam, layout_of, stacked_list, town }
import ./towns { Mbps, Town }

with Fs, Disk, FileInfo = FakeDisk.new()

const shift_tab = "\x1b[Z"

const villages: List<Town> = [
  town(0, 0, 1300, "Ash"),
  town(60, 0, 40, "Birch"),
  town(500, 200, 25, "Cedar"),
  town(300, -100, 60, "Dale"),
]

// There's only one band, so beam 2 goes without.
fn sample_app() -> App {
  layout = layout_of([beam(0, 0, 40, 1000), beam(70, 0, 30), beam(300, -100, 50)], 1, 20)
  opened(villages, layout)
}

fn stacked_app() -> App { App([town(0, 0, 3600)], stacked_list) }

fn app_without_demand() -> App { App([town(0, 0, 0, "Ash"), town(500, 0, 0, "Birch")], "") }

fn line_under_map(screen: Str) -> Text { screen.lines()[22].trim() }

// The screen after these keys, with single spaces between its words.
fn screen_after(keys: Str) -> Text {
  Fs.files.clear()  // What an earlier call saved would be an outside change.
  var app = sample_app()
  single_spaced(press(edit app, keys))
}

test "the screen shows the total, the beams and who is left short" {
  expect screen_after("").contains(
    each(
      "Served 1,060 of 1,425 Mbps (74%)",
      "Bands A Separation 20 km",
      "1 without a band",
      "1 A 1,000 1,000",
      "2 none 0 100",
      "Left short: 3 towns",
      "Ash 300 beams full",
      "Birch 40 no band",
      "Cedar 25 no beam",
    )
  )
}

test "with no demand, every town is fully served, and a new beam goes over the first" {
  var app = app_without_demand()
  expect press(edit app, "").contains(
    each("Served 0 of 0 Mbps (100%)", "Left short: 0 towns", "Every town is fully served.")
  )
  expect line_under_map(press(edit app, "n")).starts_with("Beam 1 at (0, 0),")
}

test "Tab goes around the beams" {
  expect screen_after(each("", "\t\t\t"))
    .contains("Beam 1 at (0, 0), radius 40 km: band A, 1,000 Mbps to 1 town")
  expect screen_after("\t").contains("Beam 2 at (70, 0), radius 30 km: no band, too close to 1A")
  expect screen_after(shift_tab).contains("Beam 3 at")
}

test "only neighbors that hold a band are blamed for a beam that has none" {
  expect screen_after("\t\tn").contains("no band, too close to 1A n/w add")
}

test "a pinned neighbor is blamed without its star, which the table of beams still shows" {
  var app = stacked_app()
  screen = press(edit app, shift_tab)
  expect line_under_map(screen) == "Beam 4 at (0, 0), radius 10 km: no band, too close to 10A 9B 3C"
  expect single_spaced(screen).contains("10 A* 1,100 1,100")
}

test "a screen of any size can be drawn" (columns: u8, rows: u8) {
  var app = sample_app()
  _ = press(edit app, "", (Int(columns), Int(rows)))
}

test "zooming shortens the step, down to a kilometer" {
  expect screen_after(each("", "Z", "zZ")).contains("Map ×1, step 10 km")
  expect screen_after("z").contains("Map ×2, step 5 km")
  expect screen_after("z".repeat(80)).contains("Map ×8, step 1 km")
}

test "a new beam goes over the town that's furthest short" {
  expect screen_after("n").contains("Beam 4 at (0, 0), radius 30 km")
  expect screen_after("xxxw").contains("Beam 1 at (0, 0), radius 80 km: band A, 1,000 Mbps")
}

test "arrows and letters move the beam, and Shift moves it farther" {
  expect screen_after(each("\x1b[D\x1b[A", "hk", "hhkklj")).contains("Beam 1 at (-10, 10)")
  expect screen_after(each("\x1b[1;2C\x1b[1;2B", "LJ")).contains("Beam 1 at (50, -50)")
}

test "a beam gets a band once it's moved or shrunk clear of its neighbor" {
  expect screen_after(each("\tll", "\t--")).contains("band A, 40 Mbps to 1 town")
  expect screen_after(each("\tl", "\t-", "\tllh", "\t--+")).contains("no band, too close to 1A")
}

test "removing a beam frees its band, and the others keep their numbers" {
  expect screen_after("x").contains("Beam 2 at (70, 0), radius 30 km: band A")
  expect screen_after("\t\tx").contains("Beam 2 at")
  expect screen_after("xxxx+h\t").contains("no beams yet")
}

test "= widens a beam as + does, Ctrl-X does nothing, and Delete removes it" {
  var app = app_without_demand()
  widened = press(edit app, "n=")
  expect line_under_map(widened) == "Beam 1 at (0, 0), radius 40 km: band A, 0 Mbps to 0 towns"
  (ctrl_x, delete) = ("\x18", "\x1b[3~")
  expect press(edit app, ctrl_x) == widened
  expect line_under_map(press(edit app, delete)).starts_with("There are no beams yet.")
}

test "a beam can't vanish or leave the map" {
  expect screen_after("----").contains(each("radius 10 km", "A radius is 1 to 20,000 km"))
  expect screen_after("L".repeat(401)).contains(each("(20000, 0)", "the end of the map"))
}

test "a warning goes away at the next key" { expect screen_after("u\t") == screen_after("\t") }

test "undo brings back a beam that was removed, and selects it" {
  expect screen_after("\t\txu") == screen_after("\t\t")
}

test "there's nothing to undo at the start, or to redo after an edit" {
  expect screen_after("u").contains("nothing to undo")
  expect screen_after("hukr").contains("nothing to redo")
}

test "any edits can be undone and redone, with the same bands and loads" (choices: List<u8>) {
  edits = "nwhjklHJKL+-xp\tzZ".char_list()
  typed = choices.first_items(12).map(choice => "{edits[choice % edits.size]}")
  var app = sample_app()
  _ = press(edit app, typed.join(""))
  edited = app.plan
  _ = press(edit app, "u".repeat(typed.size))
  expect app.plan == sample_app().plan
  _ = press(edit app, "r".repeat(typed.size))
  expect app.plan == edited
}

test "the capacity, the bands and the separation can be set" {
  expect screen_after(each("c1250\r", "c 1,250\r"))
    .contains(each("1 A 1,250 1,250", "Ash 50 beams full"))
  expect screen_after("b2\r").contains(each("Bands AB ", "2 B 40 100"))
  expect screen_after("b26\r").contains("Bands A-Z Separation 20 km")
  expect screen_after("g500\r").contains(each("Separation 500 km", "2 without a band"))
}

test "the top line names up to eight bands, and gives a range for more" {
  var app = app_without_demand()
  expect press(edit app, "b8\r").lines()[0].contains(" Bands ABCDEFGH ")
  expect press(edit app, "b9\r").lines()[0].contains(" Bands A-I ")
}

test "a capacity or a separation may be 0" {
  expect screen_after("\t\tc0\r").contains(each("3 A 0 0", "Dale 60 beams full"))
  expect screen_after("g0\r").contains("Separation 0 km")
}

test "Escape or an empty entry changes nothing" {
  expect screen_after(each("c5\x1b", "b\r", "gxq\x1b")) == screen_after("")
}

test "a wrong entry is refused, and can be corrected" {
  expect screen_after("b{each("0", "27", "two", "1.5", "1,5")}\r")
    .contains("whole number from 1 to 26")
  expect screen_after("b30\r\x7f\r").contains("Bands ABC ")
}

test "there's no capacity to set without a beam" {
  expect screen_after("xxxc") == screen_after("xxx")
}

test "the screen says when there are unsaved changes" {
  run_as_written()
  expect screen_after(each("h", "hsu", "xxx")).contains("(unsaved)")
  expect not screen_after(each("", "\tz", "hs", "hu", "xxxs")).contains("(unsaved)")
}

test "the list of towns shows how each is divided" {
  expect screen_after("b3\rnc200\rt").contains(
    each(
      "Ash 1,300 1,200 100 beams full 1A:1,000 4C:200",
      "Cedar 25 0 25 no beam",
      "Birch 40 40 0 2B:40",
    )
  )
  expect screen_after(each("tt", "tx\x1b[B\x1b")) == screen_after("")
}

test "the list of towns names every beam that serves a town" {
  var app = App([town(0, 0, 4000)], "")
  expect press(edit app, "nnnnt").contains("1A:1,000 2B:1,000 3C:1,000 4D:1,000")
}

test "the shares under the list of towns are the chosen town's" {
  down = "\x1b[B"
  expect screen_after("t").contains("From beams 1A:1,000")
  expect screen_after("t{down.repeat(3)}").contains("From beams 3A:60")
  expect screen_after("c1300\rt{down.repeat(2)}").contains("From beams 1A:1,300")
}

test "the shares under the list of towns are in the order of the beam list, with no star" {
  var app = stacked_app()
  expect single_spaced(press(edit app, "t")).contains("│ From beams 10A:1,100 9B:1,200 3C:1,300 │")
}

test "the largest load and capacity are shown in full" {
  var app = App([town(0, 0, 987_654_321)], "")
  expect press(edit app, "nc1000000000\r", (200, 24)).contains("987,654,321 1,000,000,000")
}

test "the figures still fit once the beam with the longest number is removed" {
  var layout = layout_of(List.filled(2, beam(0, 0, 5, 1_000_000_000)), 2)
  layout.beams[0].number = 1000
  var app = opened(villages, layout)
  var session = ui.Session.new((80, 24))
  for keys in ["", "x"] {
    expect press_in(edit session, edit app, keys).contains(" 1,000,000,000")
  }
}

test "a beam's figures and a town's shares can be read in full on a small screen" (
  demand: Mbps,
  capacities: List<Mbps>,
  first_number: u32,
) {
  var layout = layout_of(capacities.first_items(26).map(mbps => beam(0, 0, 5, mbps)), 26)
  for edit one in layout.beams { one.number += first_number }
  var app = opened([town(0, 0, demand)], layout)
  plan = app.plan

  for at, one in plan.layout.beams {
    row = "{one.number} {band_name(at)} {plan.service.loads[at].with_commas()} "
      + one.capacity.with_commas()
    expect single_spaced(press(edit app, "")).contains(row)
    app.select_next(1)
  }

  list = press(edit app, "t")
  for share in plan.service.shares {
    expect list.contains(" {plan.layout.beams[share.beam].tag()}:{share.mbps.with_commas()} ")
  }
}

test "a beam can be put on any town from the list" {
  expect screen_after("t\x1b[B\x1b[Bw")
    .contains("Beam 4 at (500, 200), radius 80 km: band A, 25 Mbps")
}

test "the list of towns has the served ones too, and its keys act on the row that's chosen" {
  expect screen_after("c1300\rt").contains(each("Ash 1,300 1,300 0 1A:1,300", "Dale 60 60 0 3A:60"))
  expect screen_after(each("c1300\rtn", "c1300\rt\x1b[Bttn"))
    .contains("Beam 4 at (60, 0), radius 30 km")
}

test "? explains the keys and the marks" {
  expect screen_after("?").contains(each("set its capacity", "◐ partly served", "Esc close"))
  expect screen_after("?x\x1b") == screen_after("")
}

test "q closes the list of towns or the help without quitting, and so does a second ?" {
  var app = stacked_app(), session = ui.Session.new((80, 24))
  (opening, closing) = each(("t", "q"), ("?", "q"), ("?", "?"))
  before = press_in(edit session, edit app, "")
  expect press_in(edit session, edit app, opening) != before
  expect press_in(edit session, edit app, closing) == before and not session.has_quit()
}

test "keys that are waiting when the program is stopped are dropped" {
  var app = sample_app()
  _ = tasks.limit_waits(0s, () => press(edit app, "\tz"))
  expect app == sample_app()
}

test "no keys break the screen, on any map" (
  first: Town,
  others: List<Town>,
  choices: List<u8>,
  columns: u8,
) {
  every_key = "nwhjklHJKL+-xp\tzZcbg0139\r\x1btur?sqo".char_list()
  var app = App([first] + others, "")
  for choice in choices.first_items(20) {
    _ = press(edit app, "{every_key[choice % every_key.size]}", (Int(columns) / 3, 12))
    expect app.selected_beam() is not none or app.plan.layout.beams.is_empty()
  }
}

const promised: List<Town> = [
  town(0, 0, 1000, "Ash", 600),
  town(1, 0, 500, "Birch"),
  town(2, 0, 100, "Cedar", 100),
]

const far_dale: Town = town(500, 0, 40, "Dale, Upper", 10)

// The screen after these keys, for towns around one beam.
fn screen_with(towns: List<Town>, capacity: Mbps, keys: Str) -> Text {
  layout = layout_of([beam(0, 0, 10, capacity)], 4, 50)
  var app = opened(towns, layout)
  single_spaced(press(edit app, keys))
}

fn has_in_order(screen: Str, parts: [Str]) -> Bool {
  first = parts.first() else return true
  (_, some(rest)) = screen.cut_text(first) else return false
  has_in_order(rest, parts[1..])
}

test "the screen counts the towns below their minimum, and both lists mark them and put them first" {
  expect has_in_order(screen_with(promised, 350, ""), [
    "2 towns below minimum",
    "▼ Ash 700",
    "▼ Cedar 50",
    "│Birch 500",
  ])
  expect has_in_order(screen_with(promised, 350, "t"), [
    "Demand Minimum Served Short",
    "▼ Ash 1,000 600 300 700",
    "▼ Cedar 100 100 50 50",
    "│ Birch 500 0 0 500",
  ])
  expect has_in_order(screen_with(promised + [far_dale], 350, each("", "t")), [
    "▼ Ash ", "▼ Cedar ", "▼ Dale", "Birch 500",
  ])
}

test "nothing is marked or counted once every minimum is met" {
  expect not screen_with(promised, 700, each("", "t")).contains(each("▼", "below"))
  expect screen_with(promised, 699, "").contains("1 town below minimum")
}

test "the count of towns below their minimum fits a small screen, however large it is" {
  expect screen_with(List.filled(12_345, far_dale), 0, "").contains("12,345 towns below minimum")
}

test "the list of towns has a column of minimums only if a town has one" {
  expect screen_with(promised, 2000, "t").contains("Minimum")
  expect not screen_after("t").contains("Minimum")
}

test "a new beam goes over a town below its minimum, before one that's further short" {
  expect screen_with(promised + [far_dale], 700, each("n", "w")).contains("Beam 2 at (500, 0)")
}

test "? explains the mark for a town below its minimum" {
  expect screen_after("?").contains("▼ below minimum")
}
