// Pins, as the planner meets them on the screen.
import system { FakeDisk }
import ./app { App }
import ./beam_list { format_beam_list }
import ./driver { press, single_spaced }
import ./samples { list_header, town }
import ./towns { Town }

with Fs, Disk, FileInfo = FakeDisk.new()

// Opens a list that has a beam over each town, with these bands.
fn with_beam_over_each(towns: List<Town>, band_count: Int, bands: [Str]) -> App {
  rows = List.filled_by(
    towns.size,
    at => "{at + 1},{towns[at].place.x},0,10,1000,{bands[at]},,{band_count},50\n",
  )
  App(towns, list_header + rows.join(""))
}

fn tags(app: App) -> Text {
  app.plan.layout.beams.map(beam => beam.tag() + beam.mark()).join(" ")
}

test "a pinned beam keeps its band from one that would carry more, until it's unpinned" {
  var app = with_beam_over_each([town(0, 0, 900), town(40, 0, 200, "Birch")], 1, ["", ""])
  expect not press(edit app, "").contains(each("*", "pinned")) and tags(app) == "1A 2!"
  screen = single_spaced(press(edit app, "p"))
  expect screen.contains("[1A*]") and screen.contains("1 A* 900 1,000")
  expect screen.contains("radius 10 km: band A, pinned, 900 Mbps to 1 town")

  expect press(edit app, "c100\r").contains("Served 100 of") and tags(app) == "1A* 2!"
  expect press(edit app, "p").contains("Served 200 of") and tags(app) == "1! 2A"
  expect press(edit app, "u").contains("Served 100 of") and tags(app) == "1A* 2!"
  expect press(edit app, "r").contains("Served 200 of") and tags(app) == "1! 2A"
}

test "a pin that's typed by hand leaves a town below its minimum, and opens again as it was saved" {
  towns: List<Town> = [town(0, 0, 900, minimum: 600), town(40, 0, 200, "Birch")]
  var app = with_beam_over_each(towns, 1, ["A", "a*"])
  screen = press(edit app, "")
  expect screen.contains("▼ Ash") and screen.contains("2A*") and tags(app) == "1! 2A*"
  reopened = App(towns, format_beam_list(app.plan.value))
  expect reopened.plan == app.plan and not reopened.has_unsaved_changes()
}

// The beams are just far enough apart to share a band.
fn close_pair(bands: [Str]) -> App {
  with_beam_over_each([town(0, 0, 500), town(70, 0, 500)], 2, bands)
}

test "an unpinned beam gives way when a pinned one comes too close" {
  var app = close_pair(["A", "A"])
  (keys, after) =
    each(("pl", "1A* 2B"), ("p+", "1A* 2B"), ("l", "1B 2A"), ("+", "1B 2A"), ("\tpg51\r", "1B 2A*"))
  _ = press(edit app, keys)
  expect tags(app) == after
}

test "a beam with no band can't be pinned, and unpinning another may free one for it" {
  var app =
    with_beam_over_each([town(0, 0, 500), town(60, 0, 100), town(120, 0, 400)], 2, ["A*", "", "B*"])
  expect press(edit app, "").contains("Served 900 of") and tags(app) == "1A* 2! 3B*"
  expect press(edit app, "\tp").contains("no band to pin") and tags(app) == "1A* 2! 3B*"
  expect press(edit app, "u").contains("nothing to undo")
  expect press(edit app, "\tp").contains("Served 1,000 of") and tags(app) == "1A* 2B 3A"
}

test "p does nothing without beams, new beams are unpinned, and undo brings back a removed pin" {
  var app = App([town(0, 0, 100), town(500, 0, 100)], "")
  empty = press(edit app, "")
  expect press(edit app, "p") == empty and not app.has_unsaved_changes()
  _ = press(edit app, "npn")
  expect tags(app) == "1A* 2A"
  _ = press(edit app, "\tx")
  expect tags(app) == "2A"
  _ = press(edit app, "u")
  expect tags(app) == "1A* 2A"
}

test "an edit that brings two pins on one band too close is refused, until one is unpinned" {
  var app = close_pair(["A*", "A*"])
  before = app.plan
  keys = each("l", "L", "+", "g51\r")
  expect press(edit app, keys)
    .contains("Not changed: beams 1 and 2 are both pinned to A, and would be too close.")
  _ = press(edit app, "\x1b")
  expect press(edit app, "u").contains("nothing to undo") and app.plan == before

  _ = press(edit app, "\tp\t{keys}")
  expect tags(app) == "1A* 2B"
}

test "pins may come close on different bands, and may move apart on the same one" {
  (second, keys, x) = each(("B*", "L", 5), ("A*", "h", -1))
  var app = close_pair(["A*", second])
  _ = press(edit app, keys)
  expect app.plan.layout.beams[0].spot.center.x == x and tags(app) == "1A* 2{second}"
}

test "a band that's pinned can't be taken away, and the entry can be corrected" {
  var app = with_beam_over_each([town(0, 0, 500)], 4, ["C*"])
  before = app.plan
  expect press(edit app, "b2\r")
    .contains("Not changed: beam 1 is pinned to C, so there have to be 3 bands or more.")
  expect app.plan == before and app.dialog == :setting(:band_count)

  app.typed = "3"
  expect press(edit app, "\r").contains("Bands ABC ") and tags(app) == "1C*"
  expect app.dialog is none and app.warning is none
}

test "the help gives the key and the mark, and all of it fits" {
  var app = close_pair(["", ""])
  expect single_spaced(press(edit app, "?")).contains(
    each("╭ Keys", "n w add", "p pin it to its band", "3B* pinned", "[3B] selected", "Esc close")
  )
}

test "pinning changes no band, though others would be better, and unpinning looks for those" {
  towns: List<Town> = [town(0, 0, 900), town(40, 0, 200, minimum: 200), town(500, 0, 100)]
  var app = with_beam_over_each(towns, 1, ["A", "none", "A"])
  expect press(edit app, "\t\tp").contains("Served 1,000 of") and tags(app) == "1A 2! 3A*"
  expect press(edit app, "p").contains("Served 300 of") and tags(app) == "1! 2A 3A"
  expect press(edit app, "u").contains("Served 1,000 of") and tags(app) == "1A 2! 3A*"
  expect press(edit app, "u").contains("Served 1,000 of") and tags(app) == "1A 2! 3A"
  expect press(edit app, "r").contains("Served 1,000 of") and tags(app) == "1A 2! 3A*"
  expect press(edit app, "r").contains("Served 300 of") and tags(app) == "1! 2A 3A"
}
