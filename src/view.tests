// A Session runs the view with no terminal.
import ./beam_list { format_beam_list }
import ./plan { Plan }
import ./samples { beam, layout_of, town }
import ./towns { Town }

const shift_tab = "\x1b[Z"

const villages: List<Town> = [
  town(0, 0, 1300, "Ash"),
  town(60, 0, 40, "Birch"),
  town(500, 200, 25, "Cedar"),
  town(300, -100, 60, "Dale"),
]

// There's only one band, so beam 2 goes without.
fn sample_app() -> App {
  layout = layout_of([beam(0, 0, 40, 1000), beam(70, 0, 30), beam(300, -100, 50)], 1, 20)
  App(villages, format_beam_list(Plan(Frozen.of(villages), layout)))
}

// Types the keys, and returns the text on the screen.
fn press(edit app: App, keys: Str, size: (Int, Int) = (80, 24)) -> Text {
  var session = ui.Session.new(size)
  session.send_keys(keys, uses_alt: false)
  session.render((edit provider) => with ui.View = edit provider { show(edit app) }).text()
}

// The screen after these keys, with single spaces between its words.
fn screen_after(keys: Str) -> Text {
  var app = sample_app()
  press(edit app, keys).words().list().join(" ")
}

test "the screen shows the total, the beams and who is left short" {
  expect screen_after("").contains(
    each(
      "Served 1,060 of 1,425 Mbps (74%)",
      "Bands A Separation 20 km",
      "1 without a band",
      "1 A 1,000 1,000",
      "2 none 0 100",
      "Left short: 3 towns",
      "Ash 300 beams full",
      "Birch 40 no band",
      "Cedar 25 no beam",
    )
  )
}

test "Tab goes around the beams" {
  expect screen_after(each("", "\t\t\t"))
    .contains("Beam 1 at (0, 0), radius 40 km: band A, 1,000 Mbps to 1 town")
  expect screen_after("\t").contains("Beam 2 at (70, 0), radius 30 km: no band, too close to 1A")
  expect screen_after(shift_tab).contains("Beam 3 at")
}

test "a screen of any size can be drawn" (columns: u8, rows: u8) {
  var app = sample_app()
  _ = press(edit app, "", (Int(columns), Int(rows)))
}

test "zooming shortens the step, down to a kilometer" {
  expect screen_after(each("", "Z", "zZ")).contains("Map ×1, step 10 km")
  expect screen_after("z").contains("Map ×2, step 5 km")
  expect screen_after("z".repeat(80)).contains("Map ×8, step 1 km")
}
