import ./geometry { Point }
import ./samples { beam, layout_of, town }
import ./towns { Town }
import ./viewport { Region }

fn drawn(towns: [Town], beams: [Beam], zoom: Size = 0) -> Text {
  plan = Plan(Frozen.of(copy towns), layout_of(beams, 1))
  var frame = Frame.new((40, 9))
  draw_map(
    edit frame,
    plan,
    0,
    Viewport(Region.around(towns), zoom, beams.first()?.spot.center, 40, 9),
  )
  frame.text()
}

test "a town's mark says how much of its demand is met" {
  towns = [town(0, 0, 100, "Ash"), town(50, 30, 101, "Birch"), town(100, 60, 1, "Cedar")]
  map = drawn(towns, [beam(0, 0, 1), beam(50, 30, 1)])
  expect map.contains(each("●Ash", "◐Birch", "○Cedar", "[1A]", "2A"))
}

test "a town that gets only one megabit is partly served" {
  expect drawn([town(0, 0, 100, "Ash")], [beam(0, 0, 1, 1)]).contains("◐Ash")
}

test "north is up and east is right" {
  viewport = Viewport(Region.around([town(-50, -50, 1), town(50, 50, 1)]), 0, none, 40, 20)
  expect viewport.cell_at(Point { x: 50, y: 50 }) == (36, 1)
  expect viewport.cell_at(Point { x: -50, y: -50 }) == (3, 18)
}

test "a served town doesn't hide a short one in the same cell" {
  map = drawn([town(2, 0, 5), town(0, 0, 5), town(9000, 0, 0)], [beam(0, 0, 1)])
  expect map.count("◐") == 1 and map.count("●") == 1
}

test "the selected beam is in sight wherever it is" (far: Point, zoom: u8) {
  expect drawn([town(0, 0, 5)], [beam(far.x, far.y, 20)], Size(zoom % 8)).contains("[1A]")
}

test "the selected beam is labeled even where the towns leave no room" {
  crowd = List.filled_by(2500, at => town(at % 50, at / 50, 1))
  expect drawn(crowd, [beam(25, 25, 10)]).contains("[1A]")
}

test "a name never sits between two marks" {
  map = drawn([town(0, 0, 9), town(each(1..30), 0, 1, "Elm"), town(100, 0, 1, "Oak")], [])
  expect not map.contains("○Ash○")
}

test "names may have wide letters and accents" {
  name = each("東京", "Ma\u{301}laga")
  expect drawn([town(0, 0, 1, name)], []).contains("○{name}")
}

test "a name with a tab in it doesn't rub out another town" {
  map = drawn([town(0, 0, 9, "Ashford\tN"), town(200, 0, 1, "Elm"), town(500, 0, 1, "Oak")], [])
  expect map.count("○") == 3
}

table Letter | text: Str {
  plain      | "a"
  word       | "Ashford"
  space      | " "
  tab        | "\t"
  line_break | "\r\n"
  escape     | "\x1b"
  wide       | "東"
  accent     | "\u{301}"
  joiner     | "\u{200d}"
  direction  | "\u{202e}"
  emoji      | "👩"
  flag_half  | "🇪"
}

test "no name hides a town's mark" (letters: List<Letter>, x: u8) {
  name = letters.first_items(6).map(letter => letter.text).join("")
  towns = [town(x, 0, 9, name), town(0, 0, 1), town(128, 0, 1), town(255, 0, 1)]
  unnamed = towns.map(one => Town { ..one, name: "" })
  expect drawn(towns, []).count("○") == drawn(unnamed, []).count("○")
}

test "a town below its minimum has a mark of its own, whether or not it gets anything" {
  towns = [
    town(0, 0, 300, "Ash", 100),
    town(50, 30, 300, "Birch", 101),
    town(100, 60, 1, "Cedar", 1),
  ]
  expect drawn(towns, [beam(0, 0, 1), beam(50, 30, 1)]).contains(each("◐Ash", "▼Birch", "▼Cedar"))
}

test "no town in the same cell hides one that's below its minimum" {
  var towns: List<Town> = [town(0, 0, 5), town(2, 0, 5), town(9000, 0, 0)]
  towns.insert(each(0..3), town(3, 0, 5, minimum: 1))
  expect drawn(towns, [beam(0, 0, 1)]).count("▼") == 1
}
