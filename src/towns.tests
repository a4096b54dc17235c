import ./samples { town_header, town_header_with_minimum }

fn problem_with(text: Str) -> Text {
  _ = parse_towns(text) catch e { return "{e}" }
  "no problem"
}

test "towns are read by their columns' names" {
  expected = [Town { name: "Ash, Upper", place: Point { x: -3, y: 40 }, demand: 250 }]
  expect parse_towns("{town_header}\"Ash, Upper\", -3, 40, 250\n") == expected
  expect parse_towns("\u{feff}demand_mbps;county;y_km;x_km;name\r\n250;Kent;40;-3;Ash, Upper\r\n")
    == expected
}

test "a bad cell is reported with its line and column" {
  (row, column) = each(
    ("Ash,0,0,-1", "demand_mbps"),
    ("Ash,0,0,1000000001", "demand_mbps"),
    ("Ash,20001,0,5", "x_km"),
    ("Ash,0,1.5,5", "y_km"),
    (" ,0,0,5", "name"),
  )
  problem = problem_with("{town_header}Elm,0,0,1\n{row}\n")
  expect problem.contains("line 3") and problem.contains(column)
}

test "a missing column is reported" {
  expect problem_with("name,x_km,y_km\nAsh,0,0\n").contains("demand_mbps")
}

test "a minimum runs from 0 to the demand, and a blank one is 0" {
  (cell, minimum) = each(("0", 0), (" 60 ", 60), ("100", 100), ("", 0), ("  ", 0), ("\"\"", 0))
  expect parse_towns("{town_header_with_minimum}Ash,0,0,100,{cell}\n")[0].minimum == minimum
}

test "a town has no minimum if the column is missing" {
  expect parse_towns("{town_header}Ash,0,0,100\n")[0].minimum == 0
}

test "any other minimum is reported with its line and column" {
  cell = each("101", "-1", "1.5", "none", "1000000001", "99999999999999999999")
  problem = problem_with("{town_header_with_minimum}Ash,0,0,100,{cell}\nElm,0,0,1,1\n")
  expect problem.contains("line 2") and problem.contains("minimum_mbps")
}

// What may stand around the word in a heading.
table Affix  | text: Str {
  nothing    | ""
  space      | " "
  tab        | "\t"
  hard_space | "\u{a0}"
  line_break | "\n"
  unit       | "_mbps"
  loud_unit  | "_Mbps"
  words      | " per town (Mbps)"
}

test "a column with minimum in its heading is read or refused, and never ignored" (
  before: Affix,
  capitals: List<Bool>,
  after: List<Affix>,
  column: u8,
  has_byte_order_mark: Bool,
) {
  var heading = copy before.text
  for at, letter in "minimum".bytes {
    heading.push(if capitals.get(at) == some(true) { letter.upper_ascii() } else { letter })
  }

  for affix in after.first_items(2) { heading.add(affix.text) }
  var headings: List<Text> = ["name", "x_km", "y_km", "demand_mbps"]
  var cells: List<Text> = ["Ash", "0", "0", "100"]
  headings.insert(column % 5, "\"{heading}\"")
  cells.insert(column % 5, "60")
  mark = if has_byte_order_mark { "\u{feff}" } else { "" }
  text = "{mark}{headings.join(",")}\n{cells.join(",")}\n"
  if heading.trim_chars(ascii_set(" \t")) == "minimum_mbps" {
    expect parse_towns(text)[0].minimum == 60
  } else {
    expect problem_with(text).contains("minimum_mbps")
  }
}
