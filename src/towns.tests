const header = "name,x_km,y_km,demand_mbps\n"

fn problem_with(text: Str) -> Text {
  _ = parse_towns(text) catch e { return "{e}" }
  "no problem"
}

test "towns are read by their columns' names" {
  expected = [Town { name: "Ash, Upper", place: Point { x: -3, y: 40 }, demand: 250 }]
  expect parse_towns("{header}\"Ash, Upper\", -3, 40, 250\n") == expected
  expect parse_towns("\u{feff}demand_mbps;county;y_km;x_km;name\r\n250;Kent;40;-3;Ash, Upper\r\n")
    == expected
}

test "a bad cell is reported with its line and column" {
  (row, column) = each(
    ("Ash,0,0,-1", "demand_mbps"),
    ("Ash,0,0,1000000001", "demand_mbps"),
    ("Ash,20001,0,5", "x_km"),
    ("Ash,0,1.5,5", "y_km"),
    (" ,0,0,5", "name"),
  )
  problem = problem_with("{header}Elm,0,0,1\n{row}\n")
  expect problem.contains("line 3") and problem.contains(column)
}

test "a missing column is reported" {
  expect problem_with("name,x_km,y_km\nAsh,0,0\n").contains("demand_mbps")
}
