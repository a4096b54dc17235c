import ./samples {
  SmallBeam, SmallTown, beam, beams_from, layout_of, list_header, pinned, town, town_header,
  towns_from, with_pins,
}

test "the list has each beam's band and load" {
  layout = layout_of([beam(-5, 7, 10, band: 1), beam(9, 0, 3, 40), beam(0, 0, 1)], 2, 25)
  plan = Plan(Frozen.of([town(-5, 7, 64), town(9, 0, 70)]), layout)
  expect format_beam_list(plan)
    == "{list_header}1,-5,7,10,100,B,64,2,25\n2,9,0,3,40,A,40,2,25\n3,0,0,1,100,none,0,2,25\n"
}

test "a list reads back as the plan that was saved" (
  drawn_towns: List<SmallTown>,
  drawn_beams: List<SmallBeam>,
  any_beam: Beam?,
  band_count: BandCount,
  separation: Separation,
  pins: List<Bool>,
) {
  towns = Frozen.of(towns_from(drawn_towns))
  var beams = beams_from(drawn_beams)
  if any_beam is some(last) { beams.push(Beam { ..last, is_pinned: false }) }
  unpinned = Plan(towns, layout_of(beams, band_count, separation))
  saved = Plan(towns, with_pins(unpinned.layout, pins))
  expect Plan(towns, parse_beam_list(format_beam_list(saved)).layout) == saved
}

test "a list that's written by hand may leave bands and loads blank" {
  expect parse_beam_list("{list_header}1, 0, 0, 5, 100, , , 3, 9\n2,0,0,5,100,z,,3,9\n").layout
    == layout_of([beam(0, 0, 5), beam(0, 0, 5, band: 25)], 3, 9)
}

test "a band is blank only if its cell is empty or has just spaces" {
  (band, is_blank) = each(("", true), ("  ", true), ("\"\"", true), ("none", false), ("b", false))
  rows = ["1,0,0,5,100,{band},,3,9\n", "2,0,0,5,100,A,,3,9\n", ",,,,,,,,\n"]
  list = list_header + each(rows.join(""), rows.reversed().join(""))
  expect parse_beam_list(list).has_blank_band == is_blank
}

test "a list may be empty" {
  expect parse_beam_list(each("", "\n", list_header)).layout == Layout {}
}

test "settings have a row of their own only if there's no beam to carry them" {
  expect format_beam_list(Plan(Frozen.of([]), layout_of([], 3, 9))) == "{list_header},,,,,,,3,9\n"
  expect format_beam_list(Plan(Frozen.of([]), Layout {})) == list_header
}

test "beams may be written under a row of settings, and have to agree with it" {
  first = "{list_header},,,,,,,3,9\n"
  expect parse_beam_list("{first}1,0,0,5,100,,,3,9").layout == layout_of([beam(0, 0, 5)], 3, 9)
  expect parse_beam_list("{first}1,0,0,5,100,,,4,9") fails Problem.settings_differ(1)
}

test "a beam that's partly filled in isn't taken for a row of settings" {
  expect parse_beam_list(
    list_header + each("1,,,,,,,3,9", ",0,0,5,100,A,0,3,9", ",,,,,A,,3,9", "1,,,,,,,3,")
  ) fails csv.RecordError { line: 2, .. }
}

test "blank rows are skipped, even before the row of settings" {
  list = "{list_header},,,,,,,,\n,,,,,,,2,400\n,,,,,,,,\n".replace(",", each(",", ";", "\t"))
  expect parse_beam_list(list).layout == layout_of([], 2, 400)
  expect parse_beam_list("{list_header},,,,,,,,\n").layout == Layout {}
}

test "a row with any one cell filled, or the wrong number of cells, isn't blank" {
  first = list_header + each(",,,,,,,,\n,,,,,,,,\n", ",,,,,,,,\n1,0,0,5,100,A,0,3,9\n")
  filled = each(0..9)
  row = ",".repeat(filled) + "1" + ",".repeat(8 - filled)
  expect parse_beam_list(first + row) fails csv.RecordError { line: 4, .. }
  short_or_long = ",".repeat(each(3, 9))
  expect parse_beam_list(first + short_or_long) fails csv.ParseError { line: 4, .. }
}

test "a list that's wrong is refused" {
  first = "{list_header}1,0,0,5,100,A,0,3,9\n"
  expect parse_beam_list("{first}1,0,0,5,100,B,0,3,9") fails Problem.repeated_beam(1)
  expect parse_beam_list(
    "{first}2,0,0,5,100,{each("AB", "1", "[", "é")},0,3,9"
  ) fails Problem.bad_band(2)
  expect parse_beam_list(
    "{first}2,0,0,5,100,B,0,{each("4,9", "3,8")}"
  ) fails Problem.settings_differ(2)
  expect parse_beam_list("{first}2,0,0,0,100,B,0,3,9") fails csv.RecordError {
    column: "radius_km",
    line: 3,
    ..,
  }
}

test "any other table is refused, even if it has no rows" {
  expect parse_beam_list(each("shopping list", town_header)) fails Problem.wrong_columns
  expect parse_beam_list("note,{list_header}") fails Problem.wrong_columns
}

test "a pinned beam's band has a star, after a letter in either case" {
  layout = layout_of([pinned(beam(0, 0, 5), 2), beam(9, 0, 5, band: 0)], 3, 9)
  list = "{list_header}1,0,0,5,100,C*,0,3,9\n2,9,0,5,100,A,0,3,9\n"
  expect format_beam_list(Plan(Frozen.of([]), layout)) == list
  expect parse_beam_list(list.replace("C*", each("C*", "c*", " C* ", "\"C*\""))).layout == layout
}

test "a star anywhere else is a bad band" {
  band = each("*", "**", "none*", "*A", "A**", "*A*", "A *", "AB*", "A*B", "1*", "é*")
  expect parse_beam_list("{list_header}1,0,0,5,100,{band},0,3,9") fails Problem.bad_band(1)
}

test "a list is refused if its pins can't all be kept" {
  first = "{list_header}7,0,0,5,100,B*,,3,9\n"
  expect parse_beam_list("{first}2,18,0,5,100,b*,,3,9") fails Problem.pin_conflict(
    :too_close(7, 2, 1)
  )
  expect parse_beam_list("{first}2,500,0,5,100,D*,,3,9") fails Problem.pin_conflict(
    :missing_band(2, 3)
  )
  (x, band) = each((19, "B*"), (18, "C*"), (18, "B"), (18, "D"))
  expect parse_beam_list("{first}2,{x},0,5,100,{band},,3,9").layout.beams.size == 2
}
