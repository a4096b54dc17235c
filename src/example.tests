// The example that README.md shows, whose list was saved before there were minimums.
import ./app { App }
import ./beam_list { format_beam_list }
import ./towns { parse_towns }

const town_file: Str = embed "../examples/towns.csv"
const beam_file: Str = embed "../examples/beams.csv"

fn served(app: App, name: Str) -> Int {
  at = app.plan.towns.value.find_where(town => town.name == name) else panic("there's no {name}")
  app.plan.service.served[at]
}

test "the example opens with its own bands and loads, and shares its shortfalls" {
  app = App(parse_towns(town_file), beam_file)
  expect format_beam_list(app.plan.value) == beam_file and not app.has_unsaved_changes()
  expect app.plan.service.served.sum() == 7220
  (name, mbps) = each(("Valencia", 523), ("Murcia", 243), ("Alicante", 178), ("Albacete", 56))
  expect served(app, name) == mbps
}

test "with every capacity at 600, each covered town gets more than half of its demand" {
  var list = copy beam_file
  for band in "ABCD".chars { list = list.replace(",1000,{band},", ",600,{band},") }
  app = App(parse_towns(town_file), list)
  plan = app.plan
  expect plan.service.served.sum() == 4800
  expect (served(app, "Madrid"), served(app, "Sevilla"), served(app, "Soria")) == (1046, 257, 14)

  covered =
    plan.towns.value.filter(town => plan.layout.beams.any(beam => beam.spot.covers(town.place)))
  expect covered.size == 21 and covered.all(town => 2 * served(app, town.name) > town.demand)
}

test "a pin changes only its own cell of the list, and keeps beam 5 on C as beams are added" {
  var app = App(parse_towns(town_file), beam_file)
  expect app.plan.layout.beams.all(beam => not beam.is_pinned)
  app.select_next(4)
  is_pinned = each(true, false)
  if is_pinned {
    app.toggle_pin()
    expect app.has_unsaved_changes() and app.plan.service.served.sum() == 7220
    expect format_beam_list(app.plan.value) == beam_file.replace(",C,870,", ",C*,870,")
  }

  for _ in 0..2 { app.add_beam(:wide, app.neediest_town()) }
  fifth = app.plan.layout.beams[4]
  expect fifth.tag() + fifth.mark() == if is_pinned { "5C*" } else { "5D" }
}
