// The examples that README.md shows. The main one's list was saved before there were minimums.
import system { FakeDisk }
import ./app { App }
import ./beam_list { format_beam_list }
import ./csv_report { format_report }
import ./driver { press, single_spaced }
import ./towns { parse_towns }

with Fs, Disk, FileInfo = FakeDisk.new()

const town_file: Str = embed "../examples/towns.csv"
const beam_file: Str = embed "../examples/beams.csv"
const towns_with_minimums: Str = embed "../examples/minimums/towns.csv"
const small_beam: Str = embed "../examples/minimums/beams.csv"

fn served(app: App, name: Str) -> Int {
  at = app.plan.towns.value.find_where(town => town.name == name) else panic("there's no {name}")
  app.plan.service.served[at]
}

test "the example opens with its own bands and loads, and shares its shortfalls" {
  app = App(parse_towns(town_file), beam_file)
  expect format_beam_list(app.plan.value) == beam_file and not app.has_unsaved_changes()
  expect app.plan.service.served.sum() == 7220
  (name, mbps) = each(("Valencia", 523), ("Murcia", 243), ("Alicante", 178), ("Albacete", 56))
  expect served(app, name) == mbps
}

test "with every capacity at 600, each covered town gets more than half of its demand" {
  var list = copy beam_file
  for band in "ABCD".chars { list = list.replace(",1000,{band},", ",600,{band},") }
  app = App(parse_towns(town_file), list)
  plan = app.plan
  expect plan.service.served.sum() == 4800
  expect (served(app, "Madrid"), served(app, "Sevilla"), served(app, "Soria")) == (1046, 257, 14)

  covered =
    plan.towns.value.filter(town => plan.layout.beams.any(beam => beam.spot.covers(town.place)))
  expect covered.size == 21 and covered.all(town => 2 * served(app, town.name) > town.demand)
}

test "a pin changes only its own cell of the list, and keeps beam 5 on C as beams are added" {
  var app = App(parse_towns(town_file), beam_file)
  expect app.plan.layout.beams.all(beam => not beam.is_pinned)
  app.select_next(4)
  is_pinned = each(true, false)
  if is_pinned {
    app.toggle_pin()
    expect app.has_unsaved_changes() and app.plan.service.served.sum() == 7220
    expect format_beam_list(app.plan.value) == beam_file.replace(",C,870,", ",C*,870,")
  }

  for _ in 0..2 { app.add_beam(:wide, app.neediest_town()) }
  fifth = app.plan.layout.beams[4]
  expect fifth.tag() + fifth.mark() == if is_pinned { "5C*" } else { "5D" }
}

fn report_rows(towns: Str, list: Str) -> List<Text> {
  format_report(App(parse_towns(towns), list).plan.value).lines()[1..].map(line => copy line)
}

test "README.md's first plan goes as it says, from opening to the report" {
  run_as_written()
  var app = App(parse_towns(town_file), beam_file)
  pinned = single_spaced(press(edit app, "p"))
  expect pinned.contains("[1A*]") and pinned.contains("Palma 290 no beam")
  added = press(edit app, "n")
  expect added.contains("Served 7,510 of")
    and added.contains("Beam 9 at (544, -95), radius 60 km: band B")
  expect press(edit app, "\x1b[D") != added and press(edit app, "u") == added

  _ = press(edit app, "s")
  expect report_rows(town_file, Fs.files["beams.csv"].utf8_lossy())[..4] == [
    "Madrid,1500,0,1500,0,0,,1A:1000 4B:500",
    "Barcelona,950,0,950,0,0,,2A:950",
    "Lisboa,820,0,820,0,0,,3A:820",
    "Valencia,560,0,523,37,0,beams full,6C:523",
  ]
}

test "the example with minimums has the report that README.md shows" {
  expect report_rows(towns_with_minimums, small_beam) == [
    "Ash,1000,600,300,700,300,beams full,1A:300",
    "Birch,500,0,0,500,0,beams full,",
    "Cedar,100,100,50,50,50,beams full,1A:50",
  ]
}
