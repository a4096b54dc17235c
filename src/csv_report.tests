import ./samples { beam, layout_of, town }
import ./towns { Town }
import ./layout

fn rows_for(towns: List<Town>, layout: layout.Layout) -> List<Text> {
  format_report(Plan(Frozen.of(towns), layout)).lines()[1..].map(line => copy line)
}

test "a town's beams are those that carry something for it" {
  towns: List<Town> = [town(0, 0, 600), town(50, 0, 600, "Birch"), town(100, 0, 600, "Cedar")]
  (capacity, birch) = each(
    (500, "Birch,600,0,400,200,0,beams full,1A:300 2B:100"),
    (200, "Birch,600,0,350,250,0,beams full,1A:350"),
  )
  layout = layout_of([beam(25, 0, 30, 700, 0), beam(75, 0, 30, capacity, 1)], 4, 50)
  expect rows_for(towns, layout)[1] == birch
}

test "beams are in the order of their numbers, and figures have no commas" {
  var layout = layout_of(List.filled(3, beam(0, 0, 5, 1300)), 3)
  (layout.beams[0].number, layout.beams[1].number) = (10, 9)
  expect rows_for([town(0, 0, 3900, minimum: 2000)], layout)
    == ["Ash,3900,2000,3900,0,0,,3C:1300 9B:1300 10A:1300"]
}

test "a town whose beam has no band says so, and one that wants nothing has no reason" {
  layout = layout_of([beam(0, 0, 5), beam(10, 0, 5)], 1)
  expect rows_for([town(0, 0, 0), town(10, 0, 8, "Birch", 3)], layout)
    == ["Ash,0,0,0,0,0,,", "Birch,8,3,0,8,3,no band,"]
}

test "any name is read back as it was" (name: Text) {
  for one in [name, "\"{name}\",\r\n="] {
    report = format_report(Plan(Frozen.of([town(0, 0, 5, one)]), layout.Layout {}))
    expect csv.rows(report, ',')[1..] == [[copy one, "5", "0", "0", "5", "0", "no beam", ""]]
  }
}
