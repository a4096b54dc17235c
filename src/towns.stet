// The customers, and the CSV file that lists them.
import csv
import ./geometry { Coordinate, Point }

pub const max_mbps = 1_000_000_000

// A town's demand or a beam's capacity, in megabits a second. The flow solver counts in 32 bits.
pub type Mbps = Int where 0 <= it <= max_mbps

// `minimum` is the part of its demand that the town has been promised.
pub data Town { name: Text, place: Point, demand: Mbps, minimum: Mbps = 0 } where minimum <= demand

pub fn Town.below_minimum(self, served: Size) -> Mbps { max(@minimum - served, 0) }

type Name = Text where not it.is_blank(), "can't be blank"

data Row { name: Name, x_km: Coordinate, y_km: Coordinate, demand_mbps: Mbps, minimum_mbps: Mbps? }
  where (minimum_mbps else 0) <= demand_mbps, "minimum_mbps can't be more than demand_mbps"

Row is csv.Csv

const minimum_column = "minimum_mbps"

// What `trim_cells` takes from around a heading.
const padding = ascii_set(" \t")

pub type MisspelledMinimum { heading: Text }

pub MisspelledMinimum is Shown {
  fn text(self) -> LogLine { "the heading {@heading} should be {minimum_column}" }
}

// The column of minimums may be missing, so a slip in its heading would drop every one.
fn check_minimum_heading(headings: [Text]) {
  if headings.any(heading => heading.trim_chars(padding) == minimum_column) { return }
  heading = headings.first_where(heading => heading.lower_ascii().contains("minimum")) else return
  fail MisspelledMinimum { heading: heading.trim_chars(padding) }
}

// Columns may come in any order, and those that aren't needed are ignored.
pub fn parse_towns(text: Str) -> List<Town> {
  separator = csv.guess_separator(text)
  check_minimum_heading(csv.named_reader(text, separator).names)
  options = csv.RecordOptions { trim_cells: true, allow_missing: [minimum_column] }
  rows = csv.decode<Row>(text, separator, options)
  rows.map(row => Town {
    name: row.name,
    place: Point { x: row.x_km, y: row.y_km },
    demand: row.demand_mbps,
    minimum: row.minimum_mbps else 0,
  })
}
