// The customers, and the CSV file that lists them.
import csv
import ./geometry { Coordinate, Point }

pub const max_mbps = 1_000_000_000

// A town's demand or a beam's capacity, in megabits a second. The flow solver counts in 32 bits.
pub type Mbps = Int where 0 <= it <= max_mbps

// `minimum` is the part of its demand that the town has been promised.
pub data Town { name: Text, place: Point, demand: Mbps, minimum: Mbps = 0 } where minimum <= demand

pub fn Town.below_minimum(self, served: Size) -> Mbps { max(@minimum - served, 0) }

type Name = Text where not it.is_blank(), "can't be blank"

data Row { name: Name, x_km: Coordinate, y_km: Coordinate, demand_mbps: Mbps, minimum_mbps: Mbps? }
  where (minimum_mbps else 0) <= demand_mbps, "minimum_mbps can't be more than demand_mbps"

Row is csv.Csv

// Columns may come in any order, and those that aren't needed are ignored.
pub fn parse_towns(text: Str) -> List<Town> {
  options = csv.RecordOptions { trim_cells: true, allow_missing: ["minimum_mbps"] }
  rows = csv.decode<Row>(text, csv.guess_separator(text), options)
  rows.map(row => Town {
    name: row.name,
    place: Point { x: row.x_km, y: row.y_km },
    demand: row.demand_mbps,
    minimum: row.minimum_mbps else 0,
  })
}
