// What `--report` prints: a row of CSV for each town, in the order of their file.
import csv
import ./coverage { Share }
import ./plan { Plan }
import ./towns { Mbps }

data Row {
  name: Text,
  demand_mbps: Mbps,
  minimum_mbps: Mbps,
  served_mbps: Size,
  short_mbps: Size,
  below_minimum_mbps: Mbps,
  why: Text,
  beams: Text,
}

Row is csv.Csv

pub fn format_report(plan: Plan) -> Text {
  shares_of = plan.service.shares.group_by(share => share.town)
  var writer = csv.Writer.for_programs(',', line_ending: :lf)
  writer.write_header<Row>()
  for at, town in plan.towns.value {
    row = Row {
      name: town.name,
      demand_mbps: town.demand,
      minimum_mbps: town.minimum,
      served_mbps: plan.service.served[at],
      short_mbps: plan.service.unserved[at],
      below_minimum_mbps: plan.below_minimum(at),
      why: plan.cause_of_shortfall(at)?.text else "",
      beams: if shares_of.get(at) is some(shares) { format_shares(shares, plan) } else { "" },
    }

    writer.write_record(row) catch _ { panic("every row can be written") }
  }

  writer.take_text()
}

// A list's beams needn't be in the order of their numbers.
fn format_shares(shares: [Share], plan: Plan) -> Text {
  beams = plan.layout.beams
  shares
    .sorted_by(share => beams[share.beam].number)
    .map(share => "{beams[share.beam].tag()}:{share.mbps}")
    .join(" ")
}
