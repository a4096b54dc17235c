// The box that `t` opens: a list of every town, with how its demand is divided.
import extra/term_ui as ui
import extra/tui { Style }
import ./app { App, Width }
import ./panels
import ./plan { Plan }

type Column = town | demand | minimum | served | short | why | sources

table heading(column: Column) -> ui.TableColumn {
  :town    => ui.TableColumn { title: "Town" }
  :demand  => ui.TableColumn { title: "Demand", width: :fit, align: :right }
  :minimum => ui.TableColumn { title: "Minimum", width: :fit, align: :right }
  :served  => ui.TableColumn { title: "Served", width: :fit, align: :right }
  :short   => ui.TableColumn { title: "Short", width: :fit, align: :right }
  :why     => ui.TableColumn { title: "Why", width: :fixed(10) }
  :sources => ui.TableColumn { title: "From beams" }
}

pub fn towns_dialog(edit app: App) {
  plan = app.plan
  order = neediest_first(plan.value)
  has_minimums = plan.towns.value.any(town => town.minimum > 0)
  columns = Column.all.filter(column => has_minimums or column != :minimum)
  ui.dialog("towns", "Towns, in Mbps", width: :percent(96), height: :percent(90), () => {
    app.town_row = ui.table_list(
      "rows",
      columns.map(column => heading(column)),
      order.size,
      app.town_row,
      (row, column) => cell(plan.value, order[row], columns[column]),
    )

    // A row has room for only a few beams.
    chosen = order[app.town_row]
    if plan.service.served[chosen] > 0 { ui.text("From beams {sources(plan.value, chosen)}") }
    ui.label("arrows choose  n/w add a narrow or wide beam here  Esc close", style: panels.muted)

    for (key, width) in [('n', Width.narrow), ('w', Width.wide)] {
      if ui.is_pressed(:char(key)) {
        app.add_beam(width, chosen)
        app.close_dialog()
      }
    }

    if ui.is_pressed(:escape) or ui.is_pressed(:char('t')) or ui.is_pressed(:char('q')) {
      app.close_dialog()
    }
  })
}

fn neediest_first(plan: Plan) -> List<Size> {
  var order = plan.short_towns
  for town, unserved in plan.service.unserved {
    if unserved == 0 { order.push(town) }
  }

  order
}

fn cell(plan: Plan, at: Size, column: Column) {
  town = plan.towns.value[at]
  unserved = plan.service.unserved[at]
  match column {
    :town => ui.label(panels.marked_name(plan, at))
    :demand => ui.label(town.demand.with_commas(), align: :right)
    :minimum => ui.label(town.minimum.with_commas(), align: :right)
    :served => ui.label(plan.service.served[at].with_commas(), align: :right)
    :short => ui.label(
      unserved.with_commas(),
      style: if unserved > 0 { panels.alarm } else { Style {} },
      align: :right,
    )
    :why => ui.label(plan.cause_of_shortfall(at)?.text else "")
    :sources => ui.label(sources(plan, at))
  }
}

fn sources(plan: Plan, town: Size) -> Text {
  shares = plan.service.shares.filter(share => share.town == town)
  shares.map(share => "{plan.layout.beams[share.beam].tag()}:{share.mbps.with_commas()}").join(" ")
}
