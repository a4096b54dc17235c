// The state of the interface, and what the planner can do to it. It knows nothing of the terminal
// or of files.
import ./band_search { improve_bands }
import ./beam_list { format_beam_list, parse_beam_list }
import ./layout { Beam }
import ./plan { Plan }
import ./towns { Town }

// The whole App is copied for each key, so its large parts are Frozen.
pub type App {
  pub readonly plan: Frozen<Plan>,
  // The position of the beam that the keys act on, which is 0 while there are no beams.
  pub readonly selected: Size = 0,
}

// A list that's just as it was saved keeps its bands. If it was edited by hand, or the towns now
// put other loads on it, better bands are looked for.
pub fn App.new(take town_list: List<Town>, beam_list: Str) -> App {
  towns = Frozen.of(town_list)
  var layout = parse_beam_list(beam_list)
  if format_beam_list(Plan(towns, layout)) != beam_list { improve_bands(towns.value, edit layout) }
  App { plan: Frozen.of(Plan(towns, layout)) }
}

pub fn App.selected_beam(self) -> Beam? { @plan.layout.beams.get(@selected) }

// Goes this many beams on, wrapping around at the ends.
pub fn App.select_next(edit self, offset: Int) {
  count = @plan.layout.beams.size
  if count > 0 { @selected = (@selected + offset).floor_mod(count) }
}
