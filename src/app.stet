// The state of the interface, and what the planner can do to it. It knows nothing of the terminal
// or of files.
import ./band_search { improve_bands }
import ./beam_list { format_beam_list, parse_beam_list }
import ./layout { Beam }
import ./plan { Plan }
import ./towns { Town }
import ./viewport { Region }

// It takes at least this many steps to cross the map, unless they're down to a kilometer.
const steps_across_map = 50

// The whole App is copied for each key, so its large parts are Frozen.
pub type App {
  pub readonly plan: Frozen<Plan>,
  // The position of the beam that the keys act on, which is 0 while there are no beams.
  pub readonly selected: Size = 0,
  pub readonly region: Region,
  pub readonly zoom: Size = 0,
}

// A list that's just as it was saved keeps its bands. If it was edited by hand, or the towns now
// put other loads on it, better bands are looked for.
pub fn App.new(take town_list: List<Town>, beam_list: Str) -> App {
  require not town_list.is_empty()

  towns = Frozen.of(town_list)
  var layout = parse_beam_list(beam_list)
  if format_beam_list(Plan(towns, layout)) != beam_list { improve_bands(towns.value, edit layout) }
  App { plan: Frozen.of(Plan(towns, layout)), region: Region.around(towns.value) }
}

pub fn App.selected_beam(self) -> Beam? { @plan.layout.beams.get(@selected) }

// Goes this many beams on, wrapping around at the ends.
pub fn App.select_next(edit self, offset: Int) {
  count = @plan.layout.beams.size
  if count > 0 { @selected = (@selected + offset).floor_mod(count) }
}

// How far a key moves or resizes a beam, in kilometers.
pub fn App.step(self) -> Int { round_length((@region.span() >> @zoom) / steps_across_map) }

// Rounds down to 1, 2 or 5 times a power of ten, but not below 1.
fn round_length(km: Int) -> Int {
  var unit = 1
  while unit * 10 <= km { unit *= 10 }
  unit * if km >= 5 * unit { 5 } else if km >= 2 * unit { 2 } else { 1 }
}

// Zooming stops once a step is a kilometer, since there's no finer detail.
pub fn App.zoom_in(edit self) {
  if @step() > 1 { @zoom += 1 }
}

pub fn App.zoom_out(edit self) {
  if @zoom > 0 { @zoom -= 1 }
}
