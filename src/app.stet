// The state of the interface, and what the planner can do to it. It knows nothing of the
// terminal, and leaves the file's state to src/list_file.stet.
import cores
import ./band_search { improve_bands }
import ./bands {
  PinConflict, differ_only_in_bands, find_pin_conflict, has_no_clash, is_free, pins_fit,
  settle_bands, wastes_no_band,
}
import ./beam_list { parse_beam_list }
import ./geometry { Spot }
import ./layout { Beam, Layout }
import ./list_file { ListFile }
import ./plan { Plan }
import ./setting { Setting }
import ./towns { Town }
import ./viewport { Region }

// It takes at least this many steps to cross the map, unless they're down to a kilometer.
const steps_across_map = 50

// Later beams start with the capacity of the one that's selected.
const first_capacity = 1000

// A new beam is sized in steps, so that it suits the map at any zoom.
pub table Width | radius_in_steps: Int {
  narrow        | 3
  wide          | 8
}

pub type Dialog = setting(Setting) | towns | help | quit | overwrite(then_quits: Bool)

// The whole App is copied for each key, so its large parts are Frozen.
pub type App {
  pub readonly plan: Frozen<Plan>,
  // The position of the beam that the keys act on, which is 0 while there are no beams.
  pub readonly selected: Size = 0,
  pub readonly region: Region,
  pub readonly zoom: Size = 0,
  pub readonly dialog: Dialog? = none,
  // The text in a setting's dialog.
  pub typed: Text = "",
  // The row that's chosen in the list of towns.
  pub town_row: Size = 0,
  // Why the last key didn't work.
  pub warning: Text? = none,
  pub file: ListFile,
  past: List<Frozen<Snapshot>> = [],
  undone: List<Frozen<Snapshot>> = [],
}

type Snapshot { layout: Layout, selected: Size }
  claim pins_fit(@layout)

// Better bands are looked for only if one in the list is blank, or they break a rule.
pub fn App.new(take town_list: List<Town>, beam_list: Str) -> App {
  require not town_list.is_empty()
  claim if parse_beam_list(beam_list) returns listed {
    succeeds
      and result.plan.towns.value == old town_list
      and differ_only_in_bands(result.plan.layout, listed.layout)
  }

  claim if parse_beam_list(beam_list) returns listed {
    if not listed.has_blank_band and has_no_clash(listed.layout) and wastes_no_band(listed.layout) {
      succeeds and result.plan.layout == listed.layout
    }
  }

  claim if succeeds { result.file.own_texts is [only] and only.value == beam_list }

  towns = Frozen.of(town_list)
  list = parse_beam_list(beam_list)
  var layout = copy list.layout
  settle_bands(edit layout)
  if list.has_blank_band or layout != list.layout {
    improve_bands(towns.value, edit layout, list.layout.beams)
  }

  App {
    plan: Frozen.of(Plan(towns, layout)),
    region: Region.around(towns.value),
    file: ListFile(beam_list),
  }
}

pub fn App.selected_beam(self) -> Beam? { @plan.layout.beams.get(@selected) }

// Goes this many beams on, wrapping around at the ends.
pub fn App.select_next(edit self, offset: Int) {
  count = @plan.layout.beams.size
  if count > 0 { @selected = (@selected + offset).floor_mod(count) }
}

// How far a key moves or resizes a beam, in kilometers.
pub fn App.step(self) -> Int { round_length((@region.span() >> @zoom) / steps_across_map) }

// Rounds down to 1, 2 or 5 times a power of ten, but not below 1.
fn round_length(km: Int) -> Int {
  var unit = 1
  while unit * 10 <= km { unit *= 10 }
  unit * if km >= 5 * unit { 5 } else if km >= 2 * unit { 2 } else { 1 }
}

// Zooming stops once a step is a kilometer, since there's no finer detail.
pub fn App.zoom_in(edit self) {
  if @step() > 1 { @zoom += 1 }
}

pub fn App.zoom_out(edit self) {
  if @zoom > 0 { @zoom -= 1 }
}

// No beam is pinned to a band that it didn't already have.
spec fn retunes_no_pin(after: Layout, before: Layout) -> Bool {
  every beam in after.beams {
    if beam.is_pinned {
      any earlier in before.beams { earlier.number == beam.number and earlier.band == beam.band }
    }
  }
}

// Every edit ends here.
fn App.adopt(edit self, take plan: Frozen<Plan>, selected: Size) {
  proved require retunes_no_pin(plan.layout, @plan.layout)

  @past.push(@snapshot())
  @undone.clear()
  (@selected, @plan) = (min(selected, max(plan.layout.beams.size - 1, 0)), plan)
}

// Every edit but pinning looks for better bands. A large plan takes a while, so it's worked out on
// another thread. A signal can then drop the edit at once, which leaves main time to print the
// unsaved list.
fn App.replan(edit self, take layout: Layout, selected: Size) {
  proved require pins_fit(layout), retunes_no_pin(layout, @plan.layout)
  claim retunes_no_pin(@plan.layout, old @plan.layout)

  // Unless the edit is dropped, the beams end up just where the planner put them.
  claim @plan.towns == old @plan.towns
  claim @plan == old @plan or differ_only_in_bands(@plan.layout, old layout)

  if layout == @plan.layout { return }
  before = @plan
  plan = cores.compute(() => Frozen.of(plan_with_search(before.value, layout))) else return
  @adopt(plan, selected)
}

fn plan_with_search(before: Plan, wanted: Layout) -> Plan {
  proved require pins_fit(wanted)
  claim result.towns == before.towns, differ_only_in_bands(result.layout, wanted)

  var layout = wanted
  improve_bands(before.towns.value, edit layout, before.layout.beams)
  Plan(before.towns, layout)
}

// The first town that's left short, or the first in the file if all are served.
pub fn App.neediest_town(self) -> Size { @plan.short_towns.first() else 0 }

pub fn App.add_beam(edit self, width: Width, town: Size) {
  spot = Spot { center: @plan.towns.value[town].place, radius: width.radius_in_steps * @step() }
  var layout = @plan.layout
  layout.add_beam(spot, @selected_beam()?.capacity else first_capacity)
  @replan(layout, layout.beams.size - 1)
}

pub fn App.remove_beam(edit self) {
  if @selected_beam() is none { return }
  var layout = @plan.layout
  _ = layout.beams.remove(@selected)
  @replan(layout, @selected)
}

pub fn App.move_beam(edit self, steps_east: Int, steps_north: Int) {
  beam = @selected_beam() else return
  spot = beam.spot.moved(steps_east * @step(), steps_north * @step())
    else return @warn("That's the end of the map.")
  @reshape(spot)
}

pub fn App.resize_beam(edit self, steps: Int) {
  beam = @selected_beam() else return
  spot = beam.spot.widened(steps * @step()) else return @warn(
    "A radius is 1 to {geometry.max_km.with_commas()} km, and a step is now {@step()} km."
  )
  @reshape(spot)
}

// A beam that comes too close to another on its band is the one that has to find a new band,
// unless it's pinned.
fn App.reshape(edit self, spot: Spot) {
  var layout = @plan.layout
  layout.beams[@selected].spot = spot
  if find_pin_conflict(layout) is some(conflict) { return @refuse(conflict) }
  beam = layout.beams[@selected]
  if not beam.is_pinned and beam.band is some(band) and not is_free(layout, @selected, band) {
    layout.beams[@selected].band = none
  }

  @replan(layout, @selected)
}

spec fn has_same_bands(after: Layout, before: Layout) -> Bool {
  after.beams.size == before.beams.size
    and every at, beam in before.beams { after.beams[at].band == beam.band }
}

pub fn App.toggle_pin(edit self) {
  // Pinning changes no band, and nothing that any beam carries.
  claim if (old self).selected_beam() is some(chosen) and not chosen.is_pinned {
    has_same_bands(@plan.layout, old @plan.layout) and @plan.service == old @plan.service
  }

  beam = @selected_beam() else return
  if beam.band is none { return @warn("There's no band to pin.") }
  if not beam.is_pinned {
    return @adopt(Frozen.of(@plan.with_pin(@selected)), @selected)
  }

  var layout = @plan.layout
  layout.beams[@selected].is_pinned = false
  @replan(layout, @selected)
}

pub fn App.warn(edit self, warning: Str) { @warning = warning }

// Only the planner may choose which pin to give up.
fn App.refuse(edit self, conflict: PinConflict) { @warn("Not changed: {conflict}.") }

pub fn App.undo(edit self) {
  earlier = copy @past.last() else return @warn("There's nothing to undo.")
  replaced = @restore(earlier.value) else return
  _ = @past.pop()
  @undone.push(replaced)
}

pub fn App.redo(edit self) {
  later = copy @undone.last() else return @warn("There's nothing to redo.")
  replaced = @restore(later.value) else return
  _ = @undone.pop()
  @past.push(replaced)
}

fn App.snapshot(self) -> Frozen<Snapshot> {
  Frozen.of(Snapshot { layout: @plan.layout, selected: @selected })
}

// There's no search here, so the bands come back just as they were. Returns the state that it
// replaced, or none if a signal stopped it, as in `replan`.
fn App.restore(edit self, snapshot: Snapshot) -> Frozen<Snapshot>? {
  towns = @plan.towns
  plan = try cores.compute(() => Frozen.of(Plan(towns, snapshot.layout)))
  replaced = @snapshot()
  (@plan, @selected) = (plan, snapshot.selected)
  replaced
}

pub fn App.open_dialog(edit self, dialog: Dialog) {
  if dialog == :setting(:capacity) and @selected_beam() is none { return }
  @typed.clear()
  @town_row = 0
  @dialog = dialog
}

// If this takes the place of the question before quitting, overwriting quits too.
pub fn App.ask_to_overwrite(edit self) {
  (@dialog, @warning) = (:overwrite(then_quits: @dialog == :quit), none)
}

pub fn App.close_dialog(edit self) { (@dialog, @warning) = (none, none) }

// Entering nothing keeps the value. A wrong entry leaves the dialog open, to be corrected.
pub fn App.enter_setting(edit self, setting: Setting) {
  if @typed.is_blank() { return @close_dialog() }
  value = setting.parse(@typed)
    else return @warn("Type a whole number from {setting.low} to {setting.high.with_commas()}.")
  var layout = @plan.layout
  setting.set_in(edit layout, @selected, value)
  if find_pin_conflict(layout) is some(conflict) { return @refuse(conflict) }
  @replan(layout, @selected)
  @close_dialog()
}

pub fn App.has_unsaved_changes(self) -> Bool { not @file.holds(@plan.value) }
