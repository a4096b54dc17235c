// Types generated keys into the whole interface. After each, the screen and the saved list have to
// agree with each other and with a plain model, and the list has to open as the same plan.
import system { FakeDisk }
import ./app { App }
import ./driver { press }
import ./samples { town }
import ./saving { read_beam_list }
import ./towns { Town }

with Fs, Disk, FileInfo = FakeDisk.new()

// A step is 10 km on this map. Most of the towns are close, so that beams compete for them.
const villages: List<Town> = [
  town(0, 0, 2300),
  town(60, 0, 940),
  town(30, 50, 1210),
  town(150, -20, 470),
  town(500, 200, 825),
]

table Action   | keys: Str {
  add_narrow   | "n"
  add_wide     | "w"
  remove       | "x"
  select_next  | "\t"
  go_east      | "l"
  go_far_south | "J"
  widen        | "+"
  pin          | "p"
  cut_capacity | "c300\r"
  two_bands    | "b2\r"
  no_gap       | "g0\r"
  widest_gap   | "g20000\r"
  undo         | "u"
  redo         | "r"
}

data ModelBeam { number: Int, x: Int, y: Int, radius: Int, capacity: Int, pin: Text? = none }

// What the planner has asked for. The loads and unpinned bands are the program's to choose.
data Wishes {
  beams: List<ModelBeam> = [],
  selected: Int = 0,
  band_count: Int = 4,
  separation: Int = 50,
}

data Model { now: Wishes = Wishes {}, past: List<Wishes> = [], undone: List<Wishes> = [] }

fn Wishes.add(edit self, neediest: Town, radius: Int) {
  var number = 1
  while @beams.any(beam => beam.number == number) { number += 1 }
  capacity = @beams.get(@selected)?.capacity else 1000
  @beams.push(ModelBeam { number, x: neediest.place.x, y: neediest.place.y, radius, capacity })
  @selected = @beams.size - 1
}

fn Wishes.can_keep_pins(self) -> Bool {
  for at, a in @beams {
    band = a.pin else continue
    if not "ABCD"[..@band_count].contains(band) { return false }
    for b in @beams[..at].filter(earlier => earlier.pin == a.pin) {
      apart = F64((a.x - b.x).pow(2) + (a.y - b.y).pow(2)).sqrt()
      gap = apart - F64(a.radius + b.radius)
      if gap <= 0.0 or gap < F64(@separation) { return false }
    }
  }

  true
}

// `shown` is the screen's table of beams before the action.
fn Model.apply(edit self, action: Action, neediest: Town, shown: [List<Text>]) {
  var next = @now
  (at, count) = (next.selected, next.beams.size)
  match action {
    :add_narrow => next.add(neediest, 30)
    :add_wide => next.add(neediest, 80)
    :remove => if count > 0 {
      _ = next.beams.remove(at)
      next.selected = max(min(at, count - 2), 0)
    }
    :go_east => if count > 0 { next.beams[at].x += 10 }
    :go_far_south => if count > 0 { next.beams[at].y -= 50 }
    :widen => if count > 0 { next.beams[at].radius += 10 }
    :pin => if count > 0 and shown[at][1] != "none" {
      next.beams[at].pin = if next.beams[at].pin is none { some(shown[at][1]) } else { none }
    }
    :cut_capacity => if count > 0 { next.beams[at].capacity = 300 }
    :two_bands => next.band_count = 2
    :no_gap => next.separation = 0
    :widest_gap => next.separation = 20_000
    :select_next => {
      if count > 0 { @now.selected = (at + 1) % count }
      return
    }
    :undo => {
      if @past.pop() is some(earlier) { @undone.push(replace(edit @now, earlier)) }
      return
    }
    :redo => {
      if @undone.pop() is some(later) { @past.push(replace(edit @now, later)) }
      return
    }
  }

  if next == @now or not next.can_keep_pins() { return }
  @past.push(replace(edit @now, next))
  @undone.clear()
}

// Narrow, to be quick to draw, and tall enough to show every beam.
const screen_size = (40, 60)

// The words in each row of the screen's table of beams.
fn beam_rows(screen: Str) -> List<List<Text>> {
  var rows = List<List<Text>>()
  for line in screen.lines()[3..] {
    (_, some(row)) = line.cut_text("││") else break
    cells = row.replace("│", "").replace(",", "").words().map(word => copy word)
    if not cells.is_empty() { rows.push(cells) }
  }

  rows
}

fn play(actions: [Action]) {
  run_as_written()
  var app = App(villages, ""), model = Model {}, shown = List<List<Text>>()
  for action in actions {
    model.apply(action, villages[app.neediest_town()], shown)
    on_disk = Fs.files
    _ = press(edit app, action.keys, screen_size)

    // A setting that's refused leaves its box open.
    shown = beam_rows(press(edit app, "\x1b", screen_size))
    expect Fs.files == on_disk and app.selected == model.now.selected

    // The planner is warned just when quitting would lose something.
    last_saved = App(villages, read_beam_list("beams.csv"))
    expect app.has_unsaved_changes() == (app.plan != last_saved.plan)

    _ = press(edit app, "s", screen_size)
    saved = Fs.files["beams.csv"].utf8_lossy()
    expect shown.size == model.now.beams.size
    if shown.is_empty() and model.now != Wishes {} {
      expect saved.lines()[1..] == [",,,,,,,{model.now.band_count},{model.now.separation}"]
    } else {
      expect saved.lines().size == shown.size + 1
    }

    for at, beam in model.now.beams {
      (band, load) = (shown[at][1], shown[at][2])
      expect if beam.pin is some(pin) { band == "{pin}*" } else { not band.contains("*") }
      expect shown[at] == ["{beam.number}", band, load, "{beam.capacity}"]
      expect saved.lines()[at + 1]
        == "{beam.number},{beam.x},{beam.y},{beam.radius},{beam.capacity},{band},{load},"
          + "{model.now.band_count},{model.now.separation}"
    }

    reopened = App(villages, saved)
    expect reopened.plan == app.plan and not reopened.has_unsaved_changes()
  }
}

// Generated sessions are mostly short, so they start with more beams than there are bands.
const crowded: List<Action> = [:add_wide, :add_narrow, :add_narrow, :add_wide, :add_narrow]

test "the screen, the saved list and a plain model agree after any keys" (actions: List<Action>) {
  play(crowded + actions.first_items(12))
}

test "the screen, the saved list and the model agree after every pair of actions" {
  play([:add_wide, each(Action.all), each(Action.all)])
}

test "the screen, the saved list and the model agree when removed beams' numbers are used again" {
  play(crowded + [:select_next, :select_next, :remove, :remove, :add_wide, :add_wide, :add_wide])
}

test "the screen, the saved list and the model agree with no beams at all" {
  play([each(Action.all), :add_narrow, :remove, :undo, :undo, :redo])
}

// Every beam that has a band is pinned, and some that are far apart share one.
test "the screen, the saved list and the model agree after any keys on a plan that's full of pins" (
  actions: List<Action>,
) {
  var pinning = List<Action>()
  for _ in 0..6 { pinning += [:add_narrow, :pin] }
  play(pinning + actions.first_items(12))
}

test "the screen, the saved list and the model agree when an edit is refused because of pins" {
  // Beams 1 and 2 end up pinned to A, with 10 km more than the separation between their edges.
  first: List<Action> = [:add_narrow, :pin, :go_far_south, :go_far_south, :go_far_south]
  second: List<Action> = [:add_narrow, :pin, :widen, :widen, :widen]
  play(first + second + [each(:widen, :go_far_south, :widest_gap), each(Action.all)])
}
