// Other people change the beam list, and the disk fails, between generated keys. After each key,
// the file and the screen have to agree with a plain model of when a save may write.
import random
import system { FakeDisk }
import extra/term_ui as ui
import ./app { App }
import ./driver { press_in }
import ./samples { list_header, town }
import ./saving { read_beam_list }

with Fs, Disk, FileInfo = FakeDisk.new()

const path = "beams.csv"

// What saving writes, when the only beam has this capacity.
fn list_with(capacity: Int) -> Text {
  "{list_header}1,0,0,10,{capacity},A,{min(capacity, 700)},4,50\n"
}

type Contents = missing | not_utf8 | text(Text)

// What someone else may do to the file.
table Change     | contents: Contents {
  delete         | :missing
  empty          | :text("")
  leave_spaces   | :text(" \n")
  garble         | :not_utf8
  add_beam       | :text(list_with(1000) + "2,200,0,10,500,,,4,50\n")
  clear_load     | :text(list_with(1000).replace(",700,", ",,"))
  write_original | :text(list_with(1000))
  write_500      | :text(list_with(500))
  write_600      | :text(list_with(600))
}

// A save fails on a full disk before it has replaced the file, and on a failed sync after.
type Fault = full | failed_sync

type Action = set_500 | set_600 | save | quit | overwrite | escape
data Step { change: Change? = none, fault: Fault? = none, action: Action }

type Screen = map | quit_question | overwrite_question(then_quits: Bool) | gone

data Model {
  file: Contents,
  // What the program last read or wrote, and what its failed saves have tried to write since.
  own_texts: List<Text>,
  capacity: Int = 1000,
  // This is none if the plan counts as unsaved whatever it is.
  saved_capacity: Int?,
  screen: Screen = :map,
}

fn Model.write(edit self, fault: Fault?, then_quits: Bool) {
  list = list_with(@capacity)
  if fault != :full { @file = :text(list) }
  if fault is none {
    (@own_texts, @saved_capacity) = ([list], @capacity)
    @screen = if then_quits { :gone } else { :map }
  } else {
    @own_texts.push(list)
    @saved_capacity = none
  }
}

fn Model.save(edit self, fault: Fault?, then_quits: Bool) {
  is_foreign = match @file {
    :missing => false
    :not_utf8 => true
    :text(text) => text.trim() != "" and text != list_with(@capacity) and not @own_texts.has(text)
  }

  if is_foreign {
    (@screen, @saved_capacity) = (:overwrite_question(then_quits), none)
  } else {
    @write(fault, then_quits)
  }
}

fn Model.apply(edit self, step: Step) {
  match (@screen, step.action) {
    (:map, :set_500) => @capacity = 500
    (:map, :set_600) => @capacity = 600
    (:map, :save) => @save(step.fault, false)
    (:map, :quit) => @screen = if @saved_capacity == @capacity { :gone } else { :quit_question }
    (:quit_question, :save) => @save(step.fault, true)
    (:overwrite_question(then_quits), :overwrite) => @write(step.fault, then_quits)
    (_, :escape) => @screen = :map
    else => {}
  }
}

table keys_for(action: Action) -> Str {
  :set_500   => "c500\r"
  :set_600   => "c600\r"
  :save      => "s"
  :quit      => "q"
  :overwrite => "o"
  :escape    => "\x1b"
}

table bytes_of(contents: Contents) -> List<u8>? {
  :missing    => none
  :not_utf8   => [0xff, 0xfe]
  :text(text) => copy text.bytes
}

fn put_on_disk(contents: Contents) {
  if bytes_of(contents) is some(bytes) {
    Fs.files[path] = bytes
  } else {
    Fs.files.swap_remove(path)
  }
}

// If the file starts out missing, the beam is added by keys.
fn play(starts_missing: Bool, steps: [Step]) {
  run_as_written()
  var model = if starts_missing {
    Model { file: :missing, own_texts: [], saved_capacity: none }
  } else {
    Model { file: :text(list_with(1000)), own_texts: [list_with(1000)], saved_capacity: 1000 }
  }

  put_on_disk(model.file)
  var app = App([town(0, 0, 700)], read_beam_list("beams.csv")), session = ui.Session.new((80, 24))
  if starts_missing { _ = press_in(edit session, edit app, "n++") }

  for step in steps {
    if step.change is some(change) {
      put_on_disk(change.contents)
      model.file = change.contents
    }

    Fs.free_bytes = if step.fault == :full { 0 } else { 1_000_000 }
    Fs.syncs_before_failure = if step.fault == :failed_sync { 1 } else { none }
    screen = press_in(edit session, edit app, keys_for(step.action))
    model.apply(step)

    expect Fs.files.get(path) == bytes_of(model.file)
    expect session.has_quit() == (model.screen is :gone)

    // Carrying on after a quit keeps the sessions long.
    if model.screen is :gone {
      (session, model.screen) = (ui.Session.new((80, 24)), :map)
      app.close_dialog()
      continue
    }

    expect screen.contains("changed outside") == (model.screen is :overwrite_question(_))
    expect screen.contains("before quitting?") == (model.screen is :quit_question)
    expect screen.contains("(unsaved)") == (model.saved_capacity != model.capacity)
  }
}

test "a save asks just when it would replace someone else's text" (
  starts_missing: Bool,
  steps: List<Step>,
) {
  play(starts_missing, steps.first_items(20))
}

// Generated sessions are mostly short, and seldom save twice over one change.
test "in long sessions full of saves, each asks just when it would replace someone else's text" {
  var rng = random.new(each(0..50))
  actions = Action.all + List<Action>.filled(4, :save)
  steps = List.filled_by(40, _ => Step {
    change: Change.all.get(rng.below(3 * Change.all.size)),
    fault: Fault.all.get(rng.below(2 * Fault.all.size)),
    action: actions[rng.below(actions.size)],
  })

  play(rng.below(2) == 0, steps)
}

test "a save asks again after Escape, and o then overwrites the change" {
  change = each(Change.add_beam, Change.garble)
  later: List<Action> = [:escape, :save, :overwrite, :quit]
  play(false, [Step { change, action: :save }] + later.map(action => Step { action }))
  expect Fs.files[path] == list_with(1000)
}

test "a save doesn't ask about the same text, no text, or the text that it's about to write" {
  change = each(Change.write_original, Change.delete, Change.empty, Change.write_500)
  play(false, [
    Step { action: :set_500 },
    Step { change, action: :save },
    Step { action: :set_600 },
    Step { action: :save },
  ])
  expect Fs.files[path] == list_with(600)
}

test "a save doesn't ask about what any failed save left" {
  play(false, [
    Step { action: :set_500 },
    Step { fault: each(Fault.all), action: :save },
    Step { action: :set_600 },
    Step { fault: each(Fault.all), action: :save },
    Step { action: each(Action.set_500, Action.set_600) },
    Step { action: :save },
  ])
}

test "an outside change is still protected after a failed try to overwrite it" {
  play(false, [
    Step { change: :add_beam, action: :save },
    Step { fault: :full, action: :overwrite },
    Step { action: :escape },
    Step { action: :save },
  ])
  expect Fs.files[path].contains("\n2,200,")
}

test "the box about an outside change takes only o and Escape, and leaves the plan unsaved" {
  run_as_written()
  var app = App([town(0, 0, 700)], list_with(1000)), session = ui.Session.new((80, 24))
  put_on_disk(Change.add_beam.contents)
  box = press_in(edit session, edit app, "s")
  expect box.contains("The beam list was changed outside the program.")
  expect box.contains("o overwrite  Esc go back")
  for key in "sx\rdqnuO\t?".chars { expect press_in(edit session, edit app, "{key}") == box }

  map = press_in(edit session, edit app, "\x1b")
  expect map.contains("(unsaved)") and not map.contains("outside")
  expect app.plan == App([town(0, 0, 700)], list_with(1000)).plan
  expect press_in(edit session, edit app, "q").contains("before quitting?")
    and not session.has_quit()
  expect Fs.files.get(path) == bytes_of(Change.add_beam.contents)
}

test "a save asks about a file that has appeared since the start" {
  run_as_written()
  var app = App([town(0, 0, 700)], read_beam_list("beams.csv")), session = ui.Session.new((80, 24))
  put_on_disk(:text(list_with(1000)))
  expect press_in(edit session, edit app, "ns").contains("changed outside")
  expect Fs.files[path] == list_with(1000)
  expect not press_in(edit session, edit app, "o").contains("changed outside")
  expect Fs.files[path] == "{list_header}1,0,0,6,1000,A,700,4,50\n"
}
