// Reads and writes the beam list's file, and tells the planner how a save went. The rule for when
// to ask first is in src/list_file.stet.
import io
import ./app { App }
import ./beam_list { format_beam_list }

// A file that's missing is a list with no beams yet.
pub fn read_beam_list(path: Path) -> Text {
  io.read_text(path) catch io.Error { reason: :missing, .. } { "" }
}

// Returns "" if the file is missing, and none if it can't be read as text.
fn current_text(path: Path) -> Text? {
  claim if result is some(text) {
    (any io.read_text(from, _) returned found { from == path and found == text })
      or (text == ""
        and (io.stat(path) returned none or any io.read_text(from, _) failed problem {
          from == path and problem.reason == :missing
        }))
  }

  claim result is not none
    or io.stat(path) failed _
    or (any io.stat(_) returned stat { stat?.kind == :pipe })
    or any io.read_text(_, _) failed problem { problem.reason != :missing }

  stat = io.stat(path) catch _ { return none }
  match stat?.kind {
    none => ""
    some(:pipe) => none  // Reading it would freeze the program until something wrote to it.
    else => read_beam_list(path) catch _ { none }
  }
}

spec fn found_no_change(app: App, path: Path) -> Bool {
  last current_text(path) returned some(text)
    and (text.is_blank()
      or text == format_beam_list(app.plan.value)
      or any own in app.file.own_texts { own.value == text })
}

// Returns whether it worked. If it didn't, the screen says why, or asks whether to overwrite a
// change that was made outside the program.
pub fn save(edit app: App, path: Path) -> Bool {
  // It writes just when the file holds nobody else's work.
  claim before overwrite(_, written) { written == path and found_no_change(old app, path) }
  claim overwrite called or not found_no_change(old app, path)
  claim overwrite.calls.size <= 1, result == overwrite returned true
  claim overwrite called
    or (app.dialog is some(:overwrite(_)) and app.file.own_texts == (old app).file.own_texts)
  claim app.plan == (old app).plan
  claim never uses files except [current_text, overwrite]

  if app.file.may_replace(current_text(path), app.plan.value) { return overwrite(edit app, path) }
  app.file.note_outside_change()
  app.ask_to_overwrite()
  false
}

// Like `save`, but replaces whatever is there.
pub fn overwrite(edit app: App, path: Path) -> Bool {
  claim io.save.calls.size == 1
  claim before io.save(written, contents) {
    written == path and contents == format_beam_list((old app).plan.value)
  }

  claim result == io.save returned _
  claim app.file.own_texts.last() is some(newest)
    and newest.value == format_beam_list((old app).plan.value)
    and app.file.own_texts == if result { [newest] } else { (old app).file.own_texts + [newest] }
  claim app.plan == (old app).plan
  claim never uses files except [io.save]

  list = format_beam_list(app.plan.value)
  io.save(path, list) catch e {
    app.file.note_failed_save(list)
    app.warn("Not saved: {e}")
    return false
  }

  app.file.note_saved(list)
  true
}
