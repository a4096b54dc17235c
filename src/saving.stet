// The beam list's file.
import io
import ./app { App }
import ./beam_list { format_beam_list }

// A file that's missing is a list with no beams yet.
pub fn read_beam_list(path: Path) -> Text {
  io.read_text(path) catch io.Error { reason: :missing, .. } { "" }
}

// Returns whether it worked. If it didn't, the screen says why.
pub fn save(edit app: App, path: Path) -> Bool {
  claim io.save.calls.size == 1
  claim before io.save(written, contents) {
    written == path and contents == format_beam_list((old app).plan.value)
  }

  claim result == io.save returned _
  claim app.plan == (old app).plan
  claim never uses files except [io.save]

  list = format_beam_list(app.plan.value)
  io.save(path, list) catch e {
    app.note_failed_save("{e}")
    return false
  }

  app.note_saved(list)
  true
}
