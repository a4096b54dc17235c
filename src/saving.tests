import sim
import system { FakeDisk }
import ./samples { town }

with Fs, Disk, FileInfo, FileControl = FakeDisk.new()

test "whatever fails, the file holds a whole list, and the new one if the screen says so" {
  var app = App([town(0, 0, 700)], "")
  old_list = format_beam_list(app.plan.value)
  Fs.files["beams.csv"] = copy old_list.bytes
  app.add_beam(:wide, 0)
  new_list = format_beam_list(app.plan.value)

  is_saved = simulate(() => save(edit app, "beams.csv"))
  Disk.restart(Sim.below(9))

  expect is_saved == (app.warning is none) and is_saved != app.has_unsaved_changes()
  expect Fs.files["beams.csv"] == new_list or (not is_saved and Fs.files["beams.csv"] == old_list)
}

test "after a failed save, even the plan that was opened counts as unsaved" {
  run_as_written()
  var app = App([town(0, 0, 700)], "")
  app.add_beam(:wide, 0)
  Fs.free_bytes = 0
  expect not save(edit app, "beams.csv")
  app.undo()
  expect app.has_unsaved_changes()
}
