import file_details
import sim
import system { FakeDisk }
import ./samples { town }

with Fs, Disk, FileInfo, FileControl = FakeDisk.new()

test "whatever fails, the file holds a whole list, and the new one if the screen says so" {
  old_list = format_beam_list(App([town(0, 0, 700)], "").plan.value)
  var app = App([town(0, 0, 700)], old_list)
  Fs.files["beams.csv"] = copy old_list.bytes
  app.add_beam(:wide, 0)
  new_list = format_beam_list(app.plan.value)

  is_saved = simulate(() => save(edit app, "beams.csv"))
  Disk.restart(Sim.below(9))

  // If the file can't be read, the screen asks whether to overwrite it.
  is_asking = app.dialog == :overwrite(then_quits: false)
  if is_asking { expect Fs.files["beams.csv"] == old_list }
  expect is_saved == (app.warning is none and not is_asking)
  expect is_saved != app.has_unsaved_changes()
  expect Fs.files["beams.csv"] == new_list or (not is_saved and Fs.files["beams.csv"] == old_list)
}

test "after a failed save, even the plan that was opened counts as unsaved" {
  run_as_written()
  var app = App([town(0, 0, 700)], "")
  app.add_beam(:wide, 0)
  Fs.free_bytes = 0
  expect not save(edit app, "beams.csv")
  app.undo()
  expect app.has_unsaved_changes()
}

test "a save asks about anything that's there but can't be read, and doesn't wait for a pipe" {
  run_as_written()
  var app = App([town(0, 0, 700)], "")
  match each(0..3) {
    0 => file_details.make_pipe("beams.csv", 0x1b6)
    1 => io.make_folders("beams.csv")
    else => (Fs.files["beams.csv"], Fs.denied) = ([], ["beams.csv"])
  }

  expect not save(edit app, "beams.csv") and app.dialog == :overwrite(then_quits: false)
}

test "of two planners who share a list, each is asked before replacing the other's save" {
  run_as_written()
  var first = App([town(0, 0, 700)], ""), second = App([town(0, 0, 700)], "")
  first.add_beam(:wide, 0)
  second.add_beam(:narrow, 0)
  expect save(edit first, "beams.csv") and not save(edit second, "beams.csv")
  expect Fs.files["beams.csv"] == format_beam_list(first.plan.value)
  expect overwrite(edit second, "beams.csv") and not save(edit first, "beams.csv")
  expect Fs.files["beams.csv"] == format_beam_list(second.plan.value)
}
