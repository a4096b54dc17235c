import tasks
import ./samples { town }

test "an edit, an undo or a redo that a signal cuts short changes nothing" {
  var app = App([town(0, 0, 700), town(500, 0, 40)], "")
  app.add_beam(:narrow, 0)
  app.add_beam(:wide, 1)
  app.undo()
  before = app

  step = each(0..3)
  tasks.limit_waits(0s, () => match step {
    0 => app.add_beam(:wide, 1)
    1 => app.undo()
    else => app.redo()
  })

  expect app == before
}
