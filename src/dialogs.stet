// The boxes that open over the map. Each one takes every key while it's open.
import extra/term_ui as ui
import extra/tui { Style }
import ./app { App }
import ./map { Supply }
import ./panels
import ./saving { overwrite, save }
import ./setting { Setting }

pub fn setting_dialog(edit app: App, setting: Setting) {
  ui.dialog("setting", setting.title, () => {
    now = setting.value_in(app.plan.layout, app.selected).with_commas()
    if ui.text_input("value", edit app.typed, placeholder: now) { app.enter_setting(setting) }
    if ui.is_pressed(:escape) { app.close_dialog() }
    ui.label("Enter set  Esc cancel", style: panels.muted)
  })
}

pub fn quit_dialog(edit app: App, path: Path) {
  ui.dialog("quit", "Save the beam list before quitting?", () => {
    if ui.is_pressed(:char('s')) and save(edit app, path) { ui.quit() }
    if ui.is_pressed(:char('d')) { ui.quit() }
    if ui.is_pressed(:escape) { app.close_dialog() }
    ui.label("s save  d discard changes  Esc go back")
  })
}

// If the save fails, this stays open, so that it can be tried again.
pub fn overwrite_dialog(edit app: App, path: Path, then_quits: Bool) {
  claim before overwrite(_, _) { last ui.is_pressed(:char('o')) returned true }

  ui.dialog("overwrite", "Overwrite the beam list?", () => {
    if ui.is_pressed(:char('o')) and overwrite(edit app, path) {
      if then_quits { ui.quit() } else { app.close_dialog() }
    }

    if ui.is_pressed(:escape) { app.close_dialog() }
    ui.text("The beam list was changed outside the program.")
    ui.label(
      if then_quits { "o overwrite and quit  Esc go back" } else { "o overwrite  Esc go back" }
    )
  })
}

const key_guide: List<(Text, Text)> = [
  ("n w", "add a narrow or wide beam where it's most needed"),
  ("Tab", "select the next beam (Shift: the one before)"),
  ("arrows hjkl", "move it a step (Shift: five steps)"),
  ("+ -", "widen or narrow it"),
  ("c", "set its capacity"),
  ("p", "pin it to its band, or unpin it"),
  ("x", "remove it"),
  ("b", "set the number of bands"),
  ("g", "set the separation, or gap, needed to share a band"),
  ("z Z", "zoom in or out, for shorter or longer steps"),
  ("t", "list the towns"),
  ("u r", "undo or redo"),
  ("s", "save the beam list"),
  ("q", "quit"),
]

pub fn help_dialog(edit app: App) {
  ui.dialog("help", "Keys", width: :fixed(68), () => {
    for (keys, meaning) in key_guide {
      ui.row(() => {
        ui.label(keys, style: Style { bold: true }, width: :fixed(13))
        ui.label(meaning)
      })
    }

    ui.separator()
    ui.row(gap: 2, () => {
      for supply in Supply.all { ui.label("{supply.mark} {supply.meaning}") }
    })

    ui.label("3B beam 3, on band B   3B* pinned   3! no band   [3B] selected")
    ui.label("Esc close", style: panels.muted)
    if ui.is_pressed(:escape) or ui.is_pressed(:char('?')) or ui.is_pressed(:char('q')) {
      app.close_dialog()
    }
  })
}
