// The boxes that open over the map. Each one takes every key while it's open.
import extra/term_ui as ui
import ./app { App }
import ./panels
import ./saving { save }
import ./setting { Setting }

pub fn setting_dialog(edit app: App, setting: Setting) {
  ui.dialog("setting", setting.title, () => {
    now = setting.value_in(app.plan.layout, app.selected).with_commas()
    if ui.text_input("value", edit app.typed, placeholder: now) { app.enter_setting(setting) }
    if ui.is_pressed(:escape) { app.close_dialog() }
    ui.label("Enter set  Esc cancel", style: panels.muted)
  })
}

pub fn quit_dialog(edit app: App, path: Path) {
  ui.dialog("quit", "Save the beam list before quitting?", () => {
    if ui.is_pressed(:char('s')) and save(edit app, path) { ui.quit() }
    if ui.is_pressed(:char('d')) { ui.quit() }
    if ui.is_pressed(:escape) { app.close_dialog() }
    ui.label("s save  d discard changes  Esc go back")
  })
}
