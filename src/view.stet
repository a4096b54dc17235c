// How the screen is laid out.
import tasks
import extra/term_ui as ui
import ./app { App }
import ./dialogs
import ./keys { handle_key }
import ./map { draw_map }
import ./panels
import ./towns_dialog { towns_dialog }
import ./viewport { Viewport }

const min_sidebar_width = 32
const key_hints = "n/w add  arrows move  +/- size  Tab next  t towns  s save  q quit  ? more"

// This runs again after every key, so change the state only inside a handler. `path` is where the
// beam list is saved.
pub fn show(edit app: App, path: Path) {
  // After a signal there's no time for the keys that are still waiting.
  if tasks.is_canceled() { return }

  ui.intercept_keys(event => app.dialog is none and handle_key(edit app, event, path))

  panels.summary(app.plan.value)
  ui.row(height: :fill, () => {
    map_panel(app)
    sidebar_width = max(min_sidebar_width, panels.beam_table_width(app.plan.value))
    ui.column(width: :fixed(sidebar_width), () => {
      panels.beam_table(app.plan.value, app.selected)
      panels.short_table(app.plan.value)
    })
  })

  ui.column(padding: (1, 0), () => {
    panels.beam_details(app.plan.value, app.selected)
    if app.warning is some(warning) {
      ui.text(warning, style: panels.alarm)
    } else {
      ui.label(key_hints, style: panels.muted)
    }
  })

  dialog = app.dialog else return
  match dialog {
    :setting(setting) => dialogs.setting_dialog(edit app, setting)
    :towns => towns_dialog(edit app)
    :help => dialogs.help_dialog(edit app)
    :quit => dialogs.quit_dialog(edit app, path)
    :overwrite(then_quits) => dialogs.overwrite_dialog(edit app, path, then_quits)
  }
}

fn map_panel(app: App) {
  unsaved = if app.has_unsaved_changes() { " (unsaved)" } else { "" }
  ui.panel(
    "Map ×{1 << app.zoom}, step {app.step()} km{unsaved}",
    width: :fill,
    () => ui.canvas((edit frame) => {
      if frame.columns == 0 or frame.rows == 0 { return }
      focus = app.selected_beam()?.spot.center
      viewport = Viewport(app.region, app.zoom, focus, frame.columns, frame.rows)
      draw_map(edit frame, app.plan.value, app.selected, viewport)
    }),
  )
}
