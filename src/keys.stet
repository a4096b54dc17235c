// What each key does on the main screen.
import extra/term_ui as ui
import extra/tui { Event, Key, Mods }
import ./app { App }
import ./saving { save }

// Shift moves a beam this many steps at once.
const stride = 5

// Steps to the east and to the north.
table direction_of(key: Key) -> (Int, Int)? {
  :left or :char('h') or :char('H')  => (-1, 0)
  :down or :char('j') or :char('J')  => (0, -1)
  :up or :char('k') or :char('K')    => (0, 1)
  :right or :char('l') or :char('L') => (1, 0)
  else                               => none
}

fn is_shifted(key: Key, mods: Mods) -> Bool { mods.has_shift or key is :char('A'..='Z') }

// Returns whether the key meant something.
pub fn handle_key(edit app: App, event: Event, path: Path) -> Bool {
  :key(key, mods) = event else return false
  if mods is not :plain | :shift { return false }
  app.warning = none

  if direction_of(key) is some((east, north)) {
    steps = if is_shifted(key, mods) { stride } else { 1 }
    app.move_beam(east * steps, north * steps)
    return true
  }

  match key {
    :tab => app.select_next(if mods.has_shift { -1 } else { 1 })
    :char('n') => app.add_beam(:narrow, app.neediest_town())
    :char('w') => app.add_beam(:wide, app.neediest_town())
    :char('+' | '=') => app.resize_beam(1)
    :char('-') => app.resize_beam(-1)
    :char('x') | :delete => app.remove_beam()
    :char('p') => app.toggle_pin()
    :char('c') => app.open_dialog(:setting(:capacity))
    :char('b') => app.open_dialog(:setting(:band_count))
    :char('g') => app.open_dialog(:setting(:separation))
    :char('t') => app.open_dialog(:towns)
    :char('?') => app.open_dialog(:help)
    :char('u') => app.undo()
    :char('r') => app.redo()
    :char('z') => app.zoom_in()
    :char('Z') => app.zoom_out()
    :char('s') => _ = save(edit app, path)
    :char('q') => if app.has_unsaved_changes() { app.open_dialog(:quit) } else { ui.quit() }
    else => return false
  }

  true
}
