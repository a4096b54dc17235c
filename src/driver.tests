// Opens a plan and types into it, for the other modules' tests. A Session runs the view with no
// terminal.
import extra/term_ui as ui
import ./app { App }
import ./layout { Layout }
import ./samples { saved_list }
import ./towns { Town }
import ./view

// Opens a list that was saved with these bands, which needn't be the best ones.
pub fn opened(towns: [Town], layout: Layout) -> App { App(copy towns, saved_list(towns, layout)) }

// Types the keys, and returns the text on the screen. The list is saved as beams.csv.
pub fn press_in(edit session: ui.Session, edit app: App, keys: Str) -> Text {
  session.send_keys(keys, uses_alt: false)
  session
    .render((edit provider) => with ui.View = edit provider { view.show(edit app, "beams.csv") })
    .text()
}

// The same, in a session of its own.
pub fn press(edit app: App, keys: Str, size: (Int, Int) = (80, 24)) -> Text {
  var session = ui.Session.new(size)
  press_in(edit session, edit app, keys)
}

pub fn single_spaced(screen: Str) -> Text { screen.words().list().join(" ") }
