// patchwork [--report] TOWNS BEAMS
//
// Plans satellite beams over a map of towns, on the terminal.
import cli
import io
import screen_io { ScreenIo }
import terminal
import extra/term_ui as ui
import ./app { App }
import ./beam_list { format_beam_list }
import ./csv_report { format_report }
import ./saving { read_beam_list }
import ./towns { parse_towns }
import ./view
import ./dialogs

// Only saving writes a file.
claim never uses files except [io.read_text, io.stat, saving.overwrite]

// It looks at the file first, unless the planner has been asked.
claim never uses saving.overwrite except [saving.save, dialogs.overwrite_dialog]

// Plans satellite beams over a map of towns.
data Options {
  // a CSV file with the columns name, x_km, y_km, demand_mbps and maybe minimum_mbps
  towns: cli.File,
  beams: cli.File,  // the beam list, which is opened if it exists
  report: Bool,     // print what each town is served, as CSV, and exit
}

Options is cli.Cli { towns as "TOWNS", beams as "BEAMS" }

// How long the program has to finish after a signal such as SIGTERM.
const time_to_stop = 5s

type Failure { message: LogLine }

fn load(options: Options) -> App {
  towns = parse_towns(io.read_text(options.towns.path())) catch e {
    fail Failure { message: "can't read the towns: {e}" }
  }

  if towns.is_empty() { fail Failure { message: "{options.towns} lists no towns" } }

  // A report on a list that's missing would say that nobody is served.
  path = options.beams.path()
  App(towns, if options.report { io.read_text(path) } else { read_beam_list(path) }) catch e {
    fail Failure { message: "can't read the beam list: {e}" }
  }
}

// Takes over the terminal, runs the view until it ends, and then puts the terminal back.
fn run_on_screen(edit app: App, path: Path) -> ui.Ending {
  (ending, received) = terminal.full_screen(time_to_stop, screen => with ScreenIo = screen.io() {
    ui.run(
      edit app,
      ui.Options { uses_mouse: false, uses_alt: false },
      (edit draft, edit provider) => with ui.View = edit provider { view.show(edit draft, path) },
    )
  }) catch e {
    fail Failure { message: "can't use the terminal: {e}" }
  }

  // If a signal stopped the program, it exits by that signal once main has returned.
  if received is some(signal) { Signals.exit_with_signal(signal) }
  ending
}

fn print_report(app: App) {
  claim never uses files

  io.write_stdout(format_report(app.plan.value)) catch e {
    fail Failure { message: "can't print the report: {e}" }
  }
}

fn run(options: Options) -> u8 {
  claim if options.report { run_on_screen never called and io.save never called }

  var app = load(options)
  if options.report {
    print_report(app)
    return 0
  }

  if run_on_screen(edit app, options.beams.path()) is :quit { return 0 }

  // Nobody was asked whether to save, so this neither overwrites the file nor drops the work.
  if app.has_unsaved_changes() {
    Log.line("patchwork: interrupted, so the unsaved beam list is printed instead")
    Console.print(format_beam_list(app.plan.value).trim_end())
  }

  130  // as a shell reports Ctrl-C
}

fn main() -> u8 {
  options = cli.read<Options>("patchwork") catch e { return cli.report(e) }
  run(options) catch failure { io.report(1, "patchwork: {failure.message}") }
}
