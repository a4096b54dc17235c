// These tests run the real main on a fake terminal. Time is simulated, so waiting takes no time.
import sockets { FakeSignals }
import system { FakeDisk, FakeEnv, FakeLog, FakeStdin, FakeStdout }
import tasks
import unix { FakeTerminal }
import ./samples { list_header, stacked_list, town_header, town_header_with_minimum }

fn disk_with_towns() -> FakeDisk {
  var disk = FakeDisk.new()
  disk.files["towns.csv"] = "{town_header}Ash,0,0,700\nBirch,500,0,40\n".into_bytes()
  disk
}

with Env = FakeEnv { vars: Map(), arguments: ["towns.csv", "beams.csv"] },
  Fs, Disk, FileInfo = disk_with_towns(),
  Log = FakeLog.new(),
  Signals = FakeSignals.new(),
  Stdin = FakeStdin { input: [], stays_open: true },
  Stdout, Console = FakeStdout.new(),
  Terminal = FakeTerminal.new()

const only_ash = "{town_header}Ash,0,0,700\n"
const list_over_ash = "{list_header}1,0,0,10,1000,A,700,4,50\n"

// The row that `n` adds first, over the towns that each test starts with.
const one_beam = "1,0,0,30,1000,A,700,4,50\n"

const report_header =
  "name,demand_mbps,minimum_mbps,served_mbps,short_mbps,below_minimum_mbps,why,beams\n"

// Beams 1 and 2 are rivals for the only band. Each is given its band and its load.
fn rival_list(first: Str, second: Str) -> Text {
  "{list_header}1,0,0,10,1000,{first},1,50\n2,40,0,10,1000,{second},1,50\n"
}

// Under `rival_list`, beam 2 would carry one Mbps more than beam 1.
const close_towns = "{town_header}Ash,0,0,199\nBirch,40,0,200\n"

fn write_list(list: Str) { Fs.files["beams.csv"] = copy list.bytes }

fn write_files(towns: Str, list: Str) {
  Fs.files["towns.csv"] = copy towns.bytes
  write_list(list)
}

fn run_with_keys(keys: Str) -> u8 {
  run_as_written()
  Stdin.after(1s, keys)
  main()
}

// Runs with no terminal, and checks that no file changes.
fn run_report() -> u8 {
  run_as_written()
  Terminal.attached = false
  Env.arguments = ["--report", "towns.csv", "beams.csv"]
  files = Fs.files
  exit_code = main()
  expect Fs.files == files
  exit_code
}

// Runs the test twice: once for the report, and once on the screen with these keys.
fn run_each_way(keys: Str) -> u8 {
  if each(true, false) { run_report() } else { run_with_keys(keys) }
}

fn was_logged(message: Str) -> Bool { Log.lines.any(line => line.contains(message)) }

// Starting and stopping

test "q quits, and the terminal is put back" {
  // If the q were lost, the program would rightly keep running.
  run_as_written()
  Stdin.after(1s, "q")
  expect main() == 0 and Terminal.mode is :normal
  expect Stdout.out.contains("Birch") and not Fs.files.has("beams.csv")
}

test "the program says so if there's no terminal" {
  Terminal.attached = false
  expect main() == 1 and was_logged("can't use the terminal")
}

test "Escape at the question before quitting goes back to the plan, with nothing lost" {
  Stdin.after(2s, "\x1b")
  Stdin.after(3s, "sq")
  expect run_with_keys("nq") == 0 and Fs.files["beams.csv"] == "{list_header}{one_beam}"
}

test "Ctrl-C isn't a success" {
  run_as_written()
  Stdin.after(1s, "\x03")
  expect main() == 130
}

test "Ctrl-C prints unsaved work, and leaves the file alone" {
  expect run_with_keys("n\x03") == 130
  expect Stdout.out.contains(one_beam) and not Fs.files.has("beams.csv")
}

test "Ctrl-C prints nothing once the work is saved" {
  expect run_with_keys("ns\x03") == 130 and not Stdout.out.contains(list_header)
}

test "the terminal is put back after SIGTERM" {
  run_as_written()
  Signals.after(1s, :term)
  _ = main()
  expect Terminal.mode is :normal and Signals.exit_signal == :term
}

test "a signal prints unsaved work, and leaves the file alone" {
  Signals.after(2s, each(:term, :hup))
  expect run_with_keys("n") == 130 and Signals.exit_signal is not none
  expect Stdout.out.contains("{list_header}{one_beam}") and not Fs.files.has("beams.csv")
}

// Reading the files

test "a file that can't be used is reported and left alone" {
  run_as_written()
  (name, contents, message) = each(
    ("towns.csv", copy town_header, "lists no towns"),
    ("towns.csv", "{town_header}Ash,0,0,lots\n", "line 2"),
    ("beams.csv", "shopping list", "aren't those of a beam list"),
  )
  Fs.files[name] = copy contents.bytes
  expect main() == 1 and was_logged(message) and Fs.files[name] == contents
}

test "a beam list that can't be read isn't taken for an empty one" {
  run_as_written()
  Fs.files["beams.csv"] = [0xff, 0xfe]
  Stdin.after(1s, "nsq")
  expect main() == 1 and was_logged("can't read the beam list")
  expect Fs.files["beams.csv"] == [0xff, 0xfe]
}

const blank_row = ",,,,,,,,\n"

test "a list with blank rows opens, and a save leaves them out" {
  write_files(only_ash, "{list_header}{blank_row}1,0,0,10,1000,A,700,4,50\n{blank_row}")
  Stdin.after(2s, "\x03")
  expect run_with_keys("sq") == 0 and Fs.files["beams.csv"] == list_over_ash
}

test "a row that's partly filled is refused by its own line, after a blank one" {
  write_list("{list_header}{blank_row},0,0,10,1000,A,700,4,50\n")
  expect run_with_keys("q") == 1 and was_logged("on line 3")
}

// The column of minimums

// One beam that's too small for Ash and Birch, whose rows end with these cells.
fn write_minimums(headings: Str, ash: Str = "600", birch: Str = "0") {
  write_files(
    "name,x_km,y_km,demand_mbps,{headings}\nAsh,0,0,1000,{ash}\nBirch,1,0,500,{birch}\n",
    "{list_header}1,0,0,10,600,A,600,1,50\n",
  )
}

test "a bad minimum is refused by its column and line, with or without the report" {
  write_files("{town_header_with_minimum}Ash,0,0,100,{each("101", "-1", "1.5")}\n", list_over_ash)
  expect run_each_way("q") == 1 and was_logged("minimum_mbps") and was_logged("line 2")
  expect Stdout.out == ""
}

test "a misspelled heading for the minimums is refused, with or without the report" {
  heading = each("Minimum_Mbps", "MINIMUM", "Promised minimum (Mbps)")
  write_minimums(heading)
  expect run_each_way("q") == 1 and was_logged(heading) and was_logged("minimum_mbps")
  expect Stdout.out == ""
}

test "another column about minimums is ignored, if the right one is there" {
  write_minimums("minimum_mbps,old_minimum", "600,0", "0,500")
  expect run_report() == 0
  expect Stdout.out
    == "{report_header}Ash,1000,600,600,400,0,beams full,1A:600\nBirch,500,0,0,500,0,beams full,\n"
}

test "a heading that doesn't have the word minimum goes unnoticed" {
  write_minimums("min_mbps")
  expect run_report() == 0
  expect Stdout.out == report_header + """
    Ash,1000,0,400,600,0,beams full,1A:400
    Birch,500,0,200,300,0,beams full,1A:200

    """
}

// The bands that a list opens with

test "a saved list opens as it was, and the first edit finds better bands" {
  poor = "{list_header}1,500,0,300,90,A,40,1,0\n2,0,0,300,90,none,0,1,0\n"
  write_list(poor)
  expect run_with_keys("sq") == 0 and Fs.files["beams.csv"] == poor
  expect run_with_keys("ksq") == 0
  expect Fs.files["beams.csv"] == "{list_header}1,500,10,300,90,none,0,1,0\n2,0,0,300,90,A,90,1,0\n"
}

test "a list whose loads are out of date opens as unsaved, and keeps its bands until an edit" {
  write_files(close_towns, rival_list("A,900", "none,0"))
  (keys, saved) = each(
    ("", rival_list("A,199", "none,0")),
    ("c999\r", rival_list("none,0", "A,200").replace("1,0,0,10,1000", "1,0,0,10,999")),
    ("c999\ru", rival_list("A,199", "none,0")),
  )
  Stdin.after(2s, "sq")
  expect run_with_keys(keys) == 0 and Fs.files["beams.csv"] == saved
  expect Stdout.out.contains("(unsaved)")
}

test "a list keeps its bands when a spreadsheet writes it in another form" {
  saved = rival_list("A,900", "none,0")
  write_files(
    "{town_header_with_minimum}Ash,0,0,900,\nBirch,40,0,200,200\n",
    each(
      saved.replace("\n", "\r\n"),
      copy saved.trim_end(),
      "\u{feff}{saved}",
      rival_list("A,", "none,"),
    ),
  )
  expect run_report() == 0
  expect Stdout.out
    == "{report_header}Ash,900,0,900,0,0,,1A:900\nBirch,200,200,0,200,200,no band,\n"
}

test "a list that was edited to break the rules is put right" {
  write_list("{list_header}1,500,0,300,90,A,999,1,0\n2,0,0,300,90,A,999,1,0\n")
  expect run_with_keys("qs") == 0
  expect Fs.files["beams.csv"] == "{list_header}1,500,0,300,90,none,0,1,0\n2,0,0,300,90,A,90,1,0\n"
}

test "better bands are looked for on opening if one is blank, or they break a rule" {
  (first, second) = each(("A", ""), ("A", "A"), ("none", "none"), ("B", "none"))
  write_files(close_towns, rival_list("{first},900", "{second},0"))
  expect run_with_keys("sq") == 0 and Fs.files["beams.csv"] == rival_list("none,0", "A,200")
}

// Editing and saving

test "a saved plan can be opened and carried on" {
  expect run_with_keys(each("nsq", "nqs", "nshqd")) == 0
  expect Fs.files["beams.csv"] == "{list_header}{one_beam}"
  expect run_with_keys("wg400\rsq") == 0
  expect Fs.files["beams.csv"]
    == "{list_header}1,0,0,30,1000,A,700,4,400\n2,500,0,80,1000,B,40,4,400\n"
}

test "the bands and the separation are saved even while there are no beams" {
  expect run_with_keys(each("b1\rg600\rsq", "b1\rg600\rqs", "nb1\rg600\rxsq")) == 0
  expect run_with_keys("nnsq") == 0
  expect Fs.files["beams.csv"]
    == "{list_header}1,0,0,30,1000,A,700,1,600\n2,500,0,30,1000,none,0,1,600\n"
}

const row_of_towns = "{town_header}Ash,0,0,100\nBirch,50,0,500\nCedar,100,0,900\nDale,150,0,900\n"

test "an edit doesn't cut off a town two beams away, for no gain" {
  write_files(
    row_of_towns,
    list_header + """
      1,0,0,10,1000,none,0,1,50
      2,50,0,10,1000,A,500,1,50
      3,100,0,10,1000,none,0,1,50
      4,150,0,10,1000,A,900,1,50
      """,
  )
  expect run_with_keys("\tc50\rsq") == 0
  expect Fs.files["beams.csv"] == list_header + """
    1,0,0,10,1000,A,100,1,50
    2,50,0,10,50,none,0,1,50
    3,100,0,10,1000,none,0,1,50
    4,150,0,10,1000,A,900,1,50

    """
}

test "a failed save is reported, keeps the old list and doesn't quit" {
  write_list("{list_header}{one_beam}")
  Fs.free_bytes = 0
  Stdin.after(2s, "\x03")
  expect run_with_keys("wqs") == 130
  expect Stdout.out.contains("Not saved") and Fs.files["beams.csv"] == "{list_header}{one_beam}"
}

// Changes to the list from outside

const added_row = "2,200,0,10,500,,,4,50\n"

// Starts with Ash as the only town. Between the two runs of keys, someone adds a row to the list.
fn run_with_outside_edit(earlier_keys: Str, later_keys: Str) -> u8 {
  write_files(only_ash, list_over_ash)
  Stdin.after(3s, later_keys)
  (exit_code, _) = tasks.all(
    () => run_with_keys(earlier_keys),
    () => {
      _ = tasks.sleep(2s)
      Fs.files["beams.csv"].extend(added_row)
    },
  )

  exit_code
}

test "a save keeps a beam that was added to the list from outside" {
  Stdin.after(4s, "\x03")
  exit_code = run_with_outside_edit("c500\r", each("s", "qs"))
  expect Fs.files["beams.csv"] == list_over_ash + added_row
  expect exit_code == 130 and Stdout.out.contains("changed outside the program")
}

test "o overwrites an outside change, and then q quits at once" {
  Stdin.after(4s, "soq")
  expect run_with_outside_edit("", "s\x1b") == 0 and Fs.files["beams.csv"] == list_over_ash
}

test "o overwrites an outside change and quits, if the save came from quitting" {
  expect run_with_outside_edit("c500\r", "qso") == 0
  expect Fs.files["beams.csv"] == "{list_header}1,0,0,10,500,A,500,4,50\n"
}

test "an interruption prints the list that an outside change kept from being saved" {
  if each(true, false) { Stdin.after(4s, "\x03") } else { Signals.after(4s, :term) }
  expect run_with_outside_edit("c500\r", each("qs", "qs\x1b")) == 130
  expect Stdout.out.contains("{list_header}1,0,0,10,500,A,500,4,50\n")
  expect Fs.files["beams.csv"] == list_over_ash + added_row
}

// The report

test "the report has a row for each town, and exits with 0 though minimums aren't met" {
  rows = "Ash,0,0,1000,600\nBirch,1,0,500,\nCedar,2,0,100,100\n\"Dale, Upper\",500,0,40,10\n"
  write_files(
    "{town_header_with_minimum}{rows}",
    "{list_header}1,0,0,10,350,{each("A,350", ",")},4,50\n",
  )
  expect run_report() == 0 and Log.lines.is_empty()
  expect Stdout.out == report_header + """
    Ash,1000,600,300,700,300,beams full,1A:300
    Birch,500,0,0,500,0,beams full,
    Cedar,100,100,50,50,50,beams full,1A:50
    "Dale, Upper",40,10,0,40,10,no beam,

    """
}

test "the report has the bands that the screen would open with" {
  (first, second, rows) = each(
    ("A,900", "none,0", "Ash,900,0,900,0,0,,1A:900\nBirch,200,100,0,200,100,no band,\n"),
    (",", ",", "Ash,900,0,0,900,0,no band,\nBirch,200,100,200,0,0,,2A:200\n"),
  )
  write_files(
    "{town_header_with_minimum}Ash,0,0,900,\nBirch,40,0,200,100\n",
    rival_list(first, second),
  )
  expect run_report() == 0 and Stdout.out == report_header + rows
}

test "the report has a saved list's own bands, though a town's demand has fallen" {
  write_files(close_towns, rival_list("A,900", "none,0"))
  expect run_report() == 0
  expect Stdout.out == "{report_header}Ash,199,0,199,0,0,,1A:199\nBirch,200,0,0,200,0,no band,\n"
}

test "the report refuses a beam list that's missing or bad" {
  if each(true, false) { write_list("shopping list") }
  expect run_report() == 1 and was_logged("can't read the beam list") and Stdout.out == ""
}

test "the report takes a blank beam list as a plan with no beams" {
  write_list("")
  expect run_report() == 0
  expect Stdout.out == "{report_header}Ash,700,0,0,700,0,no beam,\nBirch,40,0,0,40,0,no beam,\n"
}

test "the report goes by the beams' numbers, and not by their order in the list" {
  write_files("{town_header}Ash,0,0,3600\n", stacked_list)
  expect run_report() == 0
  expect Stdout.out == "{report_header}Ash,3600,0,3600,0,0,,3C:1300 9B:1200 10A:1100\n"
}

test "a report that can't be printed is a failure" {
  write_files("{town_header}Ash,0,0,3600\n", stacked_list)
  Stdout.lost = true
  expect run_report() == 1 and was_logged("can't print the report")
}

// Pins

const typed_pin = rival_list("A,", "a*,")
const saved_pin = rival_list("none,0", "A*,200")
const rival_towns = "{town_header_with_minimum}Ash,0,0,900,600\nBirch,40,0,200,\n"

test "a pin that's typed by hand outranks a minimum, and is saved" {
  write_files(rival_towns, each(typed_pin, saved_pin))
  expect run_with_keys("sq") == 0 and Fs.files["beams.csv"] == saved_pin
}

test "the report follows the pins, and has no star" {
  write_files(rival_towns, each(typed_pin, saved_pin))
  expect run_report() == 0
  expect Stdout.out
    == "{report_header}Ash,900,600,0,900,600,no band,\nBirch,200,0,200,0,0,,2A:200\n"
}

test "a list with a bad star, or pins that can't be kept, is refused with or without the report" {
  (first, second, message) = each(
    (each("*", "none*", "*A", "A**"), "", "beam 1 needs a letter"),
    ("A*", "a*", "beams 1 and 2 are both pinned to A, and would be too close"),
    ("A", "E*", "beam 2 is pinned to E, so there have to be 5 bands or more"),
  )
  list = "{list_header}1,0,0,10,1000,{first},,4,50\n2,40,0,10,1000,{second},,4,50\n"
  write_list(list)
  expect run_each_way("sq") == 1 and was_logged(message)
  expect Stdout.out == "" and Fs.files["beams.csv"] == list
}
