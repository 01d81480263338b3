// shoot LISTING [--pairs FILE] [--changes FILE] [--chosen FILE]
//
// Loads a listing of photographs, and shows it on the terminal until the user quits. The
// files that she chose go to standard output, which may be a pipe or a file.
import cli
import io
import screen_io { ScreenIo }
import system
import terminal
import extra/term_ui as ui
import ./app { App }
import ./changes
import ./groups { Pauses }
import ./listing
import ./output
import ./pairs
import ./sheet { BadLine }
import ./shoot { Catalog, Shoot }
import ./shortlist { Shortlist }
import ./view

type Pause = Duration where it >= 0s, "can't be negative"

const usual = Pauses {}

// Browses a listing of photographs as events, scenes and bursts.
data Options {
  listing: cli.File,  // a CSV file with the columns file, camera, time, and perhaps lens and rating
  pairs: cli.File?,  // a CSV file whose columns first and second name pictures of the same moment
  changes: cli.File?,  // a CSV file whose column after names a clock's first picture after a change
  chosen: cli.File?,  // a list of files to start with chosen, one on each line
  csv: Bool,  // print each file with its picture's number, camera and true time
  event_pause: Pause = usual.event,  // a longer pause starts a new event
  scene_pause: Pause = usual.scene,  // a longer pause starts a new scene
  burst_pause: Pause = usual.burst,  // a longer pause ends a burst
}
  where burst_pause <= scene_pause <= event_pause,
    "the pauses have to grow from burst to scene to event"

Options is cli.Cli { listing as "LISTING" }

// How long the program has to finish after a signal such as SIGTERM.
const time_to_stop = 5s

type Failure { message: LogLine }

fn read_text(file: cli.File) -> Text {
  io.read_text(file.path()) catch e { fail Failure { message: "{e}" } }
}

// `cautions` gets any warning about the file that has to be given when printing.
fn read_sheet<T: Owned>(
  file: cli.File,
  edit cautions: List<Text>,
  parse: fn(Str) -> T fails BadLine,
) -> T {
  text = read_text(file)
  {
    parsed = parse(text)
    if sheet.about_long_rows(text) is some(caution) { cautions.push("In {file.text()}, {caution}") }
    parsed
  } catch bad {
    fail Failure { message: system.unquoted_line("{file.text()}, line {bad.line}: {bad.message}") }
  }
}

fn load(options: Options, edit cautions: List<Text>) -> App {
  var catalog = Catalog.new(read_sheet(options.listing, edit cautions, listing.parse))
  if options.changes is some(file) {
    read_sheet(file, edit cautions, text => changes.apply(text, edit catalog))
  }

  known = if options.pairs is some(file) {
    read_sheet(file, edit cautions, text => pairs.parse(text, catalog))
  } else {
    []
  }

  var list = Shortlist {}
  if options.chosen is some(file) {
    list = shortlist.parse(read_text(file), catalog.pictures)
    cautions.append(list.skipped.map(skipped => "In {file.text()}, {skipped.caution()}"))
  }

  pauses = Pauses {
    event: options.event_pause,
    scene: options.scene_pause,
    burst: options.burst_pause,
  }

  reference = catalog.usual_reference(known)
  App.new(Shoot.new(catalog, known, reference), pauses, list)
}

// Takes over the terminal, runs the view until it ends, and then puts the terminal back.
fn run_on_screen(edit state: App) -> ui.Ending {
  (ending, received) = terminal.take_over_output(
    () => terminal.full_screen(time_to_stop, screen => with ScreenIo = screen.io() {
      ui.run(
        edit state,
        ui.Options { uses_alt: false },
        (edit draft, edit provider) => with ui.View = edit provider { view.show(edit draft) },
      )
    })
  ) catch e {
    fail Failure { message: "can't use the terminal: {e}" }
  }

  // If a signal stopped the program, it exits by that signal once main has returned.
  if received is some(signal) { Signals.exit_with_signal(signal) }
  ending
}

fn run(options: Options) -> u8 {
  var cautions = List<Text>()
  var state = load(options, edit cautions)
  if run_on_screen(edit state) is :interrupted { return 130 }  // as a shell reports Ctrl-C
  if state.wants_printing { print_chosen(state, options.csv, cautions) }
  0
}

fn print_chosen(state: App, as_csv: Bool, about_files: [Text]) {
  whole = state.shoot.value
  positions = state.chosen.positions(whole)
  text = if as_csv {
    output.file_table(whole, positions)
  } else {
    output.file_list(whole, positions)
  }

  io.write_stdout(text) catch e {
    fail Failure { message: "the list wasn't printed in full: {e}" }
  }

  for caution in about_files + output.cautions(whole, positions) {
    Log.line("shoot: {system.unquoted_line(caution)}")
  }
}

fn main() -> u8 {
  options = cli.read<Options>("shoot") catch e { return cli.report(e) }
  run(options) catch failure { io.report(1, "shoot: {failure.message}") }
}
