// rings
//
// Runs the logic tutor on the terminal until the student quits.
import cli
import io
import screen_io { ScreenIo }
import terminal
import extra/term_ui as ui
import ./app { App }
import ./course { Puzzle }
import ./logic { Emptiness }
import ./sheet
import ./view

// A logic tutor. Type what follows from two statements, and see it proved or refuted.
data Options {
  sheet: cli.File?,   // use this worksheet's puzzles in place of the built-in ones
  puzzle: Int = 1,    // start at this puzzle
  never_empty: Bool,  // start with the setting that every group has a member
}

Options is cli.Cli { sheet as "--sheet FILE" }

// How long the program has to finish after a signal such as SIGTERM.
const time_to_stop = 5s

// Takes over the terminal, runs the view until it ends, and then puts the terminal back.
fn run_on_screen(edit app: App) -> ui.Ending {
  (ending, received) = terminal.full_screen(time_to_stop, screen => with ScreenIo = screen.io() {
    ui.run(edit app, (edit draft, edit provider) => with ui.View = edit provider {
      view.show(edit draft)
    })
  })

  // If a signal stopped the program, it exits by that signal once main has returned.
  if received is some(signal) { Signals.exit_with_signal(signal) }
  ending
}

// If the sheet can't be used, this says why and returns none.
fn load_sheet(file: cli.File) -> List<Puzzle>? {
  contents = io.read(file.path(), sheet.max_bytes) catch e {
    io.print_error(
      if e.reason is :too_large {
        "rings: {file.text()}: a sheet can't be over 1 MB"
      } else {
        "rings: {e.unquoted()}"
      }
    )
    return none
  }

  sheet.read_puzzles(contents) catch error {
    match error {
      :no_puzzles => io.print_error("rings: {file.text()}: there are no puzzles in it")
      :bad_lines(lines) => for line in lines {
        io.print_error("rings: line {line.number}: {line.reason}")
      }
    }

    return none
  }
}

fn main() -> u8 {
  options = cli.read<Options>("rings") catch e { return cli.report(e) }
  puzzles = if options.sheet is some(file) {
    load_sheet(file) else return 1
  } else {
    course.built_in
  }

  if not 1 <= options.puzzle <= puzzles.size {
    return cli.report(cli.invalid("rings", "--puzzle must be 1 to {puzzles.size}"))
  }

  emptiness: Emptiness = if options.never_empty { :never_empty } else { :may_be_empty }
  var app = App(options.puzzle, emptiness, puzzles)
  ending = run_on_screen(edit app) catch e {
    return io.report(1, "rings: can't use the terminal: {e}")
  }

  match ending {
    :quit => 0
    :interrupted => 130  // as a shell reports Ctrl-C
  }
}
