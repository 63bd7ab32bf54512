// rings
//
// Runs the logic tutor on the terminal until the student quits.
import cli
import io
import screen_io { ScreenIo }
import terminal
import extra/term_ui as ui
import ./app { App }
import ./course { BuiltInNumber }
import ./view

// A logic tutor. Type what follows from two statements, and see it proved or refuted.
data Options {
  puzzle: BuiltInNumber = 1,  // start at this puzzle
  never_empty: Bool,          // start with the setting that every group has a member
}

Options is cli.Cli

// How long the program has to finish after a signal such as SIGTERM.
const time_to_stop = 5s

// Takes over the terminal, runs the view until it ends, and then puts the terminal back.
fn run_on_screen(edit app: App) -> ui.Ending {
  (ending, received) = terminal.full_screen(time_to_stop, screen => with ScreenIo = screen.io() {
    ui.run(edit app, (edit draft, edit provider) => with ui.View = edit provider {
      view.show(edit draft)
    })
  })

  // If a signal stopped the program, it exits by that signal once main has returned.
  if received is some(signal) { Signals.exit_with_signal(signal) }
  ending
}

fn main() -> u8 {
  options = cli.read<Options>("rings") catch e { return cli.report(e) }
  var app = App(options.puzzle, if options.never_empty { :never_empty } else { :may_be_empty })
  ending = run_on_screen(edit app) catch e {
    return io.report(1, "rings: can't use the terminal: {e}")
  }

  match ending {
    :quit => 0
    :interrupted => 130  // as a shell reports Ctrl-C
  }
}
