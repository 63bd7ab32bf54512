// Runs the tutor with no terminal, for any test that presses keys and looks at the screen.
import unicode
import extra/term_ui as ui
import extra/tui { Frame }
import ./app { App }
import ./course { BuiltInNumber }
import ./logic { Emptiness }
import ./view

const usual_size = (80, 24)

// On a screen of the usual size, the rings have this many columns, and the words have the rest.
const ring_columns = 37

pub data Tutor { app: App, session: ui.Session }

pub fn Tutor.new(
  puzzle: BuiltInNumber,
  emptiness: Emptiness = :may_be_empty,
  size: (Int, Int) = usual_size,
) -> Tutor {
  Tutor { app: App(puzzle, emptiness), session: ui.Session.new(size) }
}

// Returns what's drawn once the keys have been handled.
pub fn Tutor.press(edit self, keys: Str) -> Frame {
  @session.send_keys(keys, uses_alt: false)
  @frame()
}

// This is quicker than pressing each of the answer's keys.
pub fn Tutor.answer(edit self, typed: Str) -> Frame {
  @app.draft = typed
  @app.submit()
  @frame()
}

pub fn Tutor.frame(edit self) -> Frame {
  @session.render((edit provider) => with ui.View = edit provider { view.show(edit @app) })
}

pub fn frame_after(keys: Str, puzzle: BuiltInNumber = 1, size: (Int, Int) = usual_size) -> Frame {
  var tutor = Tutor(puzzle, size: size)
  tutor.press(keys)
}

pub fn screen_after(keys: Str, puzzle: BuiltInNumber = 1, size: (Int, Int) = usual_size) -> Text {
  frame_after(keys, puzzle, size).text()
}

// All of a screen's words, for one that has no rings.
pub fn words_after(keys: Str) -> Text { single_spaced(screen_after(keys)) }

// The words beside the rings on a screen of the usual size, joined into one line.
pub fn prose(screen: Str) -> Text {
  single_spaced(body_rows(screen).map(row => row.trim_prefix(ring_part(row))).join(" "))
}

pub fn rings_in(screen: Str) -> List<Text> {
  body_rows(screen).map(row => ring_part(row).pad_end(ring_columns))
}

pub fn single_spaced(text: Str) -> Text { text.words().list().join(" ") }

// The rows between the separator and the list of keys.
fn body_rows(screen: Str) -> List<Str> { screen.lines()[5..23] }

fn ring_part(row: Str) -> Text { unicode.truncate(row, ring_columns, "") }
