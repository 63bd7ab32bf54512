// A Session runs the view with no terminal.

const up = "\x1b[A"
const down = "\x1b[B"
const escape = "\x1b"

// Returns the text on the screen after these keys are typed.
fn screen_after(keys: Str, size: (Int, Int) = (80, 24)) -> Text {
  var app = App.new(), session = ui.Session.new(size)
  session.send_keys(keys, uses_alt: false)
  render(edit session, edit app)
}

fn render(edit session: ui.Session, edit app: App) -> Text {
  session.render((edit provider) => with ui.View = edit provider { show(edit app) }).text()
}

test "the screen shows both statements" {
  expect screen_after("").contains("All bakers are singers.")
  expect screen_after("").contains("Some singers are tall.")
}

test "Tab switches the setting, and switches it back" {
  expect screen_after("").starts_with(" Groups MAY be empty")
  expect screen_after("\t").starts_with(" Groups are NEVER empty")
  expect screen_after("\t\t").starts_with(" Groups MAY be empty")
}

test "a mistaken conclusion gets a cast, who are checked against all three statements" {
  screen = screen_after("some bakers are tall\r")
  for line in [
    "✗ It doesn't follow that some bakers are tall.",
    "Ada: not a baker, a singer, tall",
    "Bo: a baker, a singer, not tall",
    "True: all bakers are singers (Bo is).",
    "True: some singers are tall (Ada is).",
    "False: some bakers are tall (Bo isn't).",
  ] {
    expect screen.contains(line)
  }
}

test "when nothing follows, the arrows go through a world for each conclusion" {
  expect screen_after("nothing\r").contains("✓ Right: nothing follows.")
  expect screen_after("nothing\r").contains("False: all bakers are tall")
  expect screen_after("nothing\r{down}{down}").contains("False: no bakers are tall")
  expect screen_after("nothing\r{up}").contains("World 8 of 8")
}

test "a slip is left to be corrected, and hides the last verdict" {
  typed = "nothing\rsome bakers are tal\r"
  screen = screen_after(typed)
  expect screen.contains("So: some bakers are tal") and screen.contains("no group called “tal”")
  expect not screen.contains("✓")
  expect screen_after("{typed}l\r").contains("✗ It doesn't follow")
  expect screen_after("{typed}{escape}") == screen_after("nothing\r")
}

test "an ambiguous answer gets a question" {
  expect screen_after("all bakers are not tall\r").contains("could mean “no bakers are tall” or")
}
