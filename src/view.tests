// A Session runs the view with no terminal.

// Returns the text on the screen after these keys are typed.
fn screen_after(keys: Str, size: (Int, Int) = (80, 24)) -> Text {
  var app = App.new(), session = ui.Session.new(size)
  session.send_keys(keys, uses_alt: false)
  render(edit session, edit app)
}

fn render(edit session: ui.Session, edit app: App) -> Text {
  session.render((edit provider) => with ui.View = edit provider { show(edit app) }).text()
}

test "the screen shows both statements" {
  expect screen_after("").contains("All bakers are singers.")
  expect screen_after("").contains("Some singers are tall.")
}

test "Tab switches the setting, and switches it back" {
  expect screen_after("").starts_with(" Groups MAY be empty")
  expect screen_after("\t").starts_with(" Groups are NEVER empty")
  expect screen_after("\t\t").starts_with(" Groups MAY be empty")
}
