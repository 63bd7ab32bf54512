// What the screen shows, and what each key does.
import extra/term_ui as ui
import extra/tui { Style }
import ./app { App }
import ./course { Puzzle }
import ./logic { Emptiness }
import ./wording { capitalized }

table setting_label(emptiness: Emptiness) -> Str {
  :may_be_empty => "Groups MAY be empty"
  :never_empty  => "Groups are NEVER empty"
}

pub fn show(edit app: App) {
  header(app)
  ui.column(padding: (1, 1), () => statements(app.puzzle()))
  ui.spacer()
  ui.key_help()

  if ui.is_pressed(:tab, help: "empty groups") { app.switch_emptiness() }
  if ui.is_pressed(:char('q'), mods: :ctrl, help: "quit") { ui.quit() }
}

// The setting has the top left corner, so that it's the last thing a small terminal cuts off.
fn header(app: App) {
  ui.row(style: Style { reverse: true }, () => {
    ui.label(" {setting_label(app.emptiness)} ", style: Style { bold: true })
    ui.label("Three Rings of Reasoning ", align: :right, width: :fill)
  })
}

fn statements(puzzle: Puzzle) {
  for premise in [puzzle.premises.first, puzzle.premises.second] {
    ui.text("{capitalized(puzzle.topic.say(premise))}.", style: Style { bold: true })
  }
}
