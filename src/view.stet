// What the screen shows, and what each key does.
import extra/term_ui as ui
import extra/tui { Style }
import ./app { App }
import ./course { Puzzle, puzzle_count }
import ./feedback { Paragraph, Tone }
import ./logic { Emptiness }
import ./wording { capitalized }

table setting_label(emptiness: Emptiness) -> Str {
  :may_be_empty => "Groups MAY be empty"
  :never_empty  => "Groups are NEVER empty"
}

table tone_style(tone: Tone) -> Style {
  :plain   => Style {}
  :quiet   => Style { dim: true }
  :right   => Style { color: :green, bold: true }
  :wrong   => Style { color: :red, bold: true }
  :caution => Style { color: :yellow }
}

pub fn show(edit app: App) {
  header(app)
  ui.column(padding: (1, 0), () => {
    statements(app.puzzle())
    answer_line(edit app)
    ui.separator()
    ui.scroll("feedback", takes_focus: false, () => paragraphs(commentary(app)))
  })

  ui.key_help()

  if ui.is_pressed(:up) { app.browse(:back) }
  if ui.is_pressed(:down) { app.browse(:forward) }
  if ui.is_pressed(:escape) { app.clear_draft() }
  if ui.is_pressed(:tab, help: "empty groups") { app.switch_emptiness() }
  if ui.is_pressed(:char('n'), mods: :ctrl, help: "next") { app.turn(:forward) }
  if ui.is_pressed(:char('p'), mods: :ctrl, help: "previous") { app.turn(:back) }
  if ui.is_pressed(:char('q'), mods: :ctrl, help: "quit") { ui.quit() }
}

// The setting has the top left corner, so that it's the last thing a small terminal cuts off.
fn header(app: App) {
  ui.row(style: Style { reverse: true }, () => {
    ui.label(" {setting_label(app.emptiness)} ", style: Style { bold: true })
    ui.label("Three Rings of Reasoning", align: :center, width: :fill)
    ui.label("Puzzle {app.puzzle().number}/{puzzle_count}, {app.solved_count()} solved ")
  })
}

fn statements(puzzle: Puzzle) {
  for premise in [puzzle.premises.first, puzzle.premises.second] {
    ui.text("{capitalized(puzzle.topic.say(premise))}.", style: Style { bold: true })
  }
}

fn answer_line(edit app: App) {
  placeholder = if app.is_solved() {
    "press Enter for the next puzzle, or try another answer"
  } else {
    "type what follows, and press Enter"
  }

  ui.row(gap: 1, () => {
    ui.label("So:", style: Style { bold: true })
    if ui.text_input("answer", edit app.draft, placeholder: placeholder) { app.submit() }
  })
}

fn commentary(app: App) -> List<Paragraph> {
  puzzle = app.puzzle()
  if app.problem is some(problem) { return feedback.on_problem(problem, puzzle.topic) }
  verdict = app.verdict() else return feedback.question(puzzle.topic)

  var said = feedback.on_verdict(verdict, puzzle, app.browsed)
  if app.is_close_call() {
    said.append(feedback.on_close_call(app.emptiness, verdict.is_right()))
  }

  said
}

fn paragraphs(said: [Paragraph]) {
  for paragraph in said { ui.text(paragraph.text, style: tone_style(paragraph.tone)) }
}
