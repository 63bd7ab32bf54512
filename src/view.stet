// What the screen shows, and what each key does.
import extra/term_ui as ui
import extra/tui { Style }
import ./app { App }
import ./course { Puzzle }
import ./diagram
import ./feedback { Paragraph, Tone }
import ./help
import ./logic { Emptiness }
import ./picture { Picture }
import ./rings
import ./scene { Scene }
import ./supplied { Sentence }
import ./titles { Titles }
import ./wording { capitalized, phrase }

// The words need this much room beside the rings, which only grow once the words have plenty.
const min_text_columns = 34
const roomy_text_columns = 43

table setting_label(emptiness: Emptiness) -> Str {
  :may_be_empty => "Groups MAY be empty"
  :never_empty  => "Groups are NEVER empty"
}

table tone_style(tone: Tone) -> Style {
  :plain   => Style {}
  :right   => Style { color: :green, bold: true }
  :wrong   => Style { color: :red, bold: true }
  :caution => Style { color: :yellow }
}

pub fn show(edit app: App) {
  header(app)
  ui.column(padding: (1, 0), () => {
    if app.entry is some(entry) {
      entry_lines(edit app, entry.first)
    } else {
      statements(app.puzzle())
      answer_line(edit app)
    }

    ui.separator()
    if app.is_help_open {
      ui.scroll("help", takes_focus: false, () => paragraphs(help.page))
    } else if app.entry is some(entry) {
      ui.scroll(
        "entry",
        takes_focus: false,
        () => paragraphs(feedback.on_entry(entry.statement_error)),
      )
    } else {
      ui.with_size((columns, rows) => body(app, columns, rows))
    }
  })

  ui.key_help()

  handle_keys(edit app)
}

fn handle_keys(edit app: App) {
  // The input would take a question mark, but no answer starts with one.
  ui.intercept_keys(event => {
    asks_for_help = event is :key(:char('?'), _) and app.draft.is_empty()
    if asks_for_help { app.is_help_open = not app.is_help_open }
    asks_for_help
  })

  if ui.is_pressed(:function(1), help: "help") { app.is_help_open = not app.is_help_open }
  if ui.is_pressed(:tab, help: "empty groups") { app.switch_emptiness() }
  if ui.is_pressed(:char('n'), mods: :ctrl, help: "next") { app.turn(:forward) }
  if ui.is_pressed(:char('p'), mods: :ctrl, help: "previous") { app.turn(:back) }
  if ui.is_pressed(:char('o'), mods: :ctrl, help: "new") { app.start_entry() }
  if ui.is_pressed(:char('q'), mods: :ctrl, help: "quit") { ui.quit() }
  if ui.is_pressed(:up) { app.browse(:back) }
  if ui.is_pressed(:down) { app.browse(:forward) }
  if ui.is_pressed(:escape) {
    if app.is_help_open { app.is_help_open = false } else { app.cancel() }
  }
}

// The rest of the row only gets the room that the setting leaves, so it can never crowd that out.
fn header(app: App) {
  place: Text = if app.entry is none {
    "Puzzle {app.puzzle().number}/{app.puzzle_count()}"
  } else {
    "New puzzle"
  }

  ui.row(height: :fixed(1), style: Style { reverse: true }, () => {
    ui.label(" {setting_label(app.emptiness)} ", style: Style { bold: true })
    ui.row(width: :fill, gap: 1, () => {
      ui.label("Three Rings of Reasoning", align: :center, width: :fill)
      ui.label("{place}, {app.solved_count()} solved ")
    })
  })
}

fn statements(puzzle: Puzzle) {
  for premise in [puzzle.premises.first, puzzle.premises.second] {
    statement(puzzle.topic.say(premise))
  }
}

fn statement(text: Str) { ui.text("{capitalized(text)}.", style: Style { bold: true }) }

fn entry_lines(edit app: App, first: Sentence?) {
  if first is some(said) {
    statement(phrase(said.form, said.subject.text, said.predicate.text))
  }

  ui.row(gap: 1, () => {
    ui.label(if first is none { "First:" } else { "Second:" }, style: Style { bold: true })
    if ui.text_input(
      "statement",
      edit app.draft,
      placeholder: "type a statement, and press Enter",
    ) {
      app.submit_statement()
      ui.scroll_to("entry", 0)
    }
  })
}

fn answer_line(edit app: App) {
  placeholder = if app.is_solved() {
    "press Enter for the next puzzle, or try another answer"
  } else {
    "type what follows, and press Enter"
  }

  ui.row(gap: 1, () => {
    ui.label("So:", style: Style { bold: true })
    if ui.text_input("answer", edit app.draft, placeholder: placeholder) {
      app.submit()
      ui.scroll_to("body", 0)  // The reply has to be seen, even if it's the same as the last.
    }
  })
}

// The rings go beside the words if there's room, and otherwise below them.
fn body(app: App, columns: Size, rows: Size) {
  // All of the shading and marks, in the rings or in the words, come from the current setting.
  claim before diagram.is_shaded(_, given) { given == app.given() }
  claim before diagram.marks(given) { given == app.given() }

  scene = Scene(app)
  scroll_back_if_changed(scene)
  ui.scroll("body", takes_focus: false, () => {
    if columns >= rings.min_columns + min_text_columns {
      rings_beside_words(app, scene, columns, rows)
    } else {
      rings_below_words(app, scene, columns)
    }
  })
}

fn scroll_back_if_changed(scene: Scene) {
  var said = ""
  for paragraph in scene.message { said.add(paragraph.text) }
  for paragraph in scene.details { said.add(paragraph.text) }
  if ui.has_changed("said", said) { ui.scroll_to("body", 0) }
}

fn rings_beside_words(app: App, scene: Scene, columns: Size, rows: Size) {
  (width, height) = ring_size(app.puzzle(), columns, rows)
  titles = Titles(app.puzzle().topic, width)
  ui.row(gap: 1, () => {
    rings_canvas(app, scene.picture, titles, :fixed(width), height)
    ui.column(width: :fill, () => paragraphs(said_with_key(app, scene, titles.key, rows)))
  })
}

fn rings_below_words(app: App, scene: Scene, columns: Size) {
  paragraphs(scene.said() + [feedback.gap])
  if columns > rings.min_columns {  // The scrollbar takes a column.
    titles = Titles(app.puzzle().topic, columns - 1)
    rings_canvas(app, scene.picture, titles, :fill, rings.roomy_rows)
    paragraphs(titles.key)
  } else {
    ui.text("Widen the window to see the rings.")
  }
}

// The key has to be in view with the rings, but on a short screen the reply comes first. Nor may
// the key push a remark on a corrected name out of view.
fn said_with_key(app: App, scene: Scene, key: List<Paragraph>, rows: Size) -> List<Paragraph> {
  if key.is_empty() { return scene.said() }
  parts = if rows < rings.min_rows {
    [scene.message, scene.details, key]
  } else if app.corrections.is_empty() {
    [key, scene.message, scene.details]
  } else {
    [scene.message, key, scene.details]
  }

  parts.join([feedback.gap])
}

// The columns and rows for rings that are beside the words. They need about twice as many columns
// as rows.
fn ring_size(puzzle: Puzzle, columns: Size, rows: Size) -> (Size, Size) {
  width = max(rings.min_columns, min(columns - roomy_text_columns, rows * 2))
  height = max(least_ring_rows(puzzle, columns), min(rows, width / 2 + 1))
  (width, height)
}

// Statements that wrap take rows from the rings, whose bottom title has to stay in view.
fn least_ring_rows(puzzle: Puzzle, columns: Size) -> Size {
  does_wrap = [puzzle.premises.first, puzzle.premises.second].any(premise => {
    tui.display_width("{puzzle.topic.say(premise)}.") > columns
  })

  if does_wrap { rings.min_rows } else { rings.roomy_rows }
}

fn rings_canvas(app: App, picture: Picture, titles: Titles, width: ui.Length, rows: Size) {
  puzzle = app.puzzle()
  ui.canvas(width, :fixed(rows), (edit frame) => {
    rings.draw(edit frame, titles.by_group, region => picture.look(region, puzzle, app.given()))
  })
}

fn paragraphs(said: [Paragraph]) {
  for paragraph in said {
    style = tone_style(paragraph.tone)
    ui.row(gap: 1, () => {
      if not paragraph.lead.is_empty() {
        ui.label(paragraph.lead, style: Style { ..style, bold: true })
      }

      ui.text(paragraph.text, style: style, width: :fill)
    })
  }
}
