import ./course { built_in_count }
import ./judging
import ./keyboard { add, down, escape, f1, home, next, page_down, previous, rub_out }
import ./tutor { Tutor, prose, screen_after, single_spaced }

test "the screen shows both statements" {
  expect screen_after("").contains("All bakers are singers.")
  expect screen_after("").contains("Some singers are tall.")
}

test "Tab switches the setting, and switches it back" {
  expect screen_after("").starts_with(" Groups MAY be empty")
  expect screen_after("\t").starts_with(" Groups are NEVER empty")
  expect screen_after("\t\t").starts_with(" Groups MAY be empty")
}

test "all that the tutor says fits on a screen of 80 by 24" {
  for number in 1..=built_in_count {
    answers =
      ["", "nothing"] + logic.conclusions.map(conclusion => Puzzle(number).topic.say(conclusion))
    for emptiness in Emptiness.all {
      var tutor = Tutor(number, emptiness)
      for answer in answers {
        screen = tutor.answer(answer).text()
        said = Scene(tutor.app).said().map(paragraph => "{paragraph.lead} {paragraph.text}")
        expect prose(screen) == single_spaced(said.join(" "))
      }
    }
  }
}

test "the rings are beside the words at 71 columns, and below them at 70" {
  beside = screen_after("", size: (71, 50)).lines()
  expect single_spaced(beside[5]).starts_with("bakers tall people What follows")

  below = screen_after("", size: (70, 50)).lines().map(line => single_spaced(line))
  expect below[5].starts_with("What follows")
  expect below.find("bakers tall people") is some(row) and below[row - 2].starts_with("x? At least")
}

test "a narrow screen has the rings below the words, and scrolls back for a verdict" {
  narrow = (50, 20)
  expect not screen_after("", size: narrow).contains("  singers")
  expect screen_after("{page_down}{page_down}", size: narrow).contains("  singers")
  expect screen_after("{page_down}{page_down}nothing\r", size: narrow).contains("✓")
  expect screen_after("", size: (30, 40)).contains("Widen the window")
}

test "an answer that's handed back again is explained again, after scrolling" {
  keys = "bakers are tall\r{page_down}{page_down}{home}most \r"
  expect screen_after(keys, size: (50, 20)).contains("I can't read that")
}

test "the least usable size shows each puzzle and its verdict, and scrolls to the rings" {
  puzzle = Puzzle(each(1..=built_in_count))
  least = (38, 12)
  screen = single_spaced(screen_after("\tnothing\r", puzzle.number, least).replace("┃", ""))
  expect screen.starts_with("Groups are NEVER empty")
  for premise in [puzzle.premises.first, puzzle.premises.second] {
    expect screen.contains(capitalized(puzzle.topic.say(premise)))
  }

  verdict = judging.judge(:nothing, puzzle.given(:never_empty))
  expect screen.contains(feedback.headline(verdict, puzzle.topic).text)
  expect screen_after(page_down.repeat(20), puzzle.number, least)
    .contains("  {puzzle.topic.middle.plural()}")
}

test "the rings aren't drawn in less room than they need" {
  screen = screen_after("", size: (37, 50))
  expect screen.contains("Widen the window") and not screen.contains("░░")
}

test "the setting is shown on any screen that's wide enough for it" (columns: u8, rows: u8) {
  set_time_limit(120s)
  screen = screen_after("nothing\r\t", size: (Int(columns), Int(rows)))
  if columns >= 24 and rows >= 1 { expect screen.starts_with(" Groups are NEVER empty") }
}

test "the title and the score don't crowd out the setting" {
  expect screen_after("\t", size: (24, 1)).starts_with(" Groups are NEVER empty")
}

test "help opens and closes without disturbing the lesson" {
  for open in ["?", f1] {
    expect screen_after(open).contains("“Some” means at least one")
    for close in ["?", f1, escape, "\r"] {
      expect screen_after("nothing\r{open}{close}") == screen_after("nothing\r")
    }
  }

  expect screen_after("some{f1}{escape}?").contains("So: some?")
  expect screen_after("?nothing\r").contains("✓")
}

test "the keys are listed on one row, with Ctrl-O among them" {
  expect screen_after("").lines()[23]
    == "f1 help  tab empty groups  ctrl+n next  ctrl+p previous  ctrl+o new  ctrl+q quit"
  expect screen_after(f1).contains("Ctrl-O") and screen_after(f1).contains("PgUp PgDn")
}

test "the reason for handing a statement back is in view after scrolling" {
  expect screen_after("{add}x\r{page_down}{page_down}\r", size: (40, 10))
    .contains("I can't read that")
}

table Action  | keys: Str {
  switch      | "\t"
  enter       | "\r"
  say_nothing | "nothing\r"
  conclude    | "some knights are shy\r"
  mistype     | "sóme"
  clear       | escape
  go_on       | next
  go_back     | previous
  browse      | down
  scroll      | page_down
  ask         | "?"
  start_own   | add
  state       | "all knights are giants\r"
}

test "whatever is pressed, the setting is shown, and only Tab changes it" (actions: List<Action>) {
  set_time_limit(120s)
  var tutor = Tutor(6), is_switched = false
  for action in actions {
    if action is :switch { is_switched = not is_switched }
    expected = if is_switched { " Groups are NEVER empty" } else { " Groups MAY be empty" }
    expect tutor.press(action.keys).text().starts_with(expected)
  }
}

type Actions = List<Action> where it.size <= 8

test "the reply to an answer is in view, whatever came before it" (
  actions: Actions,
  is_narrow: Bool,
) {
  set_time_limit(120s)
  size = if is_narrow { (50, 20) } else { (80, 14) }
  before = actions.map(action => action.keys).join("")
  for answer in ["nothing", "some knights are shy", "sóme"] {
    var tutor = Tutor(6, size: size)

    // Turning there and back gives up any puzzle that's being typed in.
    _ = tutor.press(before)
    if tutor.app.entry is not none { _ = tutor.press("{next}{previous}") }

    // The second time, the reply is the same as the one that was scrolled away.
    for _ in 0..2 {
      screen = tutor.press("{page_down}{rub_out}{answer}\r").text()
      opening = Scene(tutor.app).said()[0]
      expect screen.lines()[5].contains("{opening.lead} {opening.text.first_bytes(20)}")
    }
  }
}

test "neither help, scrolling nor a long answer hides the setting on a small screen" {
  set_time_limit(120s)
  keys = each("?", "nothing\r", "some {"very ".repeat(60)}tall people are bakers\r")
  size = (each(24, 37, 38, 70, 71), each(1, 2, 5, 6, 7, 12))
  expect screen_after("\t{keys}{page_down}", size: size).starts_with(" Groups are NEVER empty")
}
