import ./audit
import ./course { built_in_count }
import ./english { labeled }
import ./judging
import ./keyboard {
  add, backspace, down, escape, f1, home, keys_to_add, next, page_down, previous, rub_out, up,
}
import ./model
import ./tutor { Tutor, prose, screen_after, single_spaced }

test "the screen shows both statements" {
  expect screen_after("").contains("All bakers are singers.")
  expect screen_after("").contains("Some singers are tall.")
}

test "Tab switches the setting, and switches it back" {
  expect screen_after("").starts_with(" Groups MAY be empty")
  expect screen_after("\t").starts_with(" Groups are NEVER empty")
  expect screen_after("\t\t").starts_with(" Groups MAY be empty")
}

test "a mistaken conclusion gets a cast, who are checked against all three statements" {
  screen = screen_after("some bakers are tall\r")
  for line in [
    "✗ It doesn't follow that some bakers are tall.",
    "Ada: not a baker, a singer, tall",
    "Bo: a baker, a singer, not tall",
    "True: all bakers are singers (Bo is).",
    "True: some singers are tall (Ada is).",
    "False: some bakers are tall (Bo isn't).",
  ] {
    expect prose(screen).contains(line)
  }
}

test "when nothing follows, the arrows go through a world for each conclusion" {
  expect screen_after("nothing\r").contains("✓ Right: nothing follows.")
  expect screen_after("nothing\r").contains("False: all bakers are tall")
  expect screen_after("nothing\r{down}{down}").contains("False: no bakers are tall")
  expect screen_after("nothing\r{up}").contains("World 8 of 8")
}

test "an unknown name is left to be corrected, and hides the last verdict" {
  typed = "nothing\rsome bakers are ta\r"
  screen = screen_after(typed)
  expect screen.contains("So: some bakers are ta") and screen.contains("no group called “ta”")
  expect not screen.contains("✓")
  expect screen_after("{typed}ll\r").contains("✗ It doesn't follow")
  expect screen_after("{typed}{escape}") == screen_after("nothing\r")
}

test "once unclear text is rubbed out, Enter brings the last verdict back, and then moves on" {
  typed = "nothing\rx\r{backspace}"
  expect screen_after(typed).contains("I can't read that")
  expect screen_after("{typed}\r") == screen_after("nothing\r")
  expect screen_after("{typed}\r\r").contains("Puzzle 2/64")
}

test "an ambiguous answer gets a question" {
  expect screen_after("all bakers are not tall\r").contains("could mean “no bakers are tall” or")
}

test "the question offers both meanings, with the groups in the order that they were typed" {
  expect prose(screen_after("every tall person isn't a baker\r")).starts_with(
    "That could mean “no tall people are bakers” or “some tall people are not bakers”."
  )
}

test "a conclusion about the middle group is handed back" {
  screen = screen_after("all bakers are singers\r")
  expect screen.contains("So: all bakers are singers") and screen.contains("0 solved")
  expect prose(screen)
    .starts_with("A conclusion connects bakers and tall people, and leaves singers out.")
}

test "an answer with several things wrong gets one reason" {
  (typed, reason) = each(
    ("all cooks are not the sailors", "There's no group called “cooks” here."),
    (
      "all sailors are not the brave people",
      "A conclusion connects pirates and brave people, and leaves sailors out.",
    ),
    (
      "all pirates are not the brave people",
      "A “the” after the verb could mean the whole group. Say it without one.",
    ),
    ("Therefore: all pirates are brave", "I can't read that as a conclusion."),
  )
  expect prose(screen_after("{typed}\r", 2)).starts_with("{reason} What follows")
}

test "a valid conclusion is accepted, and a mistaken nothing is told what follows" {
  expect screen_after("all pirates are brave\r", 2).contains("✓ It follows that all pirates")
  expect screen_after("nothing\r", 2).contains("✗ Something does follow: all pirates")
}

test "switching the setting judges the answer again" {
  typed = "some knights are shy\r"
  modern = screen_after(typed, 6)
  expect modern.contains("✗") and modern.contains("0 solved") and modern.contains("no giants")
  expect prose(modern).contains("You'd be right if groups were never empty.")

  traditional = screen_after("{typed}\t", 6)
  expect traditional.contains("✓") and traditional.contains("1 solved")
  expect traditional.contains("You'd be wrong if groups could be empty.")
  expect traditional == screen_after("\t{typed}", 6)
}

test "the score follows the setting for puzzles that aren't on the screen" {
  expect screen_after("some knights are shy\r{next}", 6).contains("Puzzle 7/64, 0 solved")
  expect screen_after("some knights are shy\r{next}\t", 6).contains("Puzzle 7/64, 1 solved")
}

test "Enter moves on only from a solved puzzle" {
  expect screen_after("\r").contains("Puzzle 1/64")
  expect screen_after("all bakers are tall\r\r").contains("Puzzle 1/64")
  expect screen_after("nothing\r\r").contains("Puzzle 2/64")
}

test "each puzzle keeps its own answer, and the course goes round" {
  expect not screen_after("nothing\r{next}").contains("✓")
  expect screen_after("nothing\r{down}some{next}{previous}") == screen_after("nothing\r")
  expect screen_after(previous).contains("Puzzle 64/64")
  expect screen_after(next, 64).contains("Puzzle 1/64")
}

test "the rings and the words beside them use the same symbols" {
  expect screen_after("").count("x?") == 3 and screen_after("").contains("░░░")
  expect screen_after("all pirates are brave\r", 2).contains("▓▓▓")
  expect screen_after("some jugglers are tidy\r", 4).count("★") == 2
}

test "a proof is spelled out" {
  expect prose(screen_after("no bankers are poets\r", 3)) == single_spaced("""
    ✓ It follows that no bankers are poets.
    Anyone who's a banker and a poet would be in one of two regions.
    ▓ The one outside the ring of dreamers is empty, since all poets are dreamers.
    ▓ The one inside the ring of dreamers is empty, since no dreamers are bankers.
    """)
  expect prose(screen_after("nothing\r", 7)) == single_spaced("""
    ✗ Something does follow: some pilots are not twins.
    We know that some pilots are divers. Pick one of them.
    ░ They can't be in the shade, since no divers are twins.
    ★ Only this place is left, and anyone here is a pilot and not a twin.
    """)
}

test "the setting adds marks of its own" {
  expect not screen_after("", 8).contains("●")
  expect screen_after("\t", 8).contains(" xy? ")
  expect prose(screen_after("\t", 8)).contains("● Occupied, since there must be clowns.")
}

test "all that the tutor says fits on a screen of 80 by 24" {
  for number in 1..=built_in_count {
    answers =
      ["", "nothing"] + logic.conclusions.map(conclusion => Puzzle(number).topic.say(conclusion))
    for emptiness in Emptiness.all {
      var tutor = Tutor(number, emptiness)
      for answer in answers {
        screen = tutor.answer(answer).text()
        said = Scene(tutor.app).said.map(paragraph => "{paragraph.lead} {paragraph.text}")
        expect prose(screen) == single_spaced(said.join(" "))
      }
    }
  }
}

// Gives every answer to a puzzle, and audits each screen that it leads to.
fn audit_puzzle(puzzle: Puzzle, emptiness: Emptiness, size: (Int, Int)) {
  var tutor = Tutor(min(puzzle.number, built_in_count), emptiness, size)
  if puzzle.number > built_in_count { _ = tutor.press(keys_to_add(puzzle.premises, puzzle.topic)) }

  given = logic.Given { premises: puzzle.premises, emptiness }
  audit.check(tutor.frame(), given, none)

  for conclusion in model.statements_about(:left, :right) {
    audit.check(tutor.answer(puzzle.topic.say(conclusion)), given, :conclusion(conclusion))
  }

  audit.check(tutor.answer("nothing"), given, :nothing)
  for browsed in 1..8 {
    tutor.app.browse(:forward)
    audit.check(tutor.frame(), given, :nothing, browsed)
  }
}

test "every screen is true to its statements and its setting" {
  audit_puzzle(Puzzle(each(1..=built_in_count)), each(Emptiness.all), (80, 24))
}

test "so is every screen of a puzzle that's typed in, whatever its shape" {
  topic = labeled("whales", "mammals", "fish")
  audit_puzzle(
    Puzzle { ..Puzzle(each(1..=built_in_count)), number: 65, topic },
    each(Emptiness.all),
    (80, 24),
  )
}

test "every screen is still true with the rings below the words" {
  audit_puzzle(Puzzle(each(1..=built_in_count)), each(Emptiness.all), (38, 50))
}

test "the rings are true at any size" (
  number: course.BuiltInNumber,
  emptiness: Emptiness,
  wider: u8,
  taller: u8,
) {
  set_time_limit(120s)
  columns = 38 + Int(wider)
  rows = Int(taller) / 4 + if columns < 80 { 50 } else { 24 }  // Nothing has to scroll.
  audit_puzzle(Puzzle(number), emptiness, (columns, rows))
}

test "the rings are true where two outlines cross at the widest point of one" {
  audit_puzzle(Puzzle(1), :never_empty, (160, 64))
}

test "the rings are beside the words at 71 columns, and below them at 70" {
  beside = screen_after("", size: (71, 50)).lines()
  expect single_spaced(beside[5]).starts_with("bakers tall people What follows")

  below = screen_after("", size: (70, 50)).lines().map(line => single_spaced(line))
  expect below[5].starts_with("What follows")
  expect below.find("bakers tall people") is some(row) and below[row - 2].starts_with("x? At least")
}

test "a narrow screen has the rings below the words, and scrolls back for a verdict" {
  narrow = (50, 20)
  expect not screen_after("", size: narrow).contains("  singers")
  expect screen_after("{page_down}{page_down}", size: narrow).contains("  singers")
  expect screen_after("{page_down}{page_down}nothing\r", size: narrow).contains("✓")
  expect screen_after("", size: (30, 40)).contains("Widen the window")
}

test "an answer that's handed back again is explained again, after scrolling" {
  keys = "bakers are tall\r{page_down}{page_down}{home}most \r"
  expect screen_after(keys, size: (50, 20)).contains("I can't read that")
}

test "the least usable size shows each puzzle and its verdict, and scrolls to the rings" {
  puzzle = Puzzle(each(1..=built_in_count))
  least = (38, 12)
  screen = single_spaced(screen_after("\tnothing\r", puzzle.number, least).replace("┃", ""))
  expect screen.starts_with("Groups are NEVER empty")
  for premise in [puzzle.premises.first, puzzle.premises.second] {
    expect screen.contains(capitalized(puzzle.topic.say(premise)))
  }

  verdict = judging.judge(:nothing, puzzle.given(:never_empty))
  expect screen.contains(feedback.headline(verdict, puzzle.topic).text)
  expect screen_after(page_down.repeat(20), puzzle.number, least)
    .contains("  {puzzle.topic.middle.plural()}")
}

test "the rings aren't drawn in less room than they need" {
  screen = screen_after("", size: (37, 50))
  expect screen.contains("Widen the window") and not screen.contains("░░")
}

test "the setting is shown on any screen that's wide enough for it" (columns: u8, rows: u8) {
  set_time_limit(120s)
  screen = screen_after("nothing\r\t", size: (Int(columns), Int(rows)))
  if columns >= 24 and rows >= 1 { expect screen.starts_with(" Groups are NEVER empty") }
}

test "the title and the score don't crowd out the setting" {
  expect screen_after("\t", size: (24, 1)).starts_with(" Groups are NEVER empty")
}

test "help opens and closes without disturbing the lesson" {
  for open in ["?", f1] {
    expect screen_after(open).contains("“Some” means at least one")
    for close in ["?", f1, escape, "\r"] {
      expect screen_after("nothing\r{open}{close}") == screen_after("nothing\r")
    }
  }

  expect screen_after("some{f1}{escape}?").contains("So: some?")
  expect screen_after("?nothing\r").contains("✓")
}

test "the keys are listed on one row, with Ctrl-O among them" {
  expect screen_after("").lines()[23]
    == "f1 help  tab empty groups  ctrl+n next  ctrl+p previous  ctrl+o new  ctrl+q quit"
  expect screen_after(f1).contains("Ctrl-O") and screen_after(f1).contains("PgUp PgDn")
}

test "the reason for handing a statement back is in view after scrolling" {
  expect screen_after("{add}x\r{page_down}{page_down}\r", size: (40, 10))
    .contains("I can't read that")
}

table Action  | keys: Str {
  switch      | "\t"
  enter       | "\r"
  say_nothing | "nothing\r"
  conclude    | "some knights are shy\r"
  mistype     | "sóme"
  clear       | escape
  go_on       | next
  go_back     | previous
  browse      | down
  scroll      | page_down
  ask         | "?"
  start_own   | add
  state       | "all knights are giants\r"
}

test "whatever is pressed, the setting is shown, and only Tab changes it" (actions: List<Action>) {
  set_time_limit(120s)
  var tutor = Tutor(6), is_switched = false
  for action in actions {
    if action is :switch { is_switched = not is_switched }
    expected = if is_switched { " Groups are NEVER empty" } else { " Groups MAY be empty" }
    expect tutor.press(action.keys).text().starts_with(expected)
  }
}

type Actions = List<Action> where it.size <= 8

test "the reply to an answer is in view, whatever came before it" (
  actions: Actions,
  is_narrow: Bool,
) {
  set_time_limit(120s)
  size = if is_narrow { (50, 20) } else { (80, 14) }
  before = actions.map(action => action.keys).join("")
  for answer in ["nothing", "some knights are shy", "sóme"] {
    var tutor = Tutor(6, size: size)

    // Turning there and back gives up any puzzle that's being typed in.
    _ = tutor.press(before)
    if tutor.app.entry is not none { _ = tutor.press("{next}{previous}") }

    // The second time, the reply is the same as the one that was scrolled away.
    for _ in 0..2 {
      screen = tutor.press("{page_down}{rub_out}{answer}\r").text()
      opening = Scene(tutor.app).said[0]
      expect screen.lines()[5].contains("{opening.lead} {opening.text.first_bytes(20)}")
    }
  }
}

test "neither help, scrolling nor a long answer hides the setting on a small screen" {
  set_time_limit(120s)
  keys = each("?", "nothing\r", "some {"very ".repeat(60)}tall people are bakers\r")
  size = (each(24, 37, 38, 70, 71), each(1, 2, 5, 6, 7, 12))
  expect screen_after("\t{keys}{page_down}", size: size).starts_with(" Groups are NEVER empty")
}
