import ./course { BuiltInNumber, Puzzle }
import ./english { Wording, bakers, labeled, uncorrected }
import ./logic { conclusions }
import ./reader { check_reading, heard }
import ./tutor { prose, screen_after }

test "each conclusion is read as it's said" {
  for conclusion in conclusions {
    expect read_answer(bakers.say(conclusion), bakers) == uncorrected(conclusion)
  }
}

test "capitals, spacing and punctuation don't matter" {
  expect heard("  Therefore, SOME   Bakers are tall. ") == "some bakers are tall"
  expect heard("So nothing follows!") == "nothing"
  expect heard("Nothing") == "nothing"
  expect heard("no conclusion") == "nothing"
}

test "everyday wordings are understood" {
  expect heard("every baker is a tall person") == "all bakers are tall"
  expect heard("no tall person is a baker") == "no tall people are bakers"
  expect heard("none of the bakers are tall people") == "no bakers are tall"
  expect heard("some tall are bakers") == "some tall people are bakers"
  expect heard("some bakers aren't tall") == "some bakers are not tall"
  expect heard("some baker isn’t tall") == "some bakers are not tall"
}

test "there are longer ways to say that nothing follows" {
  expect heard(each("nothing connects them", "Nothing connects the outer groups.")) == "nothing"
}

test "every not counts" {
  expect heard("not all bakers are tall") == "some bakers are not tall"
  expect heard("not all bakers are not tall") == "some bakers are tall"
  expect heard("no bakers are not tall") == "all bakers are tall"
  expect heard("all bakers are not tall") fails :bad_clause(:ambiguous("bakers", "tall"))
  expect heard("not some bakers are tall") fails :bad_clause(:not_a_statement)
  expect heard("some bakers are not not tall") fails :unknown_group("not tall")
  expect heard("some not bakers are tall") fails :unknown_group("not bakers")
}

test "words that could change the meaning are never skipped" {
  expect heard("some non-bakers are tall") fails :unknown_group("non-bakers")
  expect heard("some bakers are tall singers") fails :unknown_group("tall singers")
  expect heard("only bakers are tall") fails :bad_clause(:not_a_statement)
  expect heard("nothing tall is a baker") fails :bad_clause(:not_a_statement)
}

test "a conclusion has to connect the outer groups" {
  expect heard("all bakers are singers") fails :not_the_outer_groups
  expect heard("all bakers are bakers") fails :not_the_outer_groups
}

test "half a statement is refused" {
  typed = each("", ".", "not", "all", "all bakers", "all are tall", "some bakers are not")
  expect heard(typed) fails :bad_clause(:not_a_statement)
}

test "any text is either read or refused" (before: Text, after: Text) {
  for typed in [before, "some {before} are {after}"] {
    _ = heard(typed) catch _ {}
  }
}

test "each opening and verb is read as it's meant" {
  for meant in english.plain_wordings() { check_reading(meant.text(bakers), meant, bakers) }
}

test "each conclusion is read as it's said, even if a name looks like part of the wording" {
  name = each(
    "A",
    "of royal blood",
    "of",
    "of the north",
    "people who don't smoke",
    "nothing",
    "so",
    "conclusion",
    "people",
  )
  groups = labeled(name, "B", "C")
  for conclusion in conclusions {
    expect read_answer(groups.say(conclusion), groups) == uncorrected(conclusion)
  }
}

test "a supplied name may be typed in any of its spellings, and a singular is only a slip" {
  groups = labeled("Émile’s friends", "B", "tall people")
  typed = each("all Émile's  FRIENDS are tall", "all E\u{301}mile’s friends is a tall person")
  expect read_answer(typed, groups) == uncorrected(Statement(:all_are, :left, :right))
  expect read_answer("every Émile's friend is tall", groups).corrections
    == [Correction { typed: "Émile's friend", group: :left }]
  expect read_answer("every mouse is C", labeled("mice", "B", "C")) fails :unknown_group("mouse")
}

table Dressing | before: Str   | space: Str | after: Str {
  bare         | ""            | " "        | ""
  formal       | "Therefore, " | " "        | "."
  eager        | "So "         | " "        | "!"
  loose        | "  so,"       | "   "      | " . "
  pasted       | "\u{202f}"    | "\u{a0}"   | ".\u{2007}"
}

test "any wording is read as it's meant, in any puzzle" (
  wording: Wording,
  number: BuiltInNumber,
  dressing: Dressing,
  is_shouted: Bool,
) {
  groups = Puzzle(number).topic

  // Few of the generated pairs of groups are the outer ones, so those are always tried too.
  for meant in [
    wording,
    Wording { ..wording, subject: :left, predicate: :right },
    Wording { ..wording, subject: :right, predicate: :left },
  ] {
    typed = "{dressing.before}{meant.text(groups).replace(" ", dressing.space)}{dressing.after}"
    check_reading(if is_shouted { typed.upper_ascii() } else { typed }, meant, groups)
  }
}

test "an ambiguous answer gets a question" {
  expect screen_after("all bakers are not tall\r").contains("could mean “no bakers are tall” or")
}

test "the question offers both meanings, with the groups in the order that they were typed" {
  expect prose(screen_after("every tall person isn't a baker\r")).starts_with(
    "That could mean “no tall people are bakers” or “some tall people are not bakers”."
  )
}

test "a conclusion about the middle group is handed back" {
  screen = screen_after("all bakers are singers\r")
  expect screen.contains("So: all bakers are singers") and screen.contains("0 solved")
  expect prose(screen)
    .starts_with("A conclusion connects bakers and tall people, and leaves singers out.")
}

test "an answer with several things wrong gets one reason" {
  (typed, reason) = each(
    ("all cooks are not the sailors", "There's no group called “cooks” here."),
    (
      "all sailors are not the brave people",
      "A conclusion connects pirates and brave people, and leaves sailors out.",
    ),
    (
      "all pirates are not the brave people",
      "A “the” after the verb could mean the whole group. Say it without one.",
    ),
    ("Therefore: all pirates are brave", "I can't read that as a conclusion."),
  )
  expect prose(screen_after("{typed}\r", 2)).starts_with("{reason} What follows")
}
