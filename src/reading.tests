import ./course { Puzzle, PuzzleNumber }
import ./english { Opening, Verb, Wording }
import ./logic { conclusions }

const topic = Topic { left: :noun("baker"), middle: :noun("singer"), right: :adjective("tall") }

// How the tutor would say back what it understood.
fn heard(typed: Str) -> Text {
  match read_answer(typed, topic) {
    :conclusion(statement) => topic.say(statement)
    :nothing => "nothing"
  }
}

test "each conclusion is read as it's said" {
  for conclusion in conclusions {
    expect read_answer(topic.say(conclusion), topic) == :conclusion(conclusion)
  }
}

test "capitals, spacing and punctuation don't matter" {
  expect heard("  Therefore, SOME   Bakers are tall. ") == "some bakers are tall"
  expect heard("So nothing follows!") == "nothing"
  expect heard("Nothing") == "nothing"
  expect heard("no conclusion") == "nothing"
}

test "everyday wordings are understood" {
  expect heard("every baker is a tall person") == "all bakers are tall"
  expect heard("no tall person is a baker") == "no tall people are bakers"
  expect heard("none of the bakers are tall people") == "no bakers are tall"
  expect heard("some tall are bakers") == "some tall people are bakers"
  expect heard("some bakers aren't tall") == "some bakers are not tall"
  expect heard("some baker isn’t tall") == "some bakers are not tall"
}

test "every not counts" {
  expect heard("not all bakers are tall") == "some bakers are not tall"
  expect heard("not all bakers are not tall") == "some bakers are tall"
  expect heard("no bakers are not tall") == "all bakers are tall"
  expect heard("all bakers are not tall") fails :ambiguous(:left, :right)
  expect heard("not some bakers are tall") fails :not_a_statement
  expect heard("some bakers are not not tall") fails :unknown_group("not tall")
  expect heard("some not bakers are tall") fails :unknown_group("not bakers")
}

test "words that could change the meaning are never skipped" {
  expect heard("some non-bakers are tall") fails :unknown_group("non-bakers")
  expect heard("some bakers are tall singers") fails :unknown_group("tall singers")
  expect heard("only bakers are tall") fails :not_a_statement
  expect heard("nothing tall is a baker") fails :not_a_statement
}

test "a no that stands by itself isn't read as part of the statement" {
  typed = each(
    "No, bakers are tall",
    "no,bakers are not tall",
    "So, no, bakers are tall.",
    "none, bakers are tall",
    "no a baker is tall",
    "no the bakers aren't tall",
  )
  expect heard(typed) fails :not_a_statement
}

test "a conclusion has to connect the outer groups" {
  expect heard("all bakers are singers") fails :not_the_outer_groups
  expect heard("all bakers are bakers") fails :not_the_outer_groups
}

test "half a statement is refused" {
  typed = each("", ".", "not", "all", "all bakers", "all are tall", "some bakers are not")
  expect heard(typed) fails :not_a_statement
}

test "any text is either read or refused" (before: Text, after: Text) {
  for typed in [before, "some {before} are {after}"] {
    _ = heard(typed) catch _ {}
  }
}

fn check_reading(typed: Str, meant: Wording, names: Topic) {
  (subject, predicate) = (meant.subject, meant.predicate)
  if meant.meaning() is some(conclusion) {
    expect read_answer(typed, names) == :conclusion(conclusion)
  } else if subject == predicate or subject is :middle or predicate is :middle {
    expect read_answer(typed, names) fails :not_the_outer_groups
  } else {
    expect read_answer(typed, names) fails :ambiguous(subject, predicate)
  }
}

test "each opening and verb is read as it's meant" {
  for opening in Opening.all {
    for verb in Verb.all {
      meant = Wording { opening, subject: :left, verb, predicate: :right }
      check_reading(meant.text(topic), meant, topic)
    }
  }
}

table Dressing | before: Str   | space: Str | after: Str {
  bare         | ""            | " "        | ""
  formal       | "Therefore, " | " "        | "."
  eager        | "So "         | " "        | "!"
  loose        | "  so,"       | "   "      | " . "
}

test "any wording is read as it's meant, in any puzzle" (
  wording: Wording,
  number: PuzzleNumber,
  dressing: Dressing,
  is_shouted: Bool,
) {
  names = Puzzle(number).topic

  // Few of the generated pairs of groups are the outer ones, so those are always tried too.
  for meant in [
    wording,
    Wording { ..wording, subject: :left, predicate: :right },
    Wording { ..wording, subject: :right, predicate: :left },
  ] {
    typed = "{dressing.before}{meant.text(names).replace(" ", dressing.space)}{dressing.after}"
    check_reading(if is_shouted { typed.upper_ascii() } else { typed }, meant, names)
  }
}
