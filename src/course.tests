import ./english { misspellings, uncorrected }
import ./logic { conclusions }
import ./reading { Correction, Reading, read_answer }

test "no pair of statements is repeated or left out" {
  expect pairs.size == built_in_count and Set.of(pairs).size == 8 * 8
}

// The traditional letter for its form and the initial of its subject, such as "Al".
fn code_of(statement: Statement) -> Text {
  "{["A", "E", "I", "O"][Int(statement.form)]}{statement.subject.name[..1]}"
}

test "each puzzle keeps its number" {
  codes = pairs.map(premises => "{code_of(premises.first)}{code_of(premises.second)}")
  expect codes.chunks(16).map(row => row.join(" ")).join("\n") == """
    AlIm AlAm AlEm IlAm AlAr AmAm IlEm ElEm ElIm IlEr OlIr AmOr AmEm ElIr OlAm OmIr
    IlIm EmIr ImOm OmOr EmAm ImEm OlIm ImIr OmEm IlOm ElOm EmEm AmAr ElEr AmIr AmOm
    EmIm AlEr OlOm ImAr EmOm ImAm AmEr ElAr ElAm OmIm ImEr ElOr AlOm AlIr OmAm OmAr
    OmEr EmOr OmOm OlOr OlEr OlEm IlAr OlAr EmAr AlOr AmIm ImIm EmEr IlOr IlIr ImOr
    """
}

test "each conclusion can be typed in each topic" {
  for topic in topics {
    for conclusion in conclusions {
      expect read_answer(topic.say(conclusion), topic) == uncorrected(conclusion)
    }
  }
}

test "each slip in a name is forgiven in each topic, and reported" {
  set_time_limit(120s)
  topic = each(topics)
  (group, other): (Group, Group) = each((:left, :right), (:right, :left))
  for typed in misspellings(topic.term(group).after_are()) {
    is_singular = topic.term(group) == :noun(typed)  // That's an accepted spelling.
    expect read_answer("no {typed} are {topic.term(other).plural()}", topic) == Reading {
      answer: :conclusion(Statement(:none_are, group, other)),
      corrections: if is_singular { [] } else { [Correction { typed, group }] },
    }
  }
}

test "the people in a cast have different names" {
  puzzle = Puzzle(each(1..=built_in_count))
  expect Set.of([0, 1, 2].map(at => puzzle.character(at))).size == 3
}
