import ./english { bakers, misspellings }

test "each form has its wording" {
  expect bakers.say(Statement(:all_are, :left, :middle)) == "all bakers are singers"
  expect bakers.say(Statement(:none_are, :middle, :left)) == "no singers are bakers"
  expect bakers.say(Statement(:some_are, :middle, :right)) == "some singers are tall"
  expect bakers.say(Statement(:some_are_not, :right, :left)) == "some tall people are not bakers"
}

expect capitalized("all bakers") == "All bakers"
expect capitalized("") == ""
expect Term.noun("actor").after_is() == "an actor"
expect listed(["Ada"]) == "Ada"
expect listed(["Ada", "Bo", "Cy"]) == "Ada, Bo and Cy"

test "a supplied name is never made singular or plural" {
  labels = Topic {
    left: :label(Name("mammals")),
    middle: :label(Name("fish")),
    right: :label(Name("Whale")),
  }

  expect labels.describe(:left_right, Group.all) == ["in mammals", "not in fish", "in Whale"]
  expect labels.say(Statement(:some_are_not, :right, :middle)) == "some Whale are not fish"
}

test "a slip may be in any accepted way of writing a name" {
  (term, spellings): (Term, List<Text>) = each(
    (bakers.left, ["baker", "bakers"]),
    (bakers.right, ["tall", "tall people", "tall person"]),
    (:label(Name("Tall People")), ["tall", "tall people", "tall person", "tall person people"]),
    (:label(Name("old persons")), ["old persons", "old persons people"]),
    (:label(Name("people")), ["people", "people person"]),
    (:label(Name("O’Neill's 2nd-years")), ["o'neill's 2nd-years"]),
  )
  for spelling in spellings {
    expect term.is_called(spelling)
    for typed in misspellings(spelling) { expect term.is_nearly_called(typed) }
  }
}

test "a name has one slip in all, and a whole word isn't one" {
  tall = each(bakers.right, Term.label(Name("tall")))
  for typed in ["tal peple", "tall peple peple", "tallpeople", "tall x", "n tall", "people"] {
    expect not tall.is_nearly_called(typed)
  }

  expect not bakers.left.is_nearly_called("baker peple")
  expect not Term.label(Name("plan B")).is_nearly_called("plan")
  expect not Term.label(Name("B")).is_nearly_called("")
}
