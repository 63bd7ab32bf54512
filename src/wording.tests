import ./english { bakers }

test "each form has its wording" {
  expect bakers.say(Statement(:all_are, :left, :middle)) == "all bakers are singers"
  expect bakers.say(Statement(:none_are, :middle, :left)) == "no singers are bakers"
  expect bakers.say(Statement(:some_are, :middle, :right)) == "some singers are tall"
  expect bakers.say(Statement(:some_are_not, :right, :left)) == "some tall people are not bakers"
}

expect capitalized("all bakers") == "All bakers"
expect capitalized("") == ""
expect Term.noun("actor").after_is() == "an actor"
expect listed(["Ada"]) == "Ada"
expect listed(["Ada", "Bo", "Cy"]) == "Ada, Bo and Cy"

test "a supplied name is never made singular or plural" {
  labels = Topic {
    left: :label(Name("mammals")),
    middle: :label(Name("fish")),
    right: :label(Name("Whale")),
  }

  expect labels.describe(:left_right, Group.all) == ["in mammals", "not in fish", "in Whale"]
  expect labels.say(Statement(:some_are_not, :right, :middle)) == "some Whale are not fish"
}

test "a supplied group is called by just the names that have its key" {
  var texts: List<Text> = [""]
  for _ in 0..3 {
    texts = [""] + texts.flat_map(
      text => "tall old people person".words().map(word => Text("{text} {word}".trim()))
    )
  }

  for given in texts[1..] {
    for typed in texts {
      expect Term.label(Name(capitalized(given))).is_called(typed)
        == (names.key_of(typed) == names.key_of(given))
    }
  }
}
