import ./logic { Emptiness, Form }
import ./model

test "every answer to every puzzle is judged as a search of all the worlds would" {
  for given in model.every_given() {
    allowed = model.allowed_worlds(given)
    var does_any_follow = false
    for conclusion in model.statements_about(:left, :right) {
      is_valid = allowed.all(world => model.holds(conclusion, world))
      expect judge(:conclusion(conclusion), given).is_right() == is_valid
      if is_valid { does_any_follow = true }
    }

    expect judge(:nothing, given).is_right() == not does_any_follow
  }
}

test "a cast has one to three people, and leaves a group empty only if it has to" {
  for given in model.every_given() {
    allowed = model.allowed_worlds(given)
    for conclusion in conclusions {
      :refuted(example) = judge(:conclusion(conclusion), given) else continue
      rivals = allowed.filter(world => not model.holds(conclusion, world))
      expect model.is_allowed(given, example.cast) and not model.holds(conclusion, example.cast)
      expect 1 <= example.cast.size <= 3
      expect model.has_empty_group(example.cast)
        == rivals.all(world => model.has_empty_group(world))
    }
  }
}

table vowel(form: Form) -> Str {
  :all_are      => "A"
  :none_are     => "E"
  :some_are     => "I"
  :some_are_not => "O"
}

table figure(major_subject: Group, minor_subject: Group) -> Int {
  :middle | :left => 1
  :right  | :left => 2
  :middle | _     => 3
  _       | _     => 4
}

// The syllogisms that are judged valid, by mood and figure. The second premise is the major one.
fn valid_syllogisms(emptiness: Emptiness) -> Set<Text> {
  var names = Set<Text>()
  for given in model.every_given().filter(given => given.emptiness == emptiness) {
    (minor, major) = (given.premises.first, given.premises.second)
    for form in Form.all {
      if judge(:conclusion(Statement(form, :left, :right)), given).is_right() {
        mood = "{vowel(major.form)}{vowel(minor.form)}{vowel(form)}"
        names.add("{mood}{figure(major.subject, minor.subject)}")
      }
    }
  }

  names
}

test "the textbooks' 15 syllogisms are valid, and 9 more if groups are never empty" {
  modern = valid_syllogisms(:may_be_empty)
  traditional = valid_syllogisms(:never_empty)
  expect modern.keys().sorted().join(" ")
    == "AAA1 AEE2 AEE4 AII1 AII3 AOO2 EAE1 EAE2 EIO1 EIO2 EIO3 EIO4 IAI3 IAI4 OAO3"
  expect traditional.has_all(modern)
  expect traditional.difference(modern).keys().sorted().join(" ")
    == "AAI1 AAI3 AAI4 AEO2 AEO4 EAO1 EAO2 EAO3 EAO4"
}
