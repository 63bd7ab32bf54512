import ./english { Wording, uncorrected }
import ./logic { conclusions }
import ./reader { pair_of, shown }
import ./reading { read_answer }

fn groups_listed(first: Str, second: Str) -> List<Text> {
  _ = pair_of(first, second) catch :wrong_groups(groups) { return groups.map(name => name.text) }
  panic("the pair was accepted")
}

test "the first statement's outer group is on the left, and each name is as first typed" {
  expect shown("All whales are mammals", "No fish are MAMMALS.")
    == "all whales are mammals; no fish are mammals; whales|mammals|fish"
  expect shown("All men are mortal", "All Greeks are men")
    == "all men are mortal; all Greeks are men; mortal|men|Greeks"
  expect shown("No A are B", "some b are C") == "no A are B; some B are C; A|B|C"
  expect shown("All singers are tall", "Some tall people are bakers")
    == "all singers are tall; some tall are bakers; singers|tall|bakers"
}

test "a name loses its article and its extra spaces, and nothing else" {
  expect shown(
    "None of the O’Neills, aren't  people\u{a0}who DON’T smoke!",
    "every O'Neills is an heir of the Crown",
  )
    == "all O’Neills are people who DON’T smoke; all O’Neills are heir of the Crown; people who DON’T smoke|O’Neills|heir of the Crown"
  expect read_first("all of the {"e\u{301}".repeat(20)}   {"x".repeat(19)} are B") succeeds
}

test "what's unclear in a conclusion is unclear in a statement" {
  typed = each(
    "Socrates is a man",
    "nothing",
    "no conclusion",
    "",
    "all are cats",
    "all cats are the",
    "No, cats are dogs",
    "Not, all cats are dogs",
    "No, a cat is a dog",
    "no an owl is a dog",
    "none the cats are dogs",
  )
  expect read_first(typed) fails :bad_clause(:not_a_statement)
  expect read_first("all cats are not dogs") fails :bad_clause(:ambiguous("cats", "dogs"))
  expect read_first("all cats are the pets") fails :bad_clause(:the_after_the_verb)
}

test "a statement is refused if either name is" {
  (name, error): (Text, NameError) = each(
    ("x".repeat(41), :too_long),
    ("cats, dogs", :bad_character(',')),
    ("St. Bernards", :bad_character('.')),
    ("cats not dogs", :reserved_word("not")),
    ("the A team", :opens_with_article),
    ("but, some cats", :opens_with_qualifier("but")),
  )
  expect read_first(each("all {name} are B", "all B are {name}")) fails StatementError.bad_name(
    error
  )
}

test "a second verb isn't taken for part of a name" {
  typed = each(
    "all people who are kind are happy",
    "all cats that aren't black are pets",
    "all cats are pets that aren’t dogs",
  )
  expect read_first(typed) fails :bad_name(:reserved_word("are"))
}

test "a first statement needs two groups" {
  expect read_first(each("all cats are Cats", "some tall people are tall")) fails :one_group(_)
}

test "a pair needs three groups, with exactly one in both statements" {
  expect groups_listed("All cats are mammals", "no mammal is a fish")
    == ["cats", "mammals", "mammal", "fish"]
  expect groups_listed("All cats are mammals", each("some mammals are cats", "all Cats are cats"))
    == ["cats", "mammals"]
  expect groups_listed("All cats are mammals", "all dogs are dogs") == ["cats", "mammals", "dogs"]
}

test "a pair is refused if an answer couldn't tell two of its groups apart" {
  expect pair_of("all voters are of age", "some voters are rich") succeeds
  expect pair_of("all voters are of age", "some voters are age") fails :mistakable("of age", "age")
}

test "any text is either read or refused" (before: Text, after: Text) {
  for typed in [before, "some {before} are {after}", "no B are {after}"] {
    _ = pair_of(typed, "all B are C") catch _ {}
    _ = pair_of("all A are B", typed) catch _ {}
  }
}

// Some of these look like each other, or like part of a statement's wording.
const awkward_names = [
  "A", "B", "cats", "cat", "Élan", "élan", "people", "person", "tall people", "nothing", "so",
  "non-cats", "not-cats", "who can't swim", "don't", "O’Neill", "Ada", "x", "-", "7",
  "cats and dogs", "men of the north", "哲学者",
]

// Words a statement about `outer` and the middle group, and says what that means if it's clear.
fn worded(wording: Wording, outer: Group, topic: Topic) -> (Text, Statement?) {
  (subject, predicate): (Group, Group) = if wording.subject is :middle {
    (:middle, outer)
  } else {
    (outer, :middle)
  }

  meaning = Wording { ..wording, subject: :left, predicate: :right }.meaning()
  (
    Wording { ..wording, subject, predicate }.text(topic),
    meaning.map(meant => Statement(meant.form, subject, predicate)),
  )
}

test "any wording of any pair is read as it's meant, whatever its groups are called" (
  wordings: [Wording; 2],
  picks: [u8; 3],
) {
  var unused = copy awkward_names[..]
  chosen = picks.map(pick => Name(unused.remove(pick % unused.size)))
  topic = Topic { left: :label(chosen[0]), middle: :label(chosen[1]), right: :label(chosen[2]) }
  (one, one_meant) = worded(wordings[0], :left, topic)
  (other, other_meant) = worded(wordings[1], :right, topic)
  if (one_meant, other_meant) is (some(first), some(second)) {
    expect pair_of(one, other) == Puzzle { number: 65, premises: Premises { first, second }, topic }
  } else {
    expect pair_of(one, other) fails :bad_clause(:ambiguous(_, _))
  }

  for conclusion in conclusions {
    expect read_answer(topic.say(conclusion), topic) == uncorrected(conclusion)
  }
}
