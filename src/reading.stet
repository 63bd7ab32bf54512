// Reads the answer that a student typed.
import ./judging { Answer }
import ./logic { Form, Group, Statement }
import ./wording { Topic }

pub type Problem =
  | not_a_statement
  | unknown_group(Text)
  // It mentions the middle group, or the same group twice.
  | not_the_outer_groups
  // "All bakers are not tall" can mean that none are, or only that some aren't.
  | ambiguous(subject: Group, predicate: Group)
  // "All bakers are the tall people" can mean that the two groups are the same.
  | the_after_the_verb

type Quantifier = all_of | not_all_of | some_of | none_of

const ways_to_say_nothing = [
  "nothing",
  "nothing follows",
  "nothing connects them",
  "nothing connects the outer groups",
  "no conclusion",
]

const no_break_spaces = ["\u{a0}", "\u{2007}", "\u{202f}"]

pub fn read_answer(typed: Str, topic: Topic) -> Answer {
  claim if succeeds and result is :conclusion(statement) { statement.links(:left, :right) }

  words = words_of(typed)
  if ways_to_say_nothing.has(words.join(" ")) { return :nothing }

  (quantifier, clause) = split_quantifier(words) else fail Problem.not_a_statement
  verb_at = clause.find_where(word => word is "are" | "is") else fail Problem.not_a_statement
  after_verb = clause[verb_at + 1..]
  is_negated = after_verb is ["not", ..]
  predicate_words = without_leading(after_verb, ["not"])
  subject = read_group(without_leading(clause[..verb_at], ["of"]), topic)
  predicate = read_group(predicate_words, topic)
  if (subject, predicate) is not (:left, :right) | (:right, :left) {
    fail Problem.not_the_outer_groups
  }

  if predicate_words is ["the", ..] { fail Problem.the_after_the_verb }
  form = form_of(quantifier, is_negated) else fail Problem.ambiguous(subject, predicate)
  :conclusion(Statement(form, subject, predicate))
}

table form_of(quantifier: Quantifier, is_negated: Bool) -> Form? {
  :all_of     | false => :all_are
  :all_of     | true  => none
  :not_all_of | false => :some_are_not
  :not_all_of | true  => :some_are
  :some_of    | false => :some_are
  :some_of    | true  => :some_are_not
  :none_of    | false => :none_are
  :none_of    | true  => :all_are
}

// The words in lower case, without an opening "so" or a closing full stop. Commas are dropped too,
// except where one parts an opening "no" or "not" from what follows, as in "No, bakers are tall".
fn words_of(typed: Str) -> List<Text> {
  var plain = typed.lower_ascii().replace("’", "'").replace("n't", " not").replace(",", " , ")
  for space in no_break_spaces { plain = plain.replace(space, " ") }

  var words = List<Text>()
  for word in plain.trim().trim_suffix(".").trim_suffix("!").words() {
    is_after_reply = without_leading(words, ["so", "therefore"]) is ["no" | "none" | "not"]
    if word != "," or is_after_reply { words.push(word) }
  }

  without_leading(words, ["so", "therefore"])
}

fn split_quantifier(words: [Text]) -> (Quantifier, [Text])? {
  match words {
    ["all" | "every", ..] => (:all_of, words[1..])
    ["not", "all" | "every", ..] => (:not_all_of, words[2..])
    ["some", ..] => (:some_of, words[1..])
    // This "no" is a reply. To read it as "no bakers" would reverse what the student meant.
    ["no" | "none", "," | "a" | "an" | "the", ..] => none
    ["no" | "none", ..] => (:none_of, words[1..])
    else => none
  }
}

fn read_group(words: [Text], topic: Topic) -> Group {
  name = without_leading(words, ["a", "an", "the"]).join(" ")
  if name.is_empty() { fail Problem.not_a_statement }
  for group in Group.all {
    if topic.term(group).is_called(name) { return group }
  }

  fail Problem.unknown_group(name)
}

// Drops the first word if it's one of `choices`.
fn without_leading(words: [Text], choices: [Str]) -> [Text] {
  if words.first() is some(word) and choices.has(word) { words[1..] } else { words }
}
