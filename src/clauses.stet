// Takes a statement apart, whether it's an answer or was supplied for a puzzle.
import ./logic { Form }
import ./openings { Subject, name_in }
import ./typing { bare, opens_with, without_leading }

// What can be wrong with both an answer and a supplied statement.
pub type ClauseError =
  | not_a_statement
  // The "A" of "A students" could be an article or part of a name.
  | doubtful_a
  // "All bakers are the tall people" can mean that the two groups are the same.
  | the_after_the_verb
  // "All bakers are not tall" can mean that none are, or only that some aren't. The names are as
  // the tutor would say them.
  | ambiguous(subject: Text, predicate: Text)

type Quantifier = all_of | not_all_of | some_of | none_of

// A statement that's been taken apart, before anything is made of its names. Each word is as it was
// typed, with any comma that follows it. The form is none if it has two meanings.
pub data Clause { form: Form?, subject: Subject, predicate: [Text], could_be_reply: Bool }

pub fn Clause.of(words: [Text]) -> Clause? {
  (quantifier, rest) = try split_quantifier(words)
  verb_at = try rest.find_where(word => bare(word) is "are" | "is")
  after_verb = rest[verb_at + 1..]
  Clause {
    form: form_of(quantifier, opens_with(after_verb, ["not"])),
    subject: Subject(rest[..verb_at]),
    predicate: without_leading(after_verb, ["not"]),
    could_be_reply: openings.could_be_reply(words),
  }
}

pub fn Clause.subject_name(self) -> Text { name_in(@subject.without_of) }

pub fn Clause.predicate_name(self) -> Text { name_in(@predicate) }

pub fn Clause.has_the_after_the_verb(self) -> Bool { opens_with(@predicate, ["the"]) }

fn split_quantifier(words: [Text]) -> (Quantifier, [Text])? {
  if openings.is_reply(words) { return none }
  match words.first_items(2).map(word => bare(word)) {
    ["all" | "every", ..] => (:all_of, words[1..])
    ["not", "all" | "every"] => (:not_all_of, words[2..])
    ["some", ..] => (:some_of, words[1..])
    ["no" | "none", ..] => (:none_of, words[1..])
    else => none
  }
}

table form_of(quantifier: Quantifier, is_negated: Bool) -> Form? {
  :all_of     | false => :all_are
  :all_of     | true  => none
  :not_all_of | false => :some_are_not
  :not_all_of | true  => :some_are
  :some_of    | false => :some_are
  :some_of    | true  => :some_are_not
  :none_of    | false => :none_are
  :none_of    | true  => :all_are
}
