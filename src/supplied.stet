// Makes a puzzle from two statements that a student or a teacher wrote.
import ./clauses { Clause, ClauseError }
import ./course { Puzzle, PuzzleNumber }
import ./logic { Form, Group, Premises, Statement }
import ./names { NameError, Name }
import ./openings { Subject }
import ./reading
import ./typing
import ./wording { Topic }

// A statement in its writer's names, before its groups have been given rings.
pub data Sentence { form: Form, subject: Name, predicate: Name }

// Why a statement is handed back.
pub type StatementError =
  | bad_clause(ClauseError)
  // It opens with this word, such as "therefore".
  | marks_a_conclusion(Text)
  | bad_name(NameError)
  | one_group(Name)
  // The pair needs three groups, with one in both statements. These are the ones that it has.
  | wrong_groups(List<Name>)
  // An answer about the first, such as "some of age are rich", would be read as about the second.
  | mistakable(Text, Text)

pub fn read_sentence(typed: Str) -> Sentence {
  words = typing.words_of(typed)
  if openings.conclusion_marker(words) is some(marker) {
    fail StatementError.marks_a_conclusion(marker.word)
  }

  clause = Clause.of(words) else fail StatementError.bad_clause(:not_a_statement)
  if openings.statement_has_doubtful_a(clause.subject.without_of, clause.predicate) {
    fail StatementError.bad_clause(:doubtful_a)
  }

  if clause.could_be_reply { fail StatementError.bad_clause(:not_a_statement) }

  subject = read_name(clause.subject_name())
  predicate = read_name(clause.predicate_name())
  if clause.has_the_after_the_verb() { fail StatementError.bad_clause(:the_after_the_verb) }
  form = clause.form else fail StatementError.bad_clause(:ambiguous(subject.text, predicate.text))
  Sentence { form, subject, predicate }
}

// Pasted characters change neither what's read nor the error.
pub proof fn pasted_statement_reads_as_typed(pasted: Str, typed: Str) {
  require typing.as_if_typed(pasted) == typing.as_if_typed(typed)

  claim if read_sentence(typed) returns one { read_sentence(pasted) returns other and one == other }
  claim if read_sentence(typed) fails one and read_sentence(pasted) fails other { one == other }
}

// A second statement isn't tested like this, since it's handed back with all of the pair's groups.
pub fn read_first(typed: Str) -> Sentence {
  first = read_sentence(typed)
  if first.subject.key == first.predicate.key { fail StatementError.one_group(first.subject) }
  first
}

fn read_name(text: Str) -> Name {
  if text.is_empty() { fail StatementError.bad_clause(:not_a_statement) }
  Name(text) catch error { fail StatementError.bad_name(error) }
}

spec fn is_named(group: Group, name: Name, topic: Topic) -> Bool {
  topic.term(group) is :label(label) and label.key == name.key
}

spec fn says(premise: Statement, sentence: Sentence, topic: Topic) -> Bool {
  premise.form == sentence.form
    and is_named(premise.subject, sentence.subject, topic)
    and is_named(premise.predicate, sentence.predicate, topic)
}

// Each statement has two groups, and exactly one of the first's is in the second.
spec fn is_pair(first: Sentence, second: Sentence) -> Bool {
  (a, b, c, d) = (first.subject.key, first.predicate.key, second.subject.key, second.predicate.key)
  a != b and c != d and (a == c or a == d) != (b == c or b == d)
}

pub fn puzzle(number: PuzzleNumber, first: Sentence, second: Sentence) -> Puzzle {
  claim (fails StatementError.wrong_groups(_)) == not is_pair(first, second)
  claim if succeeds {
    says(result.premises.first, first, result.topic)
      and says(result.premises.second, second, result.topic)
  }

  // No group gets two rings.
  claim if succeeds {
    every name in [first.subject, first.predicate, second.subject, second.predicate] {
      Group.all.count(group => is_named(group, name, result.topic)) == 1
    }
  }

  groups = groups_in(first, second)
  if groups.size != 3
      or second.subject.key == second.predicate.key
      or first.subject.key == first.predicate.key {
    fail StatementError.wrong_groups(groups)
  }

  (left, middle) = if second.mentions(first.subject) {
    (first.predicate, first.subject)
  } else {
    (first.subject, first.predicate)
  }

  right = if second.subject.key == middle.key { second.predicate } else { second.subject }
  topic = Topic { left: :label(left), middle: :label(middle), right: :label(right) }
  if mix_up(topic) is some(error) { fail error }
  premises = Premises { first: first.placed(middle, :left), second: second.placed(middle, :right) }
  Puzzle { number, premises, topic }
}

// Each group once, by the name that it was first given.
fn groups_in(first: Sentence, second: Sentence) -> List<Name> {
  var groups = List<Name>()
  for name in [first.subject, first.predicate, second.subject, second.predicate] {
    if not groups.any(group => group.key == name.key) { groups.push(name) }
  }

  groups
}

fn Sentence.mentions(self, name: Name) -> Bool {
  @subject.key == name.key or @predicate.key == name.key
}

fn Sentence.placed(self, middle: Name, outer: Group) -> Statement {
  if @subject.key == middle.key {
    Statement(@form, :middle, outer)
  } else {
    Statement(@form, outer, :middle)
  }
}

fn mix_up(topic: Topic) -> StatementError? {
  for group in Group.all {
    name = topic.term(group).plural()
    heard = reading.subject_group(Subject(name.words().map(word => Text(word))), topic)
    if heard is some(other) and other != group {
      return :mistakable(name, topic.term(other).plural())
    }
  }

  none
}
