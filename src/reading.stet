// Reads the answer that a student typed.
import ./clauses { Clause, ClauseError }
import ./judging { Answer }
import ./logic { Group, Statement }
import ./openings { Subject, name_in }
import ./typing { as_if_typed, bare, words_of }
import ./wording { Topic }

// Why an answer is handed back.
pub type AnswerError =
  | bad_clause(ClauseError)
  | unknown_group(Text)
  // The name is one slip from each of these groups.
  | near_several(Text, List<Group>)
  // It mentions the middle group, or the same group twice.
  | not_the_outer_groups

// A name, as it was typed, that was taken for this group's in spite of a slip.
pub data Correction { typed: Text, group: Group }

pub data Reading { answer: Answer, corrections: List<Correction> = [] }

const ways_to_say_nothing = [
  "nothing",
  "nothing follows",
  "nothing connects them",
  "nothing connects the outer groups",
  "no conclusion",
]

spec fn is_spelled_right(choices: [Text], group: Group, topic: Topic) -> Bool {
  any name in choices { topic.term(group).is_called(bare(name)) }
}

spec fn is_one_slip_off(choices: [Text], group: Group, topic: Topic) -> Bool {
  any name in choices { topic.term(group).is_nearly_called(bare(name)) }
}

spec fn is_reported(choices: [Text], group: Group, corrections: [Correction]) -> Bool {
  any correction in corrections { correction.group == group and choices.has(correction.typed) }
}

pub fn read_answer(typed: Str, topic: Topic) -> Reading {
  claim if succeeds and result.answer is :conclusion(statement) { statement.links(:left, :right) }

  // A name is reported as corrected exactly when it isn't a spelling of the group that's judged.
  claim if succeeds and result.answer is :conclusion(statement) {
    Clause.of(answer_words(typed)) is some(parts)
      and is_reported(subject_names(parts.subject), statement.subject, result.corrections)
        != is_spelled_right(subject_names(parts.subject), statement.subject, topic)
      and is_reported([parts.predicate_name()], statement.predicate, result.corrections)
        != is_spelled_right([parts.predicate_name()], statement.predicate, topic)
  }

  words = answer_words(typed)
  if ways_to_say_nothing.has(bare(words.join(" "))) and not openings.is_reply(words) {
    return Reading { answer: :nothing }
  }

  clause = Clause.of(words) else fail AnswerError.bad_clause(:not_a_statement)
  if openings.has_hyphenated_a(topic)
      and openings.answer_has_doubtful_a(name_words(clause.subject, topic), clause.predicate) {
    fail AnswerError.bad_clause(:doubtful_a)
  }

  if clause.could_be_reply { fail AnswerError.bad_clause(:not_a_statement) }

  var corrections = List<Correction>()
  subject = group_meant(subject_names(clause.subject), topic, edit corrections)
  predicate = group_meant([clause.predicate_name()], topic, edit corrections)
  if (subject, predicate) is not (:left, :right) | (:right, :left) {
    fail AnswerError.not_the_outer_groups
  }

  if clause.has_the_after_the_verb() { fail AnswerError.bad_clause(:the_after_the_verb) }
  form = clause.form else fail AnswerError.bad_clause(
    :ambiguous(topic.term(subject).plural(), topic.term(predicate).after_are())
  )
  Reading { answer: :conclusion(Statement(form, subject, predicate)), corrections }
}

// Pasted characters change neither what's read nor the objection.
pub proof fn pasted_answer_reads_as_typed(pasted: Str, typed: Str, topic: Topic) {
  require as_if_typed(pasted) == as_if_typed(typed)

  claim if read_answer(typed, topic) returns one {
    read_answer(pasted, topic) returns other and one == other
  }

  claim if read_answer(typed, topic) fails one and read_answer(pasted, topic) fails other {
    one == other
  }
}

fn answer_words(typed: Str) -> List<Text> {
  words = words_of(typed)
  if openings.conclusion_marker(words) is some(marker) and not marker.has_colon {
    return words[1..]
  }

  words
}

// The words that are taken for the subject's name. In "some of a kind are rare", that's all of them
// if there's a group called "of a kind".
fn name_words(subject: Subject, topic: Topic) -> [Text] {
  whole = bare(subject.whole.join(" "))
  is_read_whole = if subject_group(subject, topic) is some(group) {
    topic.term(group).is_called(whole)
  } else {
    Group.all.any(group => topic.term(group).is_nearly_called(whole))
  }

  if is_read_whole { subject.whole } else { subject.without_of }
}

// This forgives no slip.
pub fn subject_group(subject: Subject, topic: Topic) -> Group? {
  group_called(subject_names(subject), topic)
}

// In the order that they're tried.
fn subject_names(subject: Subject) -> List<Text> {
  [name_in(subject.without_of), name_in(subject.whole)]
}

// `choices` are the ways to read one name. A slip is forgiven only if none of them is spelled
// right, and just one group could be meant.
fn group_meant(choices: [Text], topic: Topic, edit corrections: List<Correction>) -> Group {
  claim if any group: Group { is_spelled_right(choices, group, topic) } {
    succeeds and is_spelled_right(choices, result, topic)
  } else if Group.all.count(group => is_one_slip_off(choices, group, topic)) == 1 {
    succeeds and is_one_slip_off(choices, result, topic)
  } else {
    fails
  }

  claim if succeeds {
    if is_spelled_right(choices, result, topic) {
      corrections == old corrections
    } else {
      any typed in choices {
        corrections == old corrections + [Correction { typed, group: result }]
      }
    }
  }

  if group_called(choices, topic) is some(group) { return group }

  near = Group.all.filter_map(group => {
    typed = try choices.first_where(name => topic.term(group).is_nearly_called(bare(name)))
    Correction { typed, group }
  })

  found = near.first() else fail no_group_error(choices[0])
  if near.size > 1 {
    fail AnswerError.near_several(found.typed, near.map(each => each.group))
  }

  corrections.push(found)
  found.group
}

fn group_called(choices: [Text], topic: Topic) -> Group? {
  for name in choices {
    wanted = bare(name)
    if Group.all.first_where(group => topic.term(group).is_called(wanted)) is some(group) {
      return group
    }
  }

  none
}

fn no_group_error(name: Str) -> AnswerError {
  if name.is_empty() { :bad_clause(:not_a_statement) } else { :unknown_group(bare(name)) }
}
