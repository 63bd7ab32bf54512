// Helpers that give text straight to the readers of answers and statements, with no screen.
import ./course { Puzzle }
import ./english { Wording, bakers, uncorrected }
import ./logic { Group }
import ./reading { AnswerError, read_answer }
import ./supplied { read_first, read_sentence }
import ./wording { Topic }

// How the tutor would say back what it understood.
pub fn heard(typed: Str) -> Text {
  match read_answer(typed, bakers).answer {
    :conclusion(statement) => bakers.say(statement)
    :nothing => "nothing"
  }
}

pub fn check_reading(typed: Str, meant: Wording, groups: Topic) {
  (subject, predicate) = (meant.subject, meant.predicate)
  if meant.meaning() is some(conclusion) {
    expect read_answer(typed, groups) == uncorrected(conclusion)
  } else if subject == predicate or subject is :middle or predicate is :middle {
    expect read_answer(typed, groups) fails :not_the_outer_groups
  } else {
    (one, other) = (groups.term(subject).plural(), groups.term(predicate).after_are())
    expect read_answer(typed, groups) fails AnswerError.bad_clause(:ambiguous(one, other))
  }
}

pub fn pair_of(first: Str, second: Str) -> Puzzle {
  supplied.puzzle(65, read_first(first), read_sentence(second))
}

// How the tutor would show the pair, and then its groups from left to right.
pub fn shown(first: Str, second: Str) -> Text {
  Puzzle { premises, topic, .. } = pair_of(first, second)
  groups = Group.all.map(group => topic.term(group).plural())
  "{topic.say(premises.first)}; {topic.say(premises.second)}; {groups.join("|")}"
}
