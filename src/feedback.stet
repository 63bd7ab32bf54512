// What the tutor says to the student.
import ./course { Puzzle }
import ./judging { Counterexample, Verdict }
import ./logic { Emptiness, Group, Region, Statement }
import ./reading { Problem }
import ./wording { Topic, capitalized, listed }

pub type Tone = plain | right | wrong | caution

// If there's a lead, it stands to the left of the text, like a bullet.
pub data Paragraph { lead: Text = "", text: Text, tone: Tone = :plain }

pub fn Paragraph.new(take text: Text, tone: Tone = :plain) -> Paragraph { Paragraph { text, tone } }

pub const gap = Paragraph("")

pub fn question(topic: Topic) -> List<Paragraph> {
  [
    Paragraph("What follows about {outer_groups(topic)}? Type one of these:"),
    Paragraph("  all … are …     some … are …"),
    Paragraph("  no … are …      some … are not …"),
    Paragraph("  nothing"),
  ]
}

pub fn on_problem(problem: Problem, topic: Topic) -> List<Paragraph> {
  message: Text = match problem {
    :not_a_statement => "I can't read that as a conclusion."
    :unknown_group(name) => "There's no group called “{name}” here."
    :not_the_outer_groups =>
      "A conclusion connects {outer_groups(topic)}, and leaves {topic.middle.plural()} out."
    :ambiguous(subject, predicate) => {
      strong = topic.say(Statement(:none_are, subject, predicate))
      weak = topic.say(Statement(:some_are_not, subject, predicate))
      "That could mean “{strong}” or “{weak}”. Which is it?"
    }
    :the_after_the_verb => "A “the” after the verb could mean the whole group. Say it without one."
  }

  [Paragraph(message, :caution), gap] + question(topic)
}

pub fn headline(verdict: Verdict, topic: Topic) -> Paragraph {
  text: Text = match verdict {
    :proved(conclusion) => "It follows that {topic.say(conclusion)}."
    :refuted(example) => "It doesn't follow that {topic.say(example.conclusion)}."
    :nothing_follows(_) => "Right: nothing follows."
    :missed(conclusion) => "Something does follow: {topic.say(conclusion)}."
  }

  if verdict.is_right() { return Paragraph { lead: "✓", text, tone: :right } }
  Paragraph { lead: "✗", text, tone: :wrong }
}

// For an answer that the other setting would judge the other way.
pub fn on_close_call(emptiness: Emptiness, is_right: Bool) -> Paragraph {
  condition = match emptiness {
    :may_be_empty => "were never"
    :never_empty => "could be"
  }

  outcome = if is_right { "wrong" } else { "right" }
  Paragraph("You'd be {outcome} if groups {condition} empty.", :caution)
}

// Introduces the cast, and then checks all three statements against them.
pub fn story(example: Counterexample, puzzle: Puzzle) -> List<Paragraph> {
  Counterexample { conclusion, cast } = example
  var said = List<Paragraph>()
  for at, person in cast {
    text = puzzle.topic.describe(person, Group.all).join(", ")
    said.push(Paragraph { lead: "{puzzle.character(at)}:", text })
  }

  said + [
    gap,
    Paragraph { lead: "True:", text: checked(puzzle.premises.first, cast, puzzle) },
    Paragraph { lead: "True:", text: checked(puzzle.premises.second, cast, puzzle) },
    Paragraph { lead: "False:", text: checked(conclusion, cast, puzzle), tone: :wrong },
  ]
}

// The statement, followed by the characters who settle it.
fn checked(statement: Statement, cast: [Region], puzzle: Puzzle) -> Text {
  // One example settles it. If there isn't one, each member of the subject has to be looked at.
  examples = names_where(cast, puzzle, person => statement.covers(person))
  members = names_where(cast, puzzle, person => person.is_in(statement.subject))
  is_example_inside = statement.form is :none_are | :some_are
  reason = if not examples.is_empty() {
    who_is(examples, is_example_inside)
  } else if not members.is_empty() {
    who_is(members, not is_example_inside)
  } else {
    "there are no {puzzle.topic.term(statement.subject).plural()}"
  }

  "{puzzle.topic.say(statement)} ({reason})."
}

fn names_where(cast: [Region], puzzle: Puzzle, is_wanted: fn(Region) -> Bool) -> List<Text> {
  var names = List<Text>()
  for at, person in cast {
    if is_wanted(person) { names.push(puzzle.character(at)) }
  }

  names
}

// As in "Ada is" or "Ada and Bo aren't".
fn who_is(names: [Text], is_so: Bool) -> Text {
  verb = if names.size == 1 { "is" } else { "are" }
  "{listed(names)} {verb}{if is_so { "" } else { "n't" }}"
}

fn outer_groups(topic: Topic) -> Text { "{topic.left.plural()} and {topic.right.plural()}" }
