// What the tutor says to the student.
import ./course { Puzzle }
import ./judging { Counterexample, Verdict }
import ./logic { Emptiness, Group, Region, Statement }
import ./reading { Problem }
import ./wording { Topic, capitalized, listed }

pub type Tone = plain | quiet | right | wrong | caution

pub data Paragraph { text: Text, tone: Tone }

pub fn Paragraph.new(take text: Text, tone: Tone = :plain) -> Paragraph { Paragraph { text, tone } }

const gap = Paragraph("")

pub fn question(topic: Topic) -> List<Paragraph> {
  [
    Paragraph("What follows about {outer_groups(topic)}? Type one of these:"),
    gap,
    Paragraph("  all … are …"),
    Paragraph("  no … are …"),
    Paragraph("  some … are …"),
    Paragraph("  some … are not …"),
    Paragraph("  nothing"),
  ]
}

pub fn on_problem(problem: Problem, topic: Topic) -> List<Paragraph> {
  message: Text = match problem {
    :not_a_statement => "I can't read that as a conclusion."
    :unknown_group(name) => "There's no group called “{name}” here."
    :not_the_outer_groups =>
      "A conclusion connects {outer_groups(topic)}, and leaves {topic.middle.plural()} out."
    :ambiguous(subject, predicate) => {
      strong = topic.say(Statement(:none_are, subject, predicate))
      weak = topic.say(Statement(:some_are_not, subject, predicate))
      "That could mean “{strong}” or “{weak}”. Which is it?"
    }
  }

  [Paragraph(message, :caution), gap] + question(topic)
}

// `browsed` says which counterexample to describe, if there are several.
pub fn on_verdict(verdict: Verdict, puzzle: Puzzle, browsed: Size) -> List<Paragraph> {
  topic = puzzle.topic
  match verdict {
    :proved(conclusion) => [Paragraph("✓ It follows that {topic.say(conclusion)}.", :right)]
    :missed(conclusion) => [Paragraph("✗ Something does follow: {topic.say(conclusion)}.", :wrong)]
    :refuted(example) => [
      Paragraph("✗ It doesn't follow that {topic.say(example.conclusion)}.", :wrong),
      Paragraph("Imagine a world with nobody but:"),
    ] + story(example, puzzle)
    :nothing_follows(examples) => [
      Paragraph("✓ Right: nothing follows.", :right),
      Paragraph("Each conclusion is false in some world."),
      Paragraph("World {browsed + 1} of {examples.size} (↑ ↓) has nobody but:"),
    ] + story(examples[browsed], puzzle)
  }
}

// For an answer that the other setting would judge the other way.
pub fn on_close_call(emptiness: Emptiness, is_right: Bool) -> List<Paragraph> {
  condition = match emptiness {
    :may_be_empty => "were never"
    :never_empty => "could be"
  }

  outcome = if is_right { "wrong" } else { "right" }
  [Paragraph("You'd be {outcome} if groups {condition} empty.", :caution)]
}

// Introduces the cast, and then checks all three statements against them.
fn story(example: Counterexample, puzzle: Puzzle) -> List<Paragraph> {
  var paragraphs: List<Paragraph> = [gap]
  for at, person in example.cast {
    traits = Group.all.map(group => {
      "{if person.is_in(group) { "" } else { "not " }}{puzzle.topic.term(group).after_is()}"
    })

    paragraphs.push(Paragraph("{puzzle.character(at)}: {traits.join(", ")}"))
  }

  paragraphs + [
    gap,
    Paragraph("True: {checked(puzzle.premises.first, example.cast, puzzle)}"),
    Paragraph("True: {checked(puzzle.premises.second, example.cast, puzzle)}"),
    Paragraph("False: {checked(example.conclusion, example.cast, puzzle)}", :wrong),
  ]
}

// The statement, followed by the characters who settle it.
fn checked(statement: Statement, cast: [Region], puzzle: Puzzle) -> Text {
  // One example settles it. If there isn't one, each member of the subject has to be looked at.
  examples = names_where(cast, puzzle, person => statement.covers(person))
  members = names_where(cast, puzzle, person => person.is_in(statement.subject))
  is_example_inside = statement.form is :none_are | :some_are
  reason = if not examples.is_empty() {
    who_is(examples, is_example_inside)
  } else if not members.is_empty() {
    who_is(members, not is_example_inside)
  } else {
    "there are no {puzzle.topic.term(statement.subject).plural()}"
  }

  "{puzzle.topic.say(statement)} ({reason})."
}

fn names_where(cast: [Region], puzzle: Puzzle, is_wanted: fn(Region) -> Bool) -> List<Text> {
  var names = List<Text>()
  for at, person in cast {
    if is_wanted(person) { names.push(puzzle.character(at)) }
  }

  names
}

// As in "Ada is" or "Ada and Bo aren't".
fn who_is(names: [Text], is_so: Bool) -> Text {
  verb = if names.size == 1 { "is" } else { "are" }
  "{listed(names)} {verb}{if is_so { "" } else { "n't" }}"
}

fn outer_groups(topic: Topic) -> Text { "{topic.left.plural()} and {topic.right.plural()}" }
