// What the tutor says to the student.
import unicode
import ./clauses { ClauseError }
import ./course { Puzzle }
import ./judging { Counterexample, Verdict }
import ./logic { Emptiness, Group, Region, Statement }
import ./names { NameError }
import ./reading { Correction, AnswerError }
import ./supplied { StatementError }
import ./wording { Topic, capitalized, listed, phrase }

pub type Tone = plain | right | wrong | caution

// If there's a lead, it stands to the left of the text, like a bullet.
pub data Paragraph { lead: Text = "", text: Text, tone: Tone = :plain }

pub fn Paragraph.new(take text: Text, tone: Tone = :plain) -> Paragraph { Paragraph { text, tone } }

pub const gap = Paragraph("")

const forms: List<Paragraph> = [
  Paragraph("  all … are …     some … are …"),
  Paragraph("  no … are …      some … are not …"),
]

pub fn question(topic: Topic) -> List<Paragraph> {
  asking = Paragraph("What follows about {outer_groups(topic)}? Type one of these:")
  [asking] + forms + [Paragraph("  nothing")]
}

pub fn on_answer_error(error: AnswerError, topic: Topic) -> Paragraph {
  message: Text = match error {
    :bad_clause(cause) => explain_clause_error(cause, "a conclusion")
    :unknown_group(name) => no_group_called(name)
    :near_several(name, groups) => {
      choices = groups.map(group => "“{topic.term(group).plural()}”")
      "{no_group_called(name)} Do you mean {choices.join(" or ")}?"
    }
    :not_the_outer_groups =>
      "A conclusion connects {outer_groups(topic)}, and leaves {topic.middle.plural()} out."
  }

  Paragraph(message, :caution)
}

fn no_group_called(name: Str) -> Text { "There's no group called “{name}” here." }

// What's said while a puzzle is being typed in.
pub fn on_entry(error: StatementError?) -> List<Paragraph> {
  var said = List<Paragraph>()
  if error is some(found) {
    said.extend([Paragraph(explain_statement_error(found), :caution), gap])
  }

  said.push(Paragraph("Type two statements that share one of three groups. Each is one of these:"))
  said + forms + [
    gap,
    Paragraph("Spell the shared group the same way both times, both singular or both plural."),
    Paragraph("Esc clears the line, or on an empty line gives up."),
  ]
}

pub fn explain_statement_error(error: StatementError) -> Text {
  match error {
    :bad_clause(cause) => explain_clause_error(cause, "a statement with all, some or no")
    :marks_a_conclusion(marker) =>
      "An opening “{marker}” marks a conclusion, but a puzzle needs two statements that are given."
    :bad_name(cause) => explain_name_error(cause)
    :one_group(name) => "A statement needs two groups, but both of these are {name.text}."
    :wrong_groups(groups) => {
      found = listed(groups.map(name => name.text))
      "I read {groups.size} groups: {found}. A pair needs three, with exactly one in both statements."
    }
    :mistakable(one, other) => "An answer couldn't tell “{one}” from “{other}”. Rename one of them."
  }
}

// `wanted` is what the text should have been.
fn explain_clause_error(error: ClauseError, wanted: Str) -> Text {
  match error {
    :not_a_statement => "I can't read that as {wanted}."
    :doubtful_a =>
      "An opening “a” could be part of a name. Use a hyphen, as in “A-students”, or leave it out."
    :the_after_the_verb => "A “the” after the verb could mean the whole group. Say it without one."
    :ambiguous(subject, predicate) => {
      strong = phrase(:none_are, subject, predicate)
      weak = phrase(:some_are_not, subject, predicate)
      "That could mean “{strong}” or “{weak}”. Which is it?"
    }
  }
}

fn explain_name_error(error: NameError) -> Text {
  match error {
    :too_long => "A name can have at most {names.max_length} characters."
    :bad_character(char) =>
      "A name can't contain {describe(char)}. Use letters, digits, spaces, hyphens and apostrophes."
    :reserved_word(word) => "A name can't contain the word “{word}”."
    :opens_with_article => "One article is skipped, and a name can't open with another."
    :opens_with_qualifier(opening) =>
      "A name can't open with “{opening}”, which could change the meaning. "
        + "Give a plain all, no or some statement."
  }
}

fn describe(char: Char) -> Text {
  if unicode.is_printable(char) and not unicode.is_default_ignorable(char) { return "“{char}”" }
  "the invisible character U+{Int(char).hex(4).upper_ascii()}"
}

pub fn headline(verdict: Verdict, topic: Topic) -> Paragraph {
  text: Text = match verdict {
    :proved(conclusion) => "It follows that {topic.say(conclusion)}."
    :refuted(example) => "It doesn't follow that {topic.say(example.conclusion)}."
    :nothing_follows(_) => "Right: nothing follows."
    :missed(conclusion) => "Something does follow: {topic.say(conclusion)}."
  }

  if verdict.is_right() { return Paragraph { lead: "✓", text, tone: :right } }
  Paragraph { lead: "✗", text, tone: :wrong }
}

pub fn on_correction(correction: Correction, topic: Topic) -> Paragraph {
  Paragraph("I read “{correction.typed}” as “{topic.term(correction.group).plural()}”.", :caution)
}

// For an answer that the other setting would judge the other way.
pub fn on_close_call(emptiness: Emptiness, is_right: Bool) -> Paragraph {
  condition = match emptiness {
    :may_be_empty => "were never"
    :never_empty => "could be"
  }

  outcome = if is_right { "wrong" } else { "right" }
  Paragraph("You'd be {outcome} if groups {condition} empty.", :caution)
}

// Introduces the cast, and then checks all three statements against them.
pub fn story(example: Counterexample, puzzle: Puzzle) -> List<Paragraph> {
  Counterexample { conclusion, cast } = example
  var said = List<Paragraph>()
  for at, person in cast {
    text = puzzle.topic.describe(person, Group.all).join(", ")
    said.push(Paragraph { lead: "{puzzle.character(at)}:", text })
  }

  said + [
    gap,
    Paragraph { lead: "True:", text: checked(puzzle.premises.first, cast, puzzle) },
    Paragraph { lead: "True:", text: checked(puzzle.premises.second, cast, puzzle) },
    Paragraph { lead: "False:", text: checked(conclusion, cast, puzzle), tone: :wrong },
  ]
}

// The statement, followed by the characters who settle it.
fn checked(statement: Statement, cast: [Region], puzzle: Puzzle) -> Text {
  // One example settles it. If there isn't one, each member of the subject has to be looked at.
  examples = names_where(cast, puzzle, person => statement.covers(person))
  members = names_where(cast, puzzle, person => person.is_in(statement.subject))
  is_example_inside = statement.form is :none_are | :some_are
  reason = if not examples.is_empty() {
    who_is(examples, is_example_inside)
  } else if not members.is_empty() {
    who_is(members, not is_example_inside)
  } else {
    "there are no {puzzle.topic.term(statement.subject).plural()}"
  }

  "{puzzle.topic.say(statement)} ({reason})."
}

fn names_where(cast: [Region], puzzle: Puzzle, is_wanted: fn(Region) -> Bool) -> List<Text> {
  var found = List<Text>()
  for at, person in cast {
    if is_wanted(person) { found.push(puzzle.character(at)) }
  }

  found
}

// As in "Ada is" or "Ada and Bo aren't".
fn who_is(people: [Text], is_so: Bool) -> Text {
  verb = if people.size == 1 { "is" } else { "are" }
  "{listed(people)} {verb}{if is_so { "" } else { "n't" }}"
}

fn outer_groups(topic: Topic) -> Text { "{topic.left.plural()} and {topic.right.plural()}" }
