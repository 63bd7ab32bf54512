// The opening words that are skipped, and the doubtful ones that get text handed back. Each word
// has its tests together, for statements, answers and the screen. main.tests tries them in sheets.
import ./english { Opening, Verb, Wording, labeled, uncorrected }
import ./feedback { explain_statement_error }
import ./keyboard { add, escape, next }
import ./logic { Statement, conclusions }
import ./reader { check_reading, heard, pair_of, shown }
import ./reading { Correction, read_answer }
import ./supplied { StatementError, read_first, read_sentence }
import ./tutor { prose, screen_after, words_after }

// "So" and "therefore".

test "an opening so or therefore marks a conclusion, whatever comes after it" {
  (opening, marker): (Text, Text) = each(
    ("so", "so"),
    ("So,", "so"),
    ("\u{a0}THEREFORE ,", "therefore"),
    ("Therefore:", "therefore"),
  )
  for rest in [
    "",
    "none of the cats are dogs",
    "none of A students are keen",
    "Socrates is a man",
  ] {
    expect read_first("{opening} {rest}") fails StatementError.marks_a_conclusion(marker)
    expect pair_of("all cats are keen", "{opening} {rest}") fails StatementError.marks_a_conclusion(
      marker
    )
  }
}

test "therefore gets a statement handed back, but may open an answer" {
  screen = words_after("{add}All men are mortal\rTherefore all Greeks are men\r")
  expect screen.contains("All men are mortal. Second: Therefore all Greeks are men ─")
  expect screen.contains("“therefore” marks a conclusion")
  expect screen_after("Therefore, all pirates are brave\r", 2).contains("✓")
}

// A "no" that could be a reply.

test "a no that stands by itself isn't read as part of the statement" {
  typed = each(
    "No, bakers are tall",
    "no,bakers are not tall",
    "So, no, bakers are tall.",
    "none, bakers are tall",
    "no a baker is tall",
    "no the bakers aren't tall",
  )
  expect heard(typed) fails :bad_clause(:not_a_statement)
}

test "nor is a not that stands by itself" {
  typed =
    each("Not, all bakers are tall", "so not,every baker is tall", "not , all bakers are tall")
  expect heard(typed) fails :bad_clause(:not_a_statement)
  expect heard("not all, bakers are not, tall") == "some bakers are tall"
}

test "a comma after an opening not gets the answer handed back" {
  screen = screen_after("Not, all pirates are brave\r", 2)
  expect screen.contains("So: Not, all pirates are brave") and screen.contains("I can't read that")
}

// "Of" and "the".

test "an opening of is skipped before the verb, but not after it" {
  added = "{add}All of noble birth are rich\rAll rich people are happy\r"
  expect screen_after(added).contains("All noble birth are rich.")

  solved = "{added}all of noble birth are happy\r"
  expect prose(screen_after(solved))
    .starts_with("✓ It follows that all noble birth are happy. Anyone")

  screen = screen_after("{solved}some happy people are of noble birth\r")
  expect prose(screen).starts_with("There's no group called “of noble birth” here.")
  expect screen.contains("1 solved")
}

test "a the is skipped before the verb, but not after it" {
  expect heard("all the bakers are tall") == "all bakers are tall"
  expect heard("all bakers are the tall people") fails :bad_clause(:the_after_the_verb)
  expect heard("some tall people aren't the bakers") fails :bad_clause(:the_after_the_verb)
}

test "an answer that could say that two groups are the same is handed back" {
  typed = each("all the pirates are the brave people", "every pirate is the brave person")
  screen = screen_after("{typed}\r", 2)
  expect screen.contains("So: {typed}") and screen.contains("0 solved")
  expect prose(screen).starts_with("A “the” after the verb could mean the whole group.")
}

// "A" in a statement.

test "an a that opens a longer name is handed back, unless it's small and after the verb" {
  opening = each("all", "every", "not all", "some", "some of", "no", "none", "None of")
  verb = each("are", "is not", "aren't")
  for (subject, predicate) in [
    ("A students", "keen"),
    ("a cat", "a dog"),
    ("A, students", "keen"),
    ("A people", "keen"),
    ("girls", "A students"),
    ("girls", "A, students"),
  ] {
    typed = "{opening} {subject} {verb} {predicate}"
    expect read_first(typed) fails :bad_clause(:doubtful_a)
    expect pair_of("all girls are keen", typed) fails :bad_clause(:doubtful_a)
  }
}

test "any other a is read as it was meant" {
  expect shown("all A-students are keen", "no A are keen")
    == "all A-students are keen; no A are keen; A-students|keen|A"
  expect shown("every whale is a mammal", "some grade A fish isn't a mammal")
    == "all whale are mammal; some grade A fish are not mammal; whale|mammal|grade A fish"
  expect shown("every B is A", "every C is an A") == "all B are A; all C are A; B|A|C"
}

test "an A that can't be mistaken is accepted in a first statement" {
  (typed, shown) = each(
    ("all A-students are keen", "All A-students are keen."),
    ("all A are B", "All A are B."),
    ("every whale is a mammal", "All whale are mammal."),
  )
  expect words_after("{add}{typed}\r").contains("{shown} Second:")
}

// "A" in an answer.

test "A by itself is a name, and is an article before any other word" {
  groups = labeled("A", "B", "C")
  typed = each("no a are c", "No A is a C", "none of the A are C", "no a, are c")
  expect read_answer(typed, groups) == uncorrected(Statement(:none_are, :left, :right))
  expect read_answer("every C is an A", groups) == uncorrected(Statement(:all_are, :right, :left))
  expect read_answer("every C is a person", groups) fails :unknown_group("person")
  expect read_answer(each("no a C is A", "No, A are C"), groups) fails :bad_clause(:not_a_statement)
}

fn objection_to(typed: Str, groups: Topic) -> Text? {
  _ = read_answer(typed, groups) catch error { return feedback.on_answer_error(error, groups).text }

  none
}

test "leaving out the hyphen after an A never gets an answer judged as about another group" (
  wording: Wording,
  hyphenated: Group,
  is_shouted: Bool,
) {
  // Without its A, the name is a group's. With it, it's one slip from another's.
  var labels: List<Text> = ["students", "B students"]
  labels.insert(Int(hyphenated), each("A-students", "a-students"))
  groups = labeled(labels[0], labels[1], labels[2])

  spaced = wording.text(groups).replace("-", " ")
  typed = if is_shouted { spaced.upper_ascii() } else { spaced }
  if spaced.lower_ascii().contains(" a ") {
    expect objection_to(typed, groups) is some(reason) and reason.contains("Use a hyphen")
  } else {
    check_reading(typed, wording, groups)
  }

  with_hyphen = Wording { ..wording, has_article: false }
  check_reading(with_hyphen.text(groups), with_hyphen, groups)
}

test "beside a name that begins with A-, an a that opens no name is still read" {
  groups = labeled(each("A", "grade A eggs", "of a kind", "of A levels"), "A-students", "rare")
  for conclusion in conclusions {
    expect read_answer(groups.say(conclusion), groups) == uncorrected(conclusion)
  }

  expect read_answer(
    "some of a knd are rare",
    labeled("of a kind", "A-students", "rare"),
  ).corrections == [Correction { typed: "of a knd", group: :left }]
}

const a_students = "{add}All A-students are keen\rSome students are A-students\r"

test "an answer that could lose its A is handed back, advising a hyphen" {
  typed = each("all A students are keen", "some A students are keen", "some keen are a students")
  screen = screen_after("{a_students}{typed}\r")
  expect screen.contains("So: {typed}") and screen.contains("0 solved")
  expect prose(screen).contains("Use a hyphen, as in “A-students”, or leave it out.")

  solved = "{a_students}some students are keen\r"
  expect screen_after(solved).contains("✓")
  expect screen_after("{solved}{typed}\r{escape}") == screen_after(solved)
}

test "an answer's a is doubtful after no or of the, but a comma after no makes a reply" {
  added = "{add}All A\u{2011}students are keen\rSome students are A\u{2010}students\r"
  (typed, reply) = each(
    ("no a student is keen", "An opening “a” could be part of a name. Use a hyphen"),
    ("all of the A students are keen", "An opening “a” could be part of a name. Use a hyphen"),
    ("No, a student is keen", "I can't read that as a conclusion."),
    ("some of the \u{fb06}udents are keen", "✓ It follows that some students are keen. We know"),
  )
  expect prose(screen_after("{added}{typed}\r")).starts_with(reply)
}

test "the lesson's other puzzles still skip an answer's a" {
  expect screen_after("{a_students}{add}All A are B\rAll B are C\revery A is a C\r").contains("✓")
  expect screen_after("{a_students}{next}{next}\tSOME BRAVE PERSON IS A PIRATE\r").contains("✓")
}

// "But", "one" and the other words that could qualify a statement.

// A qualifier can belong to the quantifier or the verb before it. The others only look as if they
// might.
table Phrase | text: Str      | is_qualifier: Bool {
  but        | "but"          | true
  excepting  | "except"       | true
  saving     | "save"         | true
  joining    | "and"          | true
  one        | "one"          | true
  other_than | "other than"   | true
  members    | "members"      | false
  butlers    | "butlers"      | false
  exceptions | "exceptions"   | false
  savers     | "savers"       | false
  band       | "band"         | false
  one_eyed   | "one-eyed"     | false
  ones       | "one's"        | false
  other      | "other"        | false
  thanes     | "other thanes" | false
}

type Phrases = List<Phrase> where 1 <= it.size <= 3

test "either name, in any wording, is kept whole unless its opening could qualify the statement" (
  phrases: Phrases,
  opening: Opening,
  verb: Verb,
  is_shouted: Bool,
) {
  written = phrases.map(phrase => phrase.text).join(" ")
  name = if is_shouted { written.upper_ascii() } else { written }
  for typed in [
    "{opening.words} {name} {verb.words} voters",
    "{opening.words} voters {verb.words} {name}",
    "{opening.words} voters {verb.words} a {name}",
  ] {
    sentence = read_sentence(typed) catch error {
      if phrases[0].is_qualifier {
        expect explain_statement_error(error).contains("“{phrases[0].text}”")
      } else {
        expect opening.amount is :all_of
          and verb.is_negative
          and error is :bad_clause(:ambiguous(_, _))
      }

      continue
    }

    expect not phrases[0].is_qualifier
    expect sentence.subject.text == name or sentence.predicate.text == name
  }
}

test "a statement such as none but members are voters is handed back, quoting the doubtful words" {
  (typed, opening) = each(
    ("None but members are voters", "but"),
    ("All except members are guests", "except"),
    ("None save members are voters", "save"),
    ("None other than members are voters", "other than"),
    ("All and only members are voters", "and"),
    ("No one but members is a voter", "one"),
    ("No one is perfect", "one"),
    ("All men are but mortals", "but"),
  )
  screen = words_after("nothing\r{add}{typed}\r")
  expect screen.contains("First: {typed} ─") and screen.contains("“{opening}”")
  expect screen.contains("a plain all, no or some statement")
  expect screen_after("nothing\r{add}{typed}\r{escape}{escape}") == screen_after("nothing\r")
}

test "those words are allowed later in a name, and in a longer word" {
  keys = "{add}All butlers are poor but honest\rNo one-eyed cats are poor but honest\r"
  expect screen_after(keys).contains("Puzzle 65/65, 0 solved")
  expect screen_after("{keys}no butlers are one-eyed cats\r").contains("✓")
}
