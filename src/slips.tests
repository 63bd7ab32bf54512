// A slip is a mistake of one letter in a name. These tests go from what counts as one, through how
// an answer with one is read, to what the screen says. course.tests and app.tests also try slips in
// each of the built-in puzzles.
import ./english { Wording, bakers, labeled, misspellings, uncorrected }
import ./keyboard { add, down, escape, f1, next, previous, up }
import ./logic { Group, Statement, conclusions }
import ./names { Name }
import ./reader { heard }
import ./reading { AnswerError, read_answer }
import ./tutor { prose, rings_in, screen_after, words_after }
import ./wording { Term }

test "a slip is one letter added, dropped or changed, or two neighbors swapped" {
  expect is_one_slip(
    each("pirats", "irates", "pirate", "pirattes", "pyrates", "priates"),
    "pirates",
  )
  expect not is_one_slip(each("pirates", "prats", "pitares", "priatse", "piratesss", ""), "pirates")
}

test "an accented letter is one letter, however it's stored" {
  letter = each("á", "q\u{301}", "ẹ\u{300}", "हिं", "哲")
  for typed in ["br{letter}ve", "bra{letter}ve"] {
    expect is_one_slip(typed, "brave") and is_one_slip("brave", typed)
  }

  expect is_one_slip("b{letter}rve", "br{letter}ve")
  expect not is_one_slip("br{letter}v", "brave")
}

test "digits, spaces, hyphens and apostrophes aren't letters" {
  other = each("7", "٧", " ", "-", "'", "?", "7\u{301}")
  for text in ["abcd", "abxcd", "ab8cd", "a{other}bcd", "abc{other}d"] {
    expect not is_one_slip(text, "ab{other}cd") and not is_one_slip("ab{other}cd", text)
  }

  expect is_one_slip("ba{other}cd", "ab{other}cd")
}

test "among all short texts, the slips are just those that a writer could make" {
  set_time_limit(120s)
  var texts: List<Text> = [""]
  for _ in 0..4 {
    texts = [""] + texts.flat_map(text => "abé1 ".char_list().map(char => "{text}{char}"))
  }

  for meant in texts {
    possible = misspellings(meant, "abé")
    expect Set.of((texts + possible.keys()).filter(typed => is_one_slip(typed, meant))) == possible
  }
}

test "a slip may be in any accepted way of writing a name" {
  (term, spellings): (Term, List<Text>) = each(
    (bakers.left, ["baker", "bakers"]),
    (bakers.right, ["tall", "tall people", "tall person"]),
    (:label(Name("Tall People")), ["tall", "tall people", "tall person", "tall person people"]),
    (:label(Name("old persons")), ["old persons", "old persons people"]),
    (:label(Name("people")), ["people", "people person"]),
    (:label(Name("O’Neill's 2nd-years")), ["o'neill's 2nd-years"]),
  )
  for spelling in spellings {
    expect term.is_called(spelling)
    for typed in misspellings(spelling) { expect term.is_nearly_called(typed) }
  }
}

test "a name has one slip in all, and a whole word isn't one" {
  tall = each(bakers.right, Term.label(Name("tall")))
  for typed in ["tal peple", "tall peple peple", "tallpeople", "tall x", "n tall", "people"] {
    expect not tall.is_nearly_called(typed)
  }

  expect not bakers.left.is_nearly_called("baker peple")
  expect not Term.label(Name("plan B")).is_nearly_called("plan")
  expect not Term.label(Name("B")).is_nearly_called("")
}

test "a name that's spelled right is never taken for a slip" {
  groups = each(labeled("cat", "cats", "bats"), labeled("of age", "off age", "ages"))
  for conclusion in conclusions {
    expect read_answer(groups.say(conclusion), groups) == uncorrected(conclusion)
  }

  expect read_answer(
    groups.say(Statement(:all_are, :middle, :right)),
    groups,
  ) fails :not_the_outer_groups
}

test "a name that's one slip from two groups is handed back, even if only one would fit" {
  groups = labeled("cats", "rats", "cows")
  expect read_answer("all Bats are cows", groups) fails :near_several("Bats", [:left, :middle])
  expect read_answer("all cats are cots", groups) fails :near_several("cots", [:left, :right])
  expect read_answer(
    "some of rage are rich",
    labeled("of age", "cage", "rich"),
  ) fails :near_several(_, [:left, :middle])
}

test "a slip is forgiven even if it makes another word" {
  expect heard(each("some bakers are all", "some bakers are all, people")) == "some bakers are tall"
}

test "an answer is never judged as about the opposite of a name in it" (wording: Wording) {
  name = each("theists", "very moral agents", "ardvarks", "B", "tall people")
  for opposite in english.opposites(name) {
    for (given, typed) in [(name, opposite[..]), (opposite[..], name)] {
      groups = labeled(given, "believers", "priests")
      for (subject, predicate) in [(Group.left, Group.right), (Group.right, Group.left)] {
        text =
          Wording { ..wording, subject, predicate }.text(labeled(typed, "believers", "priests"))
        for answer in [text, text.upper_ascii()] {
          expect read_answer(answer, groups) fails AnswerError.unknown_group(typed.lower_ascii())
        }
      }
    }
  }
}

test "a correction quotes just the name, as it was typed" {
  (typed, name): (Text, Text) = each(
    ("So, some of AGR, are rich", "of AGR"),
    ("some fo age are rich", "fo age"),
    ("all of the Rihc are of age", "Rihc"),
    ("all of rihc are of age", "rihc"),
    ("all ich, people are of age", "ich, people"),
    ("every of age is a rich   preson.", "rich preson"),
  )
  expect read_answer(typed, labeled("of age", "B", "rich")).corrections.map(slip => slip.typed)
    == [name]
}

test "a word of the wording isn't taken for a slip in a name" {
  groups = labeled("pets", "B students", "hot dogs")
  expect read_answer("some pets are not dogs", groups) fails :unknown_group("dogs")
  expect read_answer("some pets are a students", groups) fails :unknown_group("students")
  expect read_answer(
    each("all pets are", "some pets are not"),
    labeled("pets", "hot", "C"),
  ) fails :bad_clause(:not_a_statement)
}

test "a slip of one letter is forgiven, with a remark" {
  var keys = ""
  for (typed, remark) in [
    ("all pirats are brave", "I read “pirats” as “pirates”. "),
    ("all priates are brave", "I read “priates” as “pirates”. "),
    ("every pirate is bravve", "I read “bravve” as “brave people”. "),
    ("all pirates are bráve", "I read “bráve” as “brave people”. "),
    ("all pirates are brave", ""),
  ] {
    keys.add("{typed}\r")
    screen = screen_after(keys, 2)
    expect screen.contains("1 solved")
    expect prose(screen).starts_with("✓ It follows that all pirates are brave. {remark}Anyone")
  }
}

test "both names may have a slip" {
  remarks = "I read “bakres” as “bakers”. I read “tal” as “tall people”. "
  said = prose(screen_after("Some bakres are tal.\r"))
  expect said.starts_with("✗ It doesn't follow that some bakers are tall. {remarks}")
  expect said.replace(remarks, "") == prose(screen_after("some bakers are tall\r"))
  expect rings_in(screen_after("Some bakres are tal.\r"))
    == rings_in(screen_after("some bakers are tall\r"))
}

test "the remark stays until I enter something else or leave the puzzle" {
  (typed, remark) = ("some knigts are shy\r", "I read “knigts” as “knights”.")
  expect prose(screen_after(typed, 6)).starts_with(
    "✗ It doesn't follow that some knights are shy. {remark} You'd be right if groups were never empty."
  )
  expect prose(screen_after("{typed}\t", 6))
    .starts_with("✓ It follows that some knights are shy. {remark}")
  for keys in [up, down, "\r", "x{escape}", "{f1}\r", "{add}{escape}"] {
    expect screen_after("{typed}{keys}", 6) == screen_after(typed, 6)
  }

  for keys in ["{next}{previous}", "\r{previous}", "x\r{escape}"] {
    expect screen_after("{typed}\t{keys}", 6) == screen_after("some knights are shy\r\t", 6)
  }
}

test "an answer with a slip may still be handed back, as typed and with no remark" {
  (typed, objection) = each(
    ("all prats are brave", "There's no group called “prats” here. What"),
    ("al pirates are brave", "I can't read that"),
    ("nothng", "I can't read that"),
    ("all pirats are not brave", "That could mean “no pirates are brave” or"),
    (
      "all sailers are brave",
      "A conclusion connects pirates and brave people, and leaves sailors out.",
    ),
    (
      "all sailors are brave",
      "A conclusion connects pirates and brave people, and leaves sailors out.",
    ),
  )
  screen = screen_after("{typed}\r", 2)
  expect screen.contains("So: {typed}") and screen.contains("0 solved")
  expect prose(screen).starts_with(objection) and not screen.contains("I read “")
}

test "a slip is forgiven in an answer to my own puzzle, but not in its statements" {
  four = "{add}All whales are mammals\rno mammal is a fish\r"
  expect words_after(four).contains("I read 4 groups: whales, mammals, mammal and fish.")

  screen = screen_after("{four}{escape}No fish are mammals\rno whale is a fish\r")
  expect screen.contains("Puzzle 65/65, 1 solved")
  expect prose(screen)
    .starts_with("✓ It follows that no whales are fish. I read “whale” as “whales”.")
}

test "I'm asked which group I meant if a name is one slip from several" {
  screen = screen_after("{add}All A are B\rAll B are C\rall A are D\r")
  expect screen.contains("So: all A are D") and screen.contains("0 solved")
  expect prose(screen)
    .starts_with("There's no group called “D” here. Do you mean “A” or “B” or “C”?")
}

const theists = "{add}All priests are believers\rAll believers are theists\r"
const atypical = "{add}All cats are pets\rAll pets are very atypical\r"

test "an a that could make a name its opposite isn't forgiven" {
  (keys, typed, name) = each(
    (theists, "all priests are atheists", "atheists"),
    (theists, "no priests are Atheists", "atheists"),
    (atypical, "all cats are very typical", "very typical"),
  )
  screen = screen_after("{keys}{typed}\r")
  expect screen.contains("So: {typed}") and screen.contains("0 solved")
  expect prose(screen).starts_with("There's no group called “{name}” here. What")
}

test "any other slip is forgiven, even at the start of a word" {
  (keys, remark): (Text, Text) = each(
    ("{theists}all priests are thiests\r", "I read “thiests” as “theists”."),
    ("{atypical}all cats are very atypicl\r", "I read “very atypicl” as “very atypical”."),
    ("{next}all pirates are rave\r", "I read “rave” as “brave people”."),
  )
  said = prose(screen_after(keys))
  expect said.starts_with("✓") and said.contains(remark)
}
