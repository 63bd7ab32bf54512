// Typing a puzzle in after Ctrl-O. supplied.tests has how its statements are read.
import ./keyboard { add, down, escape, f1, next, previous, rub_out }
import ./tutor { prose, screen_after, words_after }

const whales = "{add}All whales are mammals\rNo fish are mammals.\r"

test "a puzzle that's typed in comes after the last, and works like any other" {
  expect words_after(whales)
    .contains("Puzzle 65/65, 0 solved All whales are mammals. No fish are mammals. So:")
  right = screen_after("{whales}no whales are fish\r")
  expect right.contains("✓") and right.contains("1 solved")

  typed = "{whales}no whales are fish\rsome whales are not fish\r"
  wrong = prose(screen_after(typed))
  expect wrong.starts_with("✗") and wrong.contains("You'd be right if groups were never empty.")
  expect wrong.contains(": not in whales, ") and not wrong.contains(": in whales")
  expect screen_after("{typed}\t").contains("✓")
  expect screen_after("{typed}\t{next}").contains("Puzzle 1/65, 1 solved")
}

test "groups may be called A, B and C" {
  typed = "{add}No A are B\rsome b are C\r"
  expect words_after(typed).contains("No A are B. Some B are C.")
  expect screen_after("{typed}some C are not A\r").contains("✓")
  expect screen_after("{typed}some a are not c\r").contains("✗")
  expect prose(screen_after("{typed}nothing\r"))
    .starts_with("✗ Something does follow: some C are not A.")
}

test "a first statement that's handed back stays to be corrected, with the reason" {
  (typed, reason): (Text, Text) = each(
    ("all cats are not dogs", "could mean “no cats are dogs” or “some cats are not dogs”"),
    ("Socrates is a man", "I can't read that as a statement"),
    ("all people who are kind are happy", "can't contain the word “are”"),
    ("all cats are the pets", "A “the” after the verb"),
    ("all cats are Cats", "both of these are cats"),
    ("nothing", "I can't read that as a statement"),
    ("all {"x".repeat(41)} are cats", "at most 40 characters"),
    ("all cats are pets?", "can't contain “?”"),
    ("all the A team are heroes", "can't open with another"),
    ("all A students are keen", "Use a hyphen, as in “A-students”"),
    ("all a students are keen", "Use a hyphen, as in “A-students”"),
    ("some girls are A students", "Use a hyphen, as in “A-students”"),
    ("no a cat is a dog", "Use a hyphen, as in “A-students”, or leave it out."),
  )
  screen = words_after("{add}{typed}\r")
  expect screen.contains("First: {typed} ─") and screen.contains(reason)
  expect screen_after("{add}{typed}\r{rub_out}\r") == screen_after(add)
}

test "a first statement with several things wrong gets one reason" {
  (typed, reason) = each(
    ("no A students are the pets?", "An opening “a” could be part of a name. Use a hyphen"),
    ("all of the one percent are the pets?", "A name can't open with “one”"),
    ("all cats are not the pets?", "A name can't contain “?”."),
    ("all cats are not the cats", "A “the” after the verb"),
    ("all cats are not cats", "That could mean “no cats are cats” or “some cats are not cats”."),
  )
  expect words_after("{add}{typed}\r").contains("─ {reason}")
}

test "a second statement is handed back with the groups that were read, until I give up" {
  solved = "{add}All singers are tall\rSome tall people are bakers\rnothing\r"
  expect screen_after(solved).contains("Puzzle 65/65, 1 solved")
    and screen_after(solved).contains("✓")

  four = "{solved}{add}All cats are mammals\rno mammal is a fish\r"
  expect words_after(four).contains("All cats are mammals. Second: no mammal is a fish")
  expect words_after(four).contains("I read 4 groups: cats, mammals, mammal and fish.")

  two = "{four}{rub_out}some mammals are cats\r"
  expect words_after(two).contains("I read 2 groups: cats and mammals.")
  expect screen_after("{two}{escape}") == screen_after("{solved}{add}All cats are mammals\r")
  expect screen_after("{two}{escape}{escape}") == screen_after(solved)
}

test "while I type a puzzle in, the last one is hidden, and Tab and F1 work" {
  typed = "nothing\r{add}{each("", "all A are B\r")}all B"
  screen = screen_after(typed)
  expect screen.contains("New puzzle, 1 solved")
  expect not ["bakers", "✓", "░", "⠉"].any(part => screen.contains(part))
  expect screen_after("{typed}\t") == screen_after("\t{typed}")
  expect screen_after("{typed}{f1}").contains("“Some” means at least one")
  expect screen_after("{typed}{f1}{each(f1, escape, add)}") == screen
}

test "giving up leaves the lesson as it was, and Ctrl-N and Ctrl-P turn from there" {
  before = "\tnothing\r{down}"
  typed = "{before}{add}\r{down}{each("", "all A are B\r")}"
  expect screen_after("{typed}{escape}") == screen_after(before)
  turn = each(next, previous)
  expect screen_after("{typed}all B{turn}") == screen_after("{before}{turn}")
  expect screen_after("{typed}{turn}{add}") == screen_after("{before}{add}")
}
