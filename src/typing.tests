// Pasted text is read as if it had been typed. main.tests tries it in a sheet.
import ./course { Puzzle }
import ./keyboard { add, paste }
import ./reader { pair_of }
import ./reading { read_answer }
import ./supplied { StatementError, read_first }
import ./tutor { prose, screen_after }

test "a pasted no-break space counts as a space" {
  expect screen_after(paste("all pirates are\u{a0}brave") + "\r", 2).contains("✓ It follows")
}

test "a pasted ligature counts as its letters, and isn't a slip" {
  var keys = ""
  for (typed, reply) in [
    (
      "{add}All whales are mammals\rNo \u{fb01}sh are mammals\rno whales are fish\r",
      "no whales are fish.",
    ),
    (
      "{add}All trout are \u{fb01}sh\rNo fish are mammals\rno trout are mammals\r",
      "no trout are mammals.",
    ),
    (
      "{add}All officers are brave\rAll brave people are calm\rall o\u{fb03}cers are calm\r",
      "all officers are calm.",
    ),
    ("all o\u{fb01}cers are calm\r", "all officers are calm. I read “oficers” as “officers”."),
  ] {
    keys.add(typed)
    expect prose(screen_after(keys)).starts_with("✓ It follows that {reply} Anyone")
  }

  expect screen_after(keys).contains("3 solved")
}

table Piece | pasted: Str | typed: Str {
  hyphen    | "\u{2010}"  | "-"
  no_break  | "\u{2011}"  | "-"
  ff        | "\u{fb00}"  | "ff"
  fi        | "\u{fb01}"  | "fi"
  fl        | "\u{fb02}"  | "fl"
  ffi       | "\u{fb03}"  | "ffi"
  ffl       | "\u{fb04}"  | "ffl"
  long_st   | "\u{fb05}"  | "st"
  st        | "\u{fb06}"  | "st"
  accent    | "\u{301}"   | "\u{301}"
  capital_a | "A"         | "A"
  space     | " "         | " "
}

type Pieces = List<Piece> where 1 <= it.size <= 4

type Outcome =
  | refused(StatementError)
  | unanswered(Puzzle, reading.AnswerError)
  | answered(Puzzle, reading.Reading)

// Supplies two lines and answers with the third. Each has its own spelling of a name in place of *.
fn outcome_of(lines: [Str], spellings: [Text]) -> Outcome {
  texts = List.filled_by(3, at => lines[at].replace("*", spellings[at]))
  made = pair_of(texts[0], texts[1]) catch error { return :refused(error) }
  read = read_answer(texts[2], made.topic) catch error { return :unanswered(made, error) }
  :answered(made, read)
}

test "whichever lines are pasted, the puzzle, answer or refusal is as if they'd been typed" (
  pieces: Pieces,
  is_pasted: [Bool; 3],
) {
  ending = "x".repeat(each(0, 36))  // The longer names fall on both sides of the limit.
  typed = "{pieces.map(piece => piece.typed).join("")}{ending}"
  pasted = "{pieces.map(piece => piece.pasted).join("")}{ending}"
  spellings = is_pasted[..].map(is_so => if is_so { pasted } else { typed })
  for lines in [
    ["all * are pets", "no pets are rocks", "no * are rocks"],
    ["all * are pets", "no pets are rocks", "no rocks are *s"],
    ["all *s are pets", "no pets are rocks", "no * are rocks"],
    ["all cats are *", "no * are rocks", "no cats are rocks"],
    ["all * are pets", "some pets are *", "nothing"],
    ["all A* are pets", "no pets are rocks", "no A* is a rocks"],
  ] {
    expect outcome_of(lines, spellings) == outcome_of(lines, [typed, typed, typed])
  }
}

test "other characters that look alike stay as they are" {
  for name in ["\u{133}s", "\u{17f}t", "\u{ff46}ish", "\u{e6}ons", "\u{fb13}"] {
    expect read_first("all {name} are B").subject.text == name
  }

  for dash in ['\u{2012}', '\u{2013}', '\u{2212}', '\u{ad}'] {
    expect read_first("all non{dash}cats are B") fails StatementError.bad_name(:bad_character(dash))
  }
}
