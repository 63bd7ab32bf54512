import ./course { BuiltInNumber }
import ./english { labeled }

// How the tutor would show each puzzle.
fn shown(contents: [u8]) -> List<Text> {
  read_puzzles(contents).map(puzzle => {
    Puzzle { number, premises, topic } = puzzle
    "{number}: {topic.say(premises.first)}; {topic.say(premises.second)}"
  })
}

fn bad_lines(contents: [u8]) -> List<BadLine> {
  _ = read_puzzles(contents) catch :bad_lines(bad) { return bad }
  []
}

test "a sheet may be saved on Windows" {
  (start, end) = (each("", "\u{feff}"), each("\n", "\r\n"))
  lines = [
    "# Week 3",
    "All men are mortal. All Greeks are men.",
    "",
    "Some poets are rich; no rich people are sad",
  ]
  expect shown("{start}{lines.join(end)}{each("", end)}")
    == ["1: all men are mortal; all Greeks are men", "2: some poets are rich; no rich are sad"]
}

test "space around the statements doesn't matter" {
  expect shown(" \t\u{a0}\n  # All. Of. It.\n\u{a0}all A are B;all B are C ;\u{a0}")
    == ["1: all A are B; all B are C"]
}

test "no part of a line is dropped" {
  line = each(
    "All A are B",
    "All A are B All B are C",
    "All A are B. All B are C. x",
    "All A are B. All B are C. # easy",
    "All A are B.. All B are C",
    "All St. Bernards are dogs. All dogs are pets",
    ". All A are B",
    ".",
  )
  expect bad_lines(line).map(bad => bad.number) == [1]
}

test "each bad line has its own reason" {
  latin_1_comment: List<u8> = ['#', 0xe9, '\n']
  contents = concat([
    "nothing. All B are C\n\nAll A are B. All C are D\n",
    latin_1_comment,
    "All A are B; All B are C\nAll A are B; All B are \u{1b}C",
  ])
  expect bad_lines(contents).map(bad => "{bad.number} {bad.reason.first_bytes(72)}") == [
    "1 First statement: I can't read that as a statement with all, some or no.",
    "3 Second statement: I read 4 groups: A, B, C and D. A pair needs three, wi",
    "4 This isn't UTF-8. Save the file as UTF-8.",
    "6 Second statement: A name can't contain the invisible character U+001B. U",
  ]
}

test "a sheet needs a puzzle" {
  expect read_puzzles(each("", "\u{feff}", "# Week 3", "\r\n\n")) fails :no_puzzles
}

type Line = good(BuiltInNumber) | blank | comment | one_statement | unclear

test "a sheet gives all of its puzzles in order, or else just its bad lines" (lines: List<Line>) {
  topic = labeled("Café owners", "A", "tall people")
  var contents = "", puzzles = List<Puzzle>(), bad = List<Size>()
  for at, line in lines {
    match line {
      :good(shape) => {
        premises = Puzzle(shape).premises
        contents.add("{topic.say(premises.first)}. {topic.say(premises.second)}.")
        puzzles.push(Puzzle { number: puzzles.size + 1, premises, topic })
      }
      :blank => {}
      :comment => contents.add("#All A are B. All B are C.")
      :one_statement => contents.add("All A are B.")
      :unclear => contents.add("All A are B. All B are not C.")
    }

    if line is :one_statement | :unclear { bad.push(at + 1) }
    contents.add("\r\n")
  }

  if not bad.is_empty() {
    expect bad_lines(contents).map(each => each.number) == bad
  } else if puzzles.is_empty() {
    expect read_puzzles(contents) fails :no_puzzles
  } else {
    expect read_puzzles(contents) == puzzles
  }
}

test "any bytes are either read or refused" (contents: List<u8>) {
  for start in ["", "all A are B. some B are "] {
    _ = read_puzzles(concat([start, contents])) catch _ {}
  }
}
