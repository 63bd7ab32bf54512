// Reads a worksheet, which has a puzzle on each line.
import unicode
import ./course { Puzzle, PuzzleNumber }
import ./feedback { explain_statement_error }
import ./supplied

pub const max_bytes = 1024 * 1024

const byte_order_mark = "\u{feff}"

// Lines are counted from 1, including those that are skipped.
pub data BadLine { number: Size, reason: Text }

pub type SheetError = bad_lines(List<BadLine>) | no_puzzles

data LineError { reason: Text }

pub fn read_puzzles(contents: [u8]) -> List<Puzzle> {
  var puzzles = List<Puzzle>(), bad = List<BadLine>()
  unmarked = contents.strip_prefix(byte_order_mark) else contents
  for at, line in unmarked.split('\n').list() {
    found = read_line(line, puzzles.size + 1) catch e {
      bad.push(BadLine { number: at + 1, reason: e.reason })
      continue
    }

    if found is some(puzzle) { puzzles.push(puzzle) }
  }

  if not bad.is_empty() { fail SheetError.bad_lines(bad) }
  if puzzles.is_empty() { fail SheetError.no_puzzles }
  puzzles
}

// Returns none for a line that's skipped.
fn read_line(line: [u8], number: PuzzleNumber) -> Puzzle? {
  text = line.utf8() else fail LineError { reason: "This isn't UTF-8. Save the file as UTF-8." }
  if text.is_blank() or unicode.trim(text).starts_with("#") { return none }

  var parts = unicode.split_where(text, char => char is '.' | ';')
  if parts.last() is some(ending) and ending.is_blank() { _ = parts.pop() }
  [one, other] = parts else fail LineError {
    reason: "A line needs two statements, parted by a full stop or semicolon, but this has {parts.size}.",
  }

  first = supplied.read_first(one) catch error {
    fail LineError { reason: "First statement: {explain_statement_error(error)}" }
  }

  supplied.puzzle(number, first, supplied.read_sentence(other)) catch error {
    fail LineError { reason: "Second statement: {explain_statement_error(error)}" }
  }
}
