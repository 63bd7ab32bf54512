// The state of a lesson, and what the student can do to it. This module knows nothing about the
// screen.
import ./course { Puzzle, PuzzleNumber }
import ./judging { Answer, Verdict, judge }
import ./logic { Emptiness, Given, conclusions }
import ./reading { Correction, AnswerError, Reading, read_answer }
import ./supplied { StatementError, Sentence }

pub table Step | offset: i8 {
  back         | -1
  forward      | 1
}

// A puzzle that's being typed in. The error is why the last statement was handed back.
pub data Entry { first: Sentence? = none, statement_error: StatementError? = none }

// No verdict is stored. Each is worked out when it's needed, so none can outlive its setting.
pub type App {
  pub readonly emptiness: Emptiness,
  // The state is copied at every key, and there may be a great many of these.
  puzzles: Frozen<List<Puzzle>>,
  number: PuzzleNumber,
  pub draft: Text = "",
  // The latest answer to each puzzle that has had one.
  answers: Map<PuzzleNumber, Answer> = Map(),
  // Why the last thing that was entered couldn't be judged.
  pub readonly answer_error: AnswerError? = none,
  // The slips that were forgiven in the last thing that was entered, until its puzzle is left.
  pub readonly corrections: List<Correction> = [],
  // When nothing follows, the position of the conclusion whose counterexample is on show.
  pub readonly browsed: Size = 0,
  // While there's one of these, the draft is a statement, and the current puzzle is hidden.
  pub readonly entry: Entry? = none,
  pub is_help_open: Bool = false,
}
  claim @number <= @puzzles.size

  // So a puzzle that's added starts without an answer.
  claim every answered, _ in @answers { answered <= @puzzles.size }

  // A puzzle is never changed or lost.
  claim every method {
    @puzzles.size >= old @puzzles.size
      and every at, puzzle in old @puzzles.value { @puzzles[at] == puzzle }
  }

  // An answer changes only when one is entered, and the setting only when it's switched.
  claim every method except [submit] { identical(@answers, old @answers) }
  claim every method except [switch_emptiness] { @emptiness == old @emptiness }

  // Corrections last until something is entered or the puzzle is left, and never reach another.
  claim every method except [submit, submit_statement, accept_statement, turn, open] {
    @corrections == old @corrections
  }
  claim every method { @number == old @number or @corrections.is_empty() }

pub fn App.new(
  number: PuzzleNumber,
  emptiness: Emptiness,
  take puzzles: List<Puzzle> = course.built_in,
) -> App {
  require number <= puzzles.size

  App { number, emptiness, puzzles: Frozen.of(puzzles) }
}

pub fn App.puzzle(self) -> Puzzle { @puzzles[@number - 1] }

pub fn App.puzzle_count(self) -> Size { @puzzles.size }

pub fn App.given(self) -> Given {
  claim result.premises == @puzzles[@number - 1].premises and result.emptiness == @emptiness

  @puzzle().given(@emptiness)
}

// An earlier answer's verdict is held back while a later one has been handed back.
pub fn App.verdict(self) -> Verdict? {
  claim (result is not none) == (@answer_error is none and @answers.has(@number))
  claim if result is some(verdict) and @answers.get(@number) is some(answer) {
    verdict == judge(answer, Given { premises: @puzzle().premises, emptiness: @emptiness })
  }

  if @answer_error is not none { return none }
  judge(try @answers.get(@number), @given())
}

// Whether the other setting would reverse the verdict.
pub fn App.is_close_call(self) -> Bool {
  answer = @answers.get(@number) else return false
  other = @puzzle().given(@emptiness.other())
  judge(answer, @given()).is_right() != judge(answer, other).is_right()
}

pub fn App.is_solved(self) -> Bool { @verdict() is some(verdict) and verdict.is_right() }

pub fn App.solved_count(self) -> Size {
  @answers.count(
    (number, answer) => judge(answer, @puzzles[number - 1].given(@emptiness)).is_right()
  )
}

// A draft that can't be read is kept, so that the student can correct it. With nothing typed, this
// puts away the help and any objection, or if neither is showing, moves on from a solved puzzle.
pub fn App.submit(edit self) {
  spec typed = old @draft
  spec topic = (old self).puzzle().topic
  claim if typed.is_blank() { identical(@answers, old @answers) } else { @number == old @number }
  claim if not typed.is_blank() and read_answer(typed, topic) returns reading {
    @answers.get(@number) == reading.answer
      and @corrections == reading.corrections
      and @answer_error is none
      and @draft.is_empty()
  }

  claim if not typed.is_blank() and read_answer(typed, topic) fails error {
    identical(@answers, old @answers)
      and @answer_error == error
      and @draft == typed
      and @corrections.is_empty()
  }

  claim if typed.is_blank() and not (old self).is_solved() { @corrections == old @corrections }

  // Enter never leaves the tutor objecting to text that isn't there.
  claim if @answer_error is not none { not @draft.is_blank() }

  claim every other: PuzzleNumber {
    other == old @number or @answers.get(other) == (old @answers).get(other)
  }

  was_help_open = replace(edit @is_help_open, false)
  if @draft.is_blank() {
    if @is_solved() and not was_help_open { @turn(:forward) } else { @clear_draft() }
    return
  }

  Reading { answer, corrections } = read_answer(@draft, @puzzle().topic) catch error {
    @answer_error = error
    @corrections.clear()
    return
  }

  @answers[@number] = answer
  @corrections = corrections
  @browsed = 0
  @clear_draft()
}

pub fn App.start_entry(edit self) {
  @is_help_open = false
  if @entry is none {
    @clear_draft()
    @entry = Entry {}
  }
}

// Takes the draft as the next statement of the entry. After the second, the new puzzle is opened.
pub fn App.submit_statement(edit self) {
  require @entry is not none

  spec typed = old @draft
  spec count = old @puzzles.size
  spec earlier = old @entry?.first

  // A statement is kept just as it was read, or else it's handed back and adds nothing.
  claim if not typed.is_blank() and earlier is none {
    @puzzles.size == count
      and if supplied.read_first(typed) returns sentence {
        @entry == Entry { first: sentence }
      } else {
        @has_handed_back(typed, earlier)
      }
  }

  claim if not typed.is_blank() and earlier is some(one) {
    if supplied.read_sentence(typed) returns other
        and supplied.puzzle(count + 1, one, other) returns made {
      @puzzles.size == count + 1
        and @number == count + 1
        and @puzzle() == made
        and @entry is none
        and not @answers.has(@number)
    } else {
      @puzzles.size == count and @has_handed_back(typed, earlier)
    }
  }

  claim if @puzzles.size == count { @corrections == old @corrections }

  @is_help_open = false
  if @draft.is_blank() { return @clear_draft() }

  first = @entry?.first
  @accept_statement(first) catch error { @entry = Entry { first, statement_error: error } }
}

spec fn App.has_handed_back(self, typed: Str, first: Sentence?) -> Bool {
  @draft == typed
    and @entry is some(entry)
    and entry.statement_error is not none
    and entry.first == first
}

fn App.accept_statement(edit self, first: Sentence?) {
  if first is some(earlier) {
    puzzle = supplied.puzzle(@puzzles.size + 1, earlier, supplied.read_sentence(@draft))
    @puzzles.edit_value(puzzles => puzzles.push(puzzle))
    @open(@puzzles.size)
  } else {
    @entry = Entry { first: supplied.read_first(@draft) }
    @clear_draft()
  }
}

// Clears the draft, or if there isn't one, gives up any entry.
pub fn App.cancel(edit self) {
  claim @number == old @number and @puzzles.size == old @puzzles.size

  if @draft.is_empty() { @entry = none }
  @clear_draft()
}

// Goes to a neighboring puzzle. The first comes after the last.
pub fn App.turn(edit self, step: Step) {
  @open((@number - 1 + step.offset).floor_mod(@puzzles.size) + 1)
}

fn App.open(edit self, number: PuzzleNumber) {
  require number <= @puzzles.size

  @number = number
  @entry = none
  @corrections.clear()
  @browsed = 0
  @clear_draft()
}

fn App.clear_draft(edit self) {
  @draft.clear()
  @answer_error = none
  if edit @entry is some(entry) { entry.statement_error = none }
}

pub fn App.switch_emptiness(edit self) {
  claim @emptiness != old @emptiness

  @emptiness = @emptiness.other()
}

pub fn App.browse(edit self, step: Step) {
  if @entry is none {
    @browsed = (@browsed + step.offset).floor_mod(conclusions.size)
  }
}
