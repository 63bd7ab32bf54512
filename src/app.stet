// The state of a lesson, and what the student can do to it. This module knows nothing about the
// screen.
import ./course { Puzzle }
import ./judging { Answer, Verdict, judge }
import ./logic { Emptiness, Given, conclusions }
import ./reading { Problem, read_answer }

pub table Step | offset: i8 {
  back         | -1
  forward      | 1
}

// No verdict is stored. Each is worked out when it's needed, so none can outlive its setting.
pub type App {
  pub readonly emptiness: Emptiness = :may_be_empty,
  pub draft: Text = "",
  answer: Answer? = none,
  // Why the last thing that was entered couldn't be judged.
  pub readonly problem: Problem? = none,
  // When nothing follows, the position of the conclusion whose counterexample is on show.
  pub readonly browsed: Size = 0,
}

pub fn App.new() -> App { App {} }

pub fn App.puzzle(self) -> Puzzle { course.first_puzzle }

pub fn App.given(self) -> Given {
  Given { premises: @puzzle().premises, emptiness: @emptiness }
}

// An earlier answer's verdict is held back while there's a problem with a later one.
pub fn App.verdict(self) -> Verdict? {
  if @problem is not none { return none }
  judge(try @answer, @given())
}

// Whether the other setting would reverse the verdict.
pub fn App.is_close_call(self) -> Bool {
  answer = @answer else return false
  other = Given { ..@given(), emptiness: @emptiness.other() }
  judge(answer, @given()).is_right() != judge(answer, other).is_right()
}

// A draft that can't be read is kept, so that the student can correct it.
pub fn App.submit(edit self) {
  if @draft.is_blank() { return }
  @answer = read_answer(@draft, @puzzle().topic) catch problem {
    @problem = problem
    return
  }

  @browsed = 0
  @clear_draft()
}

pub fn App.clear_draft(edit self) {
  @draft.clear()
  @problem = none
}

pub fn App.switch_emptiness(edit self) { @emptiness = @emptiness.other() }

pub fn App.browse(edit self, step: Step) {
  @browsed = (@browsed + step.offset).floor_mod(conclusions.size)
}
