// The state of a lesson, and what the student can do to it. This module knows nothing about the
// screen.
import ./course { Puzzle }
import ./logic { Emptiness }

pub type App { pub readonly emptiness: Emptiness = :may_be_empty }

pub fn App.new() -> App { App {} }

pub fn App.puzzle(self) -> Puzzle { course.first_puzzle }

pub fn App.switch_emptiness(edit self) { @emptiness = @emptiness.other() }
