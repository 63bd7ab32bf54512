// The puzzles that the student works through.
import ./logic { Premises, Statement }
import ./wording { Topic }

pub data Puzzle { premises: Premises, topic: Topic }

pub const first_puzzle = Puzzle {
  premises: Premises {
    first: Statement(:all_are, :left, :middle),
    second: Statement(:some_are, :middle, :right),
  },
  topic: Topic { left: :noun("baker"), middle: :noun("singer"), right: :adjective("tall") },
}
