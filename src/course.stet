// The puzzles that the student works through.
import ./logic { Premises, Statement }
import ./wording { Topic }

pub data Puzzle { premises: Premises, topic: Topic }

// These are short, so that they fit inside the rings.
const characters = ["Ada", "Bo", "Cy"]

// The name of the person at this position in a cast.
pub fn Puzzle.character(self, at: Size) -> Text { characters[at % characters.size] }

pub const first_puzzle = Puzzle {
  premises: Premises {
    first: Statement(:all_are, :left, :middle),
    second: Statement(:some_are, :middle, :right),
  },
  topic: Topic { left: :noun("baker"), middle: :noun("singer"), right: :adjective("tall") },
}
