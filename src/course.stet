// Puzzles, and the built-in course of them, which has every possible pair of statements once.
import random
import ./logic { Emptiness, Form, Given, Group, Premises, Statement }
import ./wording { Topic }

pub const built_in_count = 64

pub type BuiltInNumber = Int where 1 <= it <= built_in_count

pub type PuzzleNumber = Size where it >= 1

pub data Puzzle { number: PuzzleNumber, premises: Premises, topic: Topic }

pub fn Puzzle.new(number: BuiltInNumber) -> Puzzle {
  Puzzle { number, premises: pairs[number - 1], topic: topics[(number - 1) % topics.size] }
}

pub const built_in = List.filled_by(built_in_count, at => Puzzle(at + 1))

pub fn Puzzle.given(self, emptiness: Emptiness) -> Given {
  Given { premises: @premises, emptiness }
}

// The name of the person at this position in a cast.
pub fn Puzzle.character(self, at: Size) -> Text {
  characters[((@number - 1) * 3 + at) % characters.size]
}

// These are short, so that they fit inside the rings.
const characters = [
  "Ada", "Bo", "Cy", "Dot", "Eli", "Fay", "Gus", "Hal", "Ivy", "Jo", "Kit", "Lev", "Mei", "Ned",
  "Oz", "Pia", "Raj", "Sol", "Tam", "Uma", "Vic", "Wen", "Zoe",
]

const topics = [
  Topic { left: :noun("baker"), middle: :noun("singer"), right: :adjective("tall") },
  Topic { left: :noun("pirate"), middle: :noun("sailor"), right: :adjective("brave") },
  Topic { left: :noun("poet"), middle: :noun("dreamer"), right: :noun("banker") },
  Topic { left: :noun("juggler"), middle: :noun("chef"), right: :adjective("tidy") },
  Topic { left: :noun("wizard"), middle: :noun("reader"), right: :noun("monk") },
  Topic { left: :noun("knight"), middle: :noun("giant"), right: :adjective("shy") },
  Topic { left: :noun("pilot"), middle: :noun("diver"), right: :noun("twin") },
  Topic { left: :noun("judge"), middle: :noun("clown"), right: :adjective("rich") },
  Topic { left: :noun("actor"), middle: :adjective("sleepy"), right: :noun("farmer") },
  Topic { left: :noun("vampire"), middle: :noun("dentist"), right: :adjective("polite") },
  Topic { left: :noun("robot"), middle: :noun("dancer"), right: :noun("waiter") },
  Topic { left: :adjective("lucky"), middle: :noun("miner"), right: :noun("skater") },
  Topic { left: :noun("nurse"), middle: :noun("cyclist"), right: :noun("drummer") },
  Topic { left: :noun("ghost"), middle: :noun("tenant"), right: :noun("artist") },
  Topic { left: :noun("tailor"), middle: :adjective("curious"), right: :noun("boxer") },
  Topic { left: :noun("potter"), middle: :noun("surfer"), right: :adjective("calm") },
]

// The course starts with these, each of which brings in a new idea.
const opening = [
  // An overlap that may miss the group in question.
  pair(Statement(:all_are, :left, :middle), Statement(:some_are, :middle, :right)),
  // A chain.
  pair(Statement(:all_are, :left, :middle), Statement(:all_are, :middle, :right)),
  // A chain that ends in "no".
  pair(Statement(:all_are, :left, :middle), Statement(:none_are, :middle, :right)),
  // Someone who's pinned to one region.
  pair(Statement(:some_are, :left, :middle), Statement(:all_are, :middle, :right)),
  // Two groups inside a third, which needn't meet.
  pair(Statement(:all_are, :left, :middle), Statement(:all_are, :right, :middle)),
  // An answer that depends on whether groups may be empty.
  pair(Statement(:all_are, :middle, :left), Statement(:all_are, :middle, :right)),
  // A conclusion with "not".
  pair(Statement(:some_are, :left, :middle), Statement(:none_are, :middle, :right)),
  // Two negative statements.
  pair(Statement(:none_are, :left, :middle), Statement(:none_are, :middle, :right)),
  // A conclusion that only runs backward.
  pair(Statement(:none_are, :left, :middle), Statement(:some_are, :middle, :right)),
]

const pairs = ordered_pairs()

// The seed is fixed, so that a number means the same puzzle to everyone in a class.
fn ordered_pairs() -> List<Premises> {
  var rest = List<Premises>(), rng = random.new(1)
  for first in statements_linking(:left, :middle) {
    for second in statements_linking(:middle, :right) {
      if not opening.has(pair(first, second)) { rest.push(pair(first, second)) }
    }
  }

  rng.shuffle(edit rest)
  opening + rest
}

fn statements_linking(one: Group, other: Group) -> List<Statement> {
  Form.all.flat_map(form => [Statement(form, one, other), Statement(form, other, one)])
}

fn pair(first: Statement, second: Statement) -> Premises { Premises { first, second } }
