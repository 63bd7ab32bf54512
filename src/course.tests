import ./logic { conclusions }
import ./reading { read_answer }

test "no pair of statements is repeated or left out" {
  expect pairs.size == puzzle_count and Set.of(pairs).size == 8 * 8
}

test "each conclusion can be typed in each topic" {
  for topic in topics {
    for conclusion in conclusions {
      expect read_answer(topic.say(conclusion), topic) == :conclusion(conclusion)
    }
  }
}

test "the people in a cast have different names" {
  puzzle = Puzzle(each(1..=puzzle_count))
  expect Set.of([0, 1, 2].map(at => puzzle.character(at))).size == 3
}
