// Decides whether an answer is right, and finds the evidence.
import ./logic { Given, Group, Region, Statement, conclusions, has_members }
import ./meaning { allows, are_true, follows, is_true, refutes }
import ./worlds

pub type Answer = conclusion(Statement) | nothing

pub data Counterexample { conclusion: Statement, cast: List<Region> }

pub type Verdict =
  | proved(Statement)
  | refuted(Counterexample)
  // The student rightly answered "nothing". There's a counterexample for each conclusion.
  | nothing_follows(List<Counterexample>)
  // The student answered "nothing", but this follows.
  | missed(Statement)

pub fn Verdict.is_right(self) -> Bool { self is :proved(_) | :nothing_follows(_) }

pub fn judge(answer: Answer, given: Given) -> Verdict {
  claim match result {
    :proved(conclusion) => answer == :conclusion(conclusion) and follows(conclusion, given)
    :refuted(example) =>
      answer == :conclusion(example.conclusion) and refutes(example.cast, example.conclusion, given)
    :nothing_follows(examples) => answer is :nothing
      and examples.size == conclusions.size
      and every at, example in examples {
        example.conclusion == conclusions[at] and refutes(example.cast, example.conclusion, given)
      }
    :missed(conclusion) =>
      answer is :nothing and conclusion.links(:left, :right) and follows(conclusion, given)
  }

  // No good answer is marked wrong, and no bad one is marked right.
  claim if answer is :conclusion(conclusion) { result.is_right() == follows(conclusion, given) }
  claim if answer is :nothing {
    result.is_right() == every conclusion: Statement {
      if conclusion.links(:left, :right) { not follows(conclusion, given) }
    }
  }

  if answer is :conclusion(conclusion) {
    cast = refuting_cast(conclusion, given) else return :proved(conclusion)
    return :refuted(Counterexample { conclusion, cast })
  }

  var examples = List<Counterexample>()
  for conclusion in conclusions {
    cast = refuting_cast(conclusion, given) else return :missed(conclusion)
    examples.push(Counterexample { conclusion, cast })
  }

  :nothing_follows(examples)
}

fn refuting_cast(conclusion: Statement, given: Given) -> List<Region>? {
  claim if result is some(cast) { refutes(cast, conclusion, given) }
  claim if result is none { follows(conclusion, given) }

  fullest_world(given.statements() + [conclusion.denial()])
}

// A world with an empty group can feel like a trick, so this fills each group that can be filled.
fn fullest_world(statements: [Statement]) -> List<Region>? {
  claim if result is some(world) { are_true(statements, world) }
  claim if result is none {
    every world: [Region] { not are_true(statements, world) }
  }

  var people = try worlds.satisfying(statements), wanted = copy statements
  for group in Group.all {
    invariant every statement in statements { wanted.has(statement) }

    wanted.push(has_members(group))
    if worlds.satisfying(wanted) is some(fuller) { people = fuller } else { _ = wanted.pop() }
  }

  people
}
