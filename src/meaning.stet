// What the statements mean. The claims are all written in these terms, and none of this is run.
//
// A world is a list of any number of people, each given by the region that they stand in.
import ./logic { Given, Group, Region, Statement }

pub spec fn is_true(statement: Statement, world: [Region]) -> Bool {
  Statement { form, subject, predicate } = statement
  match form {
    :all_are => every person in world {
      if person.is_in(subject) { person.is_in(predicate) }
    }
    :none_are => not any person in world { person.is_in(subject) and person.is_in(predicate) }
    :some_are => any person in world { person.is_in(subject) and person.is_in(predicate) }
    :some_are_not => any person in world { person.is_in(subject) and not person.is_in(predicate) }
  }
}

pub spec fn are_true(statements: [Statement], world: [Region]) -> Bool {
  every statement in statements { is_true(statement, world) }
}

spec fn is_inhabited(group: Group, world: [Region]) -> Bool {
  any person in world { person.is_in(group) }
}

pub spec fn allows(given: Given, world: [Region]) -> Bool {
  is_true(given.premises.first, world)
    and is_true(given.premises.second, world)
    and if given.emptiness is :never_empty {
      is_inhabited(:left, world) and is_inhabited(:middle, world) and is_inhabited(:right, world)
    }
}

pub spec fn follows(conclusion: Statement, given: Given) -> Bool {
  every world: [Region] {
    if allows(given, world) { is_true(conclusion, world) }
  }
}

pub spec fn refutes(world: [Region], conclusion: Statement, given: Given) -> Bool {
  allows(given, world) and not is_true(conclusion, world)
}
