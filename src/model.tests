// A slow and obvious account of the logic, which calls none of the program's reasoning. No
// statement can tell one person in a region from several, so 256 worlds stand for all of them.
import ./logic { Emptiness, Form, Given, Group, Premises, Region, Statement }

pub fn members(group: Group) -> Set<Region> {
  regions: List<Region> = match group {
    :left => [:left_only, :left_middle, :left_right, :all_three]
    :middle => [:middle_only, :left_middle, :middle_right, :all_three]
    :right => [:right_only, :left_right, :middle_right, :all_three]
  }

  Set.of(regions)
}

pub fn holds(statement: Statement, world: [Region]) -> Bool {
  subjects = Set.of(world).intersection(members(statement.subject))
  in_both = subjects.intersection(members(statement.predicate)).size
  match statement.form {
    :all_are => in_both == subjects.size
    :none_are => in_both == 0
    :some_are => in_both > 0
    :some_are_not => in_both < subjects.size
  }
}

pub fn has_empty_group(world: [Region]) -> Bool {
  Group.all.any(group => not members(group).has_any(Set.of(world)))
}

pub fn is_allowed(given: Given, world: [Region]) -> Bool {
  holds(given.premises.first, world)
    and holds(given.premises.second, world)
    and (given.emptiness is :may_be_empty or not has_empty_group(world))
}

pub fn every_world() -> List<List<Region>> {
  var worlds: List<List<Region>> = [[]]
  for region in Region.all { worlds.append(worlds.map(world => world + [region])) }
  worlds
}

pub fn allowed_worlds(given: Given) -> List<List<Region>> {
  every_world().filter(world => is_allowed(given, world))
}

pub fn statements_about(one: Group, other: Group) -> List<Statement> {
  Form.all.map(form => Statement(form, one, other))
    + Form.all.map(form => Statement(form, other, one))
}

// All 64 pairs of statements, under both settings.
pub fn every_given() -> List<Given> {
  var found = List<Given>()
  for first in statements_about(:left, :middle) {
    for second in statements_about(:middle, :right) {
      for emptiness in Emptiness.all {
        found.push(Given { premises: Premises { first, second }, emptiness })
      }
    }
  }

  found
}
