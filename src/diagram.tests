import ./logic { Premises }
import ./model

// Whether a world could be the one that the rings describe.
fn fits(world: [Region], given: Given) -> Bool {
  not world.any(person => is_shaded(person, given))
    and marks(given).all(mark => world.any(person => mark.regions.has(person)))
}

test "the rings describe exactly the worlds that are allowed" {
  for given in model.every_given() {
    expect model.every_world().filter(world => fits(world, given)) == model.allowed_worlds(given)
  }
}

test "a region is shown as empty, or as occupied, exactly when it has to be" {
  for given in model.every_given() {
    allowed = model.allowed_worlds(given)
    for region in Region.all {
      expect is_shaded(region, given) == not allowed.any(world => world.has(region))
      expect marks(given).any(mark => mark.is_certain() and mark.regions.has(region))
        == allowed.all(world => world.has(region))
    }
  }
}

test "the rings prove every valid conclusion, and no other" {
  for given in model.every_given() {
    allowed = model.allowed_worlds(given)
    for conclusion in model.statements_about(:left, :right) {
      found = proof_of(conclusion, given)
      expect (found is not none) == allowed.all(world => model.holds(conclusion, world))
      if found is some(:occupied(mark)) { expect mark.is_certain() }
    }
  }
}

test "one mark is enough when it gives every group a member" {
  premises = Premises {
    first: Statement(:all_are, :left, :middle),
    second: Statement(:all_are, :middle, :right),
  }

  expect marks(Given { premises, emptiness: :may_be_empty }).is_empty()
  expect marks(Given { premises, emptiness: :never_empty })
    == [Mark { source: logic.has_members(:left), regions: [:all_three] }]
}

test "the setting adds no mark that another mark implies" {
  for given in model.every_given() {
    drawn = marks(given)
    for mark in drawn.filter(each => each.source.subject == each.source.predicate) {
      expect drawn.count(other => other.regions.all(region => mark.regions.has(region))) == 1
    }
  }
}
