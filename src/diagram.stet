// Works out what the three rings show: which regions must be empty, where someone must be, and how
// that proves a conclusion.
import ./logic { Given, Region, Statement }
import ./meaning { allows, are_true, follows, is_true }

// Because of `source`, someone is in at least one of these regions.
pub data Mark { source: Statement, regions: List<Region> }

pub fn Mark.is_certain(self) -> Bool { @regions.size == 1 }

pub fn Mark.is_from_setting(self) -> Bool { @source == logic.has_members(@source.subject) }

// The part of the diagram from which a conclusion can be read.
pub type Proof = all_shaded(List<Region>) | occupied(Mark)

spec fn must_be_empty(region: Region, given: Given) -> Bool {
  every world: [Region] {
    if allows(given, world) { not world.has(region) }
  }
}

spec fn must_hold_someone(regions: [Region], given: Given) -> Bool {
  every world: [Region] {
    if allows(given, world) {
      any person in world { regions.has(person) }
    }
  }
}

// Whether the world is as this part of the diagram shows it.
spec fn depicts(part: Proof, world: [Region]) -> Bool {
  match part {
    :all_shaded(regions) => not any person in world { regions.has(person) }
    :occupied(mark) => any person in world { mark.regions.has(person) }
  }
}

// What's shown has to be so, and it's enough by itself to make the conclusion true.
pub spec fn proves(part: Proof, conclusion: Statement, given: Given) -> Bool {
  (every world: [Region] {
    if allows(given, world) { depicts(part, world) }
  })
    and every world: [Region] {
      if depicts(part, world) { is_true(conclusion, world) }
    }
}

pub fn is_shaded(region: Region, given: Given) -> Bool {
  claim if result { must_be_empty(region, given) }

  given.premises.first.empties(region) or given.premises.second.empties(region)
}

// The premises that empty any of these regions.
pub fn reasons_for_shade(regions: [Region], given: Given) -> List<Statement> {
  claim every reason in result {
    reason == given.premises.first or reason == given.premises.second
  }

  // They're enough, with nothing else assumed, to keep everyone out of the shade in these regions.
  claim every world: [Region] {
    if are_true(result, world) {
      every person in world { not (regions.has(person) and is_shaded(person, given)) }
    }
  }

  given.statements().filter(premise => regions.any(region => premise.empties(region)))
}

pub fn marks(given: Given) -> List<Mark> {
  claim every mark in result { must_hold_someone(mark.regions, given) }

  found = given.statements().filter_map(source => mark_for(source, given))
  found.filter(mark => not (mark.is_from_setting() and found.any(other => other.replaces(mark))))
}

fn mark_for(source: Statement, given: Given) -> Mark? {
  claim if result is some(mark) and given.statements().has(source) {
    must_hold_someone(mark.regions, given)
  }

  if source.form.is_universal { return none }
  regions = Region.all.filter(region => source.covers(region) and not is_shaded(region, given))
  Mark { source, regions }
}

// Whether this mark says all that one from the setting does, so that the rings can do without it.
// Of two that say the same, a premise's is kept, or else the earlier group's.
fn Mark.replaces(self, other: Mark) -> Bool {
  wins_tie = not @is_from_setting() or Int(@source.subject) < Int(other.source.subject)
  @regions.all(region => other.regions.has(region)) and (@regions != other.regions or wins_tie)
}

pub fn proof_of(conclusion: Statement, given: Given) -> Proof? {
  claim if result is not none { follows(conclusion, given) }
  claim if result is some(found) { proves(found, conclusion, given) }

  if conclusion.form.is_universal {
    regions = Region.all.filter(region => conclusion.covers(region))
    if regions.all(region => is_shaded(region, given)) { :all_shaded(regions) } else { none }
  } else {
    drawn = marks(given)
    :occupied(try drawn.first_where(mark => mark.regions.all(region => conclusion.covers(region))))
  }
}
