// Finds a small world in which some statements are all true.
//
// A universal statement only rules regions out, and any other only asks for one person. Adding a
// person in a region that's still open can't spoil either kind, so there's no need to backtrack.
import ./logic { Region, Statement }
import ./meaning { are_true }

pub fn satisfying(statements: [Statement]) -> List<Region>? {
  claim if result is some(world) { are_true(statements, world) }
  claim if result is none {
    every world: [Region] { not are_true(statements, world) }
  }

  var people = List<Region>()
  for at, statement in statements {
    invariant every person in people { is_open(person, statements) }

    // A statement that has its person keeps them, since nobody is ever removed.
    invariant every done in statements[..at] { not needs_someone(done, people) }

    if needs_someone(statement, people) { people.push(try witness(statement, statements, people)) }
  }

  people
}

fn is_open(region: Region, statements: [Statement]) -> Bool {
  not statements.any(statement => statement.empties(region))
}

fn needs_someone(statement: Statement, people: [Region]) -> Bool {
  not statement.form.is_universal and not people.any(person => statement.covers(person))
}

// Someone who makes `wanted` true. To keep the world small, it's whoever also does that for the
// most other statements.
fn witness(wanted: Statement, statements: [Statement], people: [Region]) -> Region? {
  claim if result is some(region) { wanted.covers(region) and is_open(region, statements) }
  claim if result is none {
    every region: Region { not (wanted.covers(region) and is_open(region, statements)) }
  }

  unmet = statements.filter(statement => needs_someone(statement, people))
  places = Region.all.filter(region => wanted.covers(region) and is_open(region, statements))
  places.max_by(region => unmet.count(statement => statement.covers(region)))
}
