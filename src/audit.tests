// Checks a screen against the model, going only by the statements and the setting that it shows.
import extra/tui { Frame }
import ./judging { Answer }
import ./logic { Given, Region, Statement }
import ./model
import ./screen { Screen }

const all_worlds = model.every_world()
const allowed_by = Map.of(model.every_given(), given => (given, model.allowed_worlds(given)))

const mark_letters = ["x", "y", "z", "v", "w"]

// In the order that the tutor goes through them, which has the strongest first.
const conclusions = model.statements_about(:left, :right).sorted_by(each => Int(each.form))

pub fn is_right(answer: Answer, given: Given) -> Bool {
  match answer {
    :conclusion(conclusion) => allowed_by[given].all(world => model.holds(conclusion, world))
    :nothing => not conclusions.any(conclusion => is_right(:conclusion(conclusion), given))
  }
}

// `browsed` is the position of the world that should be on show if nothing follows.
pub fn check(frame: Frame, given: Given, answer: Answer?, browsed: Size = 0) {
  shown = Screen(frame)
  expect shown.given == given
  check_shading(shown)
  if answer is none { return check_marks(shown) }

  valid = conclusions.filter(conclusion => is_right(:conclusion(conclusion), shown.given))
  conclusion = if answer is some(:conclusion(typed)) {
    typed
  } else {
    valid.first() else conclusions[browsed]
  }

  if valid.has(conclusion) {
    check_marks(shown)
    check_proof(shown, conclusion)
  } else {
    check_cast(shown, conclusion)
  }
}

// A region is shaded all over if it has to be empty, and otherwise not at all.
fn check_shading(shown: Screen) {
  for region, drawn in shown.contents {
    is_empty = not allowed_by[shown.given].any(world => world.has(region))
    expect not drawn.is_empty()
    expect max(drawn.count("░"), drawn.count("▓")) == if is_empty { drawn.char_count() } else { 0 }
  }
}

// The shading and the marks describe exactly the worlds that are allowed.
fn check_marks(shown: Screen) {
  allowed = allowed_by[shown.given]
  empty = shown.regions_with("░") + shown.regions_with("▓")
  occupied = shown.regions_with("●") + shown.regions_with("★")
  spreads = mark_letters.map(letter => shown.regions_with(letter)).filter(each => each.size > 0)
  expect allowed == all_worlds.filter(world => {
    not meets(world, empty)
      and occupied.all(region => world.has(region))
      and spreads.all(regions => meets(world, regions))
  })

  for region in Region.all {
    expect occupied.has(region) == allowed.all(world => world.has(region))
    expect shown.label(region).char_list().all(char => char is '●' | '★' | 'v'..='z' | '?')
  }
}

// What's highlighted is enough by itself to settle the conclusion.
fn check_proof(shown: Screen, conclusion: Statement) {
  (dark, starred) = (shown.regions_with("▓"), shown.regions_with("★"))
  for world in all_worlds {
    if starred.all(region => world.has(region)) and not meets(world, dark) {
      expect model.holds(conclusion, world)
    }
  }
}

fn check_cast(shown: Screen, conclusion: Statement) {
  cast = Region.all.filter(region => not shown.label(region).is_empty())
  expect model.is_allowed(shown.given, cast) and not model.holds(conclusion, cast)
  expect shown.regions_with("▓").is_empty()
}

fn meets(world: [Region], regions: [Region]) -> Bool { world.any(person => regions.has(person)) }
