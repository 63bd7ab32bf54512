// Checks a screen against the model, going only by the statements and the setting that it shows.
// Whatever is added to a verdict or a legend gets its check here.
import extra/tui { Frame }
import ./course { Puzzle, built_in_count }
import ./english { labeled }
import ./judging { Answer }
import ./keyboard { keys_to_add }
import ./logic { Emptiness, Given, Group, Region, Statement }
import ./model
import ./screen { Screen, Words }
import ./tutor { Tutor }

const all_worlds = model.every_world()
const allowed_by = Map.of(model.every_given(), given => (given, model.allowed_worlds(given)))

const mark_letters = ["x", "y", "z", "v", "w"]

// In the order that the tutor goes through them, which has the strongest first.
const conclusions = model.statements_about(:left, :right).sorted_by(each => Int(each.form))

pub fn is_right(answer: Answer, given: Given) -> Bool {
  match answer {
    :conclusion(conclusion) => allowed_by[given].all(world => model.holds(conclusion, world))
    :nothing => not conclusions.any(conclusion => is_right(:conclusion(conclusion), given))
  }
}

// `browsed` is the position of the world that should be on show if nothing follows, and `slips`
// are the misspelled names that should be remarked on.
pub fn check(
  frame: Frame,
  given: Given,
  answer: Answer?,
  browsed: Size = 0,
  slips: [(Text, Group)] = [],
) {
  shown = Screen(frame)
  expect shown.given == given
  check_shading(shown)

  var words = Words { rest: shown.words }
  if answer is some(entered) {
    check_evidence(shown, edit words, entered, browsed, slips)
  } else {
    check_marks(shown)
    check_question(shown, edit words)
    check_legend(shown, edit words)
  }

  // Nothing that's said may go unchecked.
  expect words.rest == ""
}

// After an unclear answer, there's no verdict, and the rings show only what's given.
pub fn check_asks_again(frame: Frame, given: Given) {
  shown = Screen(frame)
  expect shown.given == given
  check_shading(shown)
  check_marks(shown)
  expect not ["✓", "✗", "▓", "★"].any(symbol => frame.text().contains(symbol))
  expect shown.words.contains("Type one of these:")
}

fn check_evidence(
  shown: Screen,
  edit words: Words,
  answer: Answer,
  browsed: Size,
  slips: [(Text, Group)],
) {
  valid = conclusions.filter(conclusion => is_right(:conclusion(conclusion), shown.given))
  conclusion = match answer {
    :conclusion(typed) => typed
    :nothing => valid.first() else conclusions[browsed]
  }

  for quoted in words.fill_in(headline(answer, valid.has(conclusion))) {
    expect shown.names.statement(quoted) == conclusion
  }

  for (typed, group) in slips {
    expect shown.names.group(words.fill_in("I read “{typed}” as “*”.")[0]) == group
  }

  check_close_call(shown.given, edit words, answer)
  if valid.has(conclusion) {
    check_marks(shown)
    check_proof(shown, conclusion)
    if conclusion.form is :all_are | :none_are {
      check_why_nobody(shown, edit words)
    } else {
      check_why_someone(shown, edit words, conclusion)
    }
  } else {
    if answer is :nothing {
      words.pass("Each conclusion is false in some world. World {browsed + 1} of 8 (↑ ↓) has")
    } else {
      words.pass("Imagine a world with")
    }

    words.pass("nobody but:")
    check_cast(shown, edit words, conclusion)
  }
}

table headline(answer: Answer, is_proved: Bool) -> Str {
  :conclusion(_) | true  => "✓ It follows that *."
  :conclusion(_) | false => "✗ It doesn't follow that *."
  :nothing       | true  => "✗ Something does follow: *."
  :nothing       | false => "✓ Right: nothing follows."
}

fn check_close_call(given: Given, edit words: Words, answer: Answer) {
  for (emptiness, condition) in [
    (Emptiness.may_be_empty, "could be"),
    (Emptiness.never_empty, "were never"),
  ] {
    would_be_right = is_right(answer, Given { ..given, emptiness })
    if would_be_right != is_right(answer, given) {
      outcome = if would_be_right { "right" } else { "wrong" }
      words.pass("You'd be {outcome} if groups {condition} empty.")
    }
  }
}

// A region is shaded all over if it has to be empty, and otherwise not at all.
fn check_shading(shown: Screen) {
  for region, drawn in shown.contents {
    is_empty = not allowed_by[shown.given].any(world => world.has(region))
    expect not drawn.is_empty()
    expect max(drawn.count("░"), drawn.count("▓")) == if is_empty { drawn.char_count() } else { 0 }
  }
}

// The shading and the marks describe exactly the worlds that are allowed.
fn check_marks(shown: Screen) {
  allowed = allowed_by[shown.given]
  empty = shown.regions_with("░") + shown.regions_with("▓")
  occupied = shown.regions_with("●") + shown.regions_with("★")
  spreads = mark_letters.map(letter => shown.regions_with(letter)).filter(each => each.size > 0)
  expect allowed == all_worlds.filter(world => {
    not meets(world, empty)
      and occupied.all(region => world.has(region))
      and spreads.all(regions => meets(world, regions))
  })

  for region in Region.all {
    expect occupied.has(region) == allowed.all(world => world.has(region))
    expect shown.label(region).char_list().all(char => char is '●' | '★' | 'v'..='z' | '?')
  }
}

// What's highlighted is enough by itself to settle the conclusion.
fn check_proof(shown: Screen, conclusion: Statement) {
  (dark, starred) = (shown.regions_with("▓"), shown.regions_with("★"))
  expect starred.all(region => shown.label(region) == "★")
  for world in all_worlds {
    if starred.all(region => world.has(region)) and not meets(world, dark) {
      expect model.holds(conclusion, world)
    }
  }
}

fn check_question(shown: Screen, edit words: Words) {
  groups = words.fill_in("What follows about * and *?").map(name => shown.names.group(name))
  expect groups == [Group.left, Group.right]
  words.pass("Type one of these: all … are … some … are … no … are … some … are not … nothing")
}

// Each symbol in the rings is explained, and by a reason that accounts for just its regions.
fn check_legend(shown: Screen, edit words: Words) {
  var reasons = List<Statement>()
  while words.rest.starts_with("░") {
    reasons.push(assumption(shown, words.fill_in("░ Empty, since *.")[0]))
  }

  shaded = shown.regions_with("░")
  check_reasons(reasons, shaded)

  var explained = Map<Text, Set<Region>>()
  while not words.rest.is_empty() {
    [symbol, finding, cause] = words.fill_in("* *, since *.") else panic("there are three blanks")
    places = places_for(assumption(shown, cause)).filter(region => not shaded.has(region))
    expect (symbol == "●") == (places.size == 1)
    expect finding
      == if places.size == 1 { "Occupied" } else { "At least one of these is occupied" }
    explained.get_or_insert(symbol.trim_suffix("?"), Set()).extend(places)
  }

  for symbol in mark_letters[..] + ["●", "★"] {
    expect Set.of(shown.regions_with(symbol)) == (explained.swap_remove(symbol) else Set())
  }

  expect explained.is_empty() and shown.regions_with("▓").is_empty()
}

fn check_why_nobody(shown: Screen, edit words: Words) {
  traits = words.fill_in("Anyone who's * would be in one of two regions.")[0]
  var remaining = shown.regions_with("▓")
  expect remaining == described(shown, traits) and remaining.size == 2

  while not remaining.is_empty() {
    said = words.fill_in("▓ The one * the ring of * is empty, since *.")
    [side, ring, reasons] = said else panic("there are three blanks")
    expect side is "inside" | "outside"
    inside = model.members(shown.names.group(ring))
    meant = remaining.filter(region => inside.has(region) == (side == "inside"))
    expect meant.size == 1
    check_reasons(assumptions(shown, reasons), meant)
    remaining.retain(region => not meant.has(region))
  }
}

fn check_why_someone(shown: Screen, edit words: Words, conclusion: Statement) {
  source = assumption(shown, words.fill_in("We know that *. Pick one of them.")[0])
  reasons = assumptions(shown, words.fill_in("░ They can't be in the shade, since *.")[0])
  traits = words.fill_in("★ Only this place is left, and anyone here is *.")[0]

  (places, shaded, starred) = (places_for(source), shown.regions_with("░"), shown.regions_with("★"))
  check_reasons(reasons, places.filter(region => shaded.has(region)))
  expect places.filter(region => not shaded.has(region)) == starred and starred.size == 1
  expect described(shown, traits) == places_for(conclusion)
  expect described(shown, traits).has(starred[0])
}

// The reasons keep everyone out of these regions, and each of them has a part in that.
fn check_reasons(reasons: [Statement], regions: [Region]) {
  for world in all_worlds {
    if meets(world, regions) { expect reasons.any(reason => not model.holds(reason, world)) }
  }

  for reason in reasons {
    expect model.holds(reason, []) and regions.any(region => not model.holds(reason, [region]))
  }
}

// Reads a reason, which has to be a premise or come from the setting.
fn assumption(shown: Screen, text: Str) -> Statement {
  if text.strip_prefix("there must be ") is some(name) {
    expect shown.given.emptiness is :never_empty
    return Statement(:some_are, shown.names.group(name), shown.names.group(name))
  }

  statement = shown.names.statement(text)
  expect statement == shown.given.premises.first or statement == shown.given.premises.second
  statement
}

fn assumptions(shown: Screen, text: Str) -> List<Statement> {
  text.split_text(" and ").map(reason => assumption(shown, reason))
}

// Where the person that this statement calls for could be.
fn places_for(statement: Statement) -> List<Region> {
  expect not model.holds(statement, [])
  Region.all.filter(region => model.holds(statement, [region]))
}

// The regions of those who are, say, "a baker and not tall".
fn described(shown: Screen, traits: Str) -> List<Region> {
  Region.all.filter(region => traits.split_text(" and ").all(each => {
    group = shown.names.group(each.trim_prefix("not "))
    model.members(group).has(region) != each.starts_with("not ")
  }))
}

// The people in the rings refute the conclusion, and are the ones who are introduced.
fn check_cast(shown: Screen, edit words: Words, conclusion: Statement) {
  cast = Region.all.filter(region => not shown.label(region).is_empty())
  expect model.is_allowed(shown.given, cast) and not model.holds(conclusion, cast)
  expect shown.regions_with("▓").is_empty()

  var strangers = Map.of(cast, person => (shown.label(person), person))
  for _ in cast {
    name = words.fill_in("*:")[0]
    person = strangers.swap_remove(name) else panic("{name} isn't in the rings just once")
    for group in Group.all {
      if not model.members(group).has(person) { words.pass("not ") }
      words.rest = words.rest.trim_prefix("a ").trim_prefix("an ").trim_prefix("in ")
      pattern = if group is :right { "* " } else { "*, " }
      expect shown.names.group(words.fill_in(pattern)[0]) == group
    }
  }

  for statement in [shown.given.premises.first, shown.given.premises.second, conclusion] {
    words.pass(if model.holds(statement, cast) { "True:" } else { "False:" })
    [quoted, witnesses] = words.fill_in("* (*).") else panic("there are two blanks")
    expect shown.names.statement(quoted) == statement
    check_witnesses(shown, witnesses, statement, cast)
  }
}

// Checks a remark such as "Ada and Bo aren't". It has to be true, and to settle the statement.
fn check_witnesses(shown: Screen, remark: Str, statement: Statement, cast: [Region]) {
  subjects = cast.filter(person => model.members(statement.subject).has(person))
  if remark.strip_prefix("there are no ") is some(name) {
    expect shown.names.group(name) == statement.subject and subjects.is_empty()
    return
  }

  (list, some(verb)) = remark.cut_last(' ') else panic("{remark} names nobody")
  spaced = list.replace(",", "").replace(" and ", " ")
  named = subjects.filter(person => spaced.words().has(shown.label(person)))
  expect not named.is_empty() and named.size == spaced.words().count()
  for person in named {
    expect model.members(statement.predicate).has(person) != verb.ends_with("n't")
  }

  // An example can prove a "some" or refute an "all". Without one, nobody may be left out.
  has_example = model.holds(statement, cast) != model.holds(statement, [])
  expect model.holds(statement, named) == model.holds(statement, cast)
  expect has_example or named == subjects
}

fn meets(world: [Region], regions: [Region]) -> Bool { world.any(person => regions.has(person)) }

// Gives every answer to a puzzle, and audits each screen that it leads to.
fn audit_puzzle(puzzle: Puzzle, emptiness: Emptiness, size: (Int, Int)) {
  var tutor = Tutor(min(puzzle.number, built_in_count), emptiness, size)
  if puzzle.number > built_in_count { _ = tutor.press(keys_to_add(puzzle.premises, puzzle.topic)) }

  given = logic.Given { premises: puzzle.premises, emptiness }
  check(tutor.frame(), given, none)

  for conclusion in model.statements_about(:left, :right) {
    check(tutor.answer(puzzle.topic.say(conclusion)), given, :conclusion(conclusion))
  }

  check(tutor.answer("nothing"), given, :nothing)
  for browsed in 1..8 {
    tutor.app.browse(:forward)
    check(tutor.frame(), given, :nothing, browsed)
  }
}

test "every screen is true to its statements and its setting" {
  audit_puzzle(Puzzle(each(1..=built_in_count)), each(Emptiness.all), (80, 24))
}

test "so is every screen of a puzzle that's typed in, whatever its shape" {
  topic = labeled("whales", "mammals", "fish")
  audit_puzzle(
    Puzzle { ..Puzzle(each(1..=built_in_count)), number: 65, topic },
    each(Emptiness.all),
    (80, 24),
  )
}

test "every screen is still true with the rings below the words" {
  audit_puzzle(Puzzle(each(1..=built_in_count)), each(Emptiness.all), (38, 50))
}

test "the rings are true at any size" (
  number: course.BuiltInNumber,
  emptiness: Emptiness,
  wider: u8,
  taller: u8,
) {
  set_time_limit(120s)
  columns = 38 + Int(wider)
  rows = Int(taller) / 4 + if columns < 80 { 50 } else { 24 }  // Nothing has to scroll.
  audit_puzzle(Puzzle(number), emptiness, (columns, rows))
}

test "the rings are true where two outlines cross at the widest point of one" {
  audit_puzzle(Puzzle(1), :never_empty, (160, 64))
}
