// These go through every answer to every puzzle under both settings, and compare what the student
// is shown with the model.
import ./course { BuiltInNumber, built_in_count }
import ./english { labeled }
import ./keyboard { down, up }
import ./logic { Emptiness, Region, conclusions }
import ./model
import ./rings { Look }
import ./tutor { prose, screen_after, single_spaced }
import ./wording { Topic }

fn every_start() -> List<App> {
  var apps = List<App>()
  for number in 1..=built_in_count {
    for emptiness in Emptiness.all { apps.push(App(number, emptiness)) }
  }

  apps
}

fn answered(take app: App, typed: Str) -> App {
  app.draft = typed
  app.submit()
  app
}

fn regions_where(app: App, is_wanted: fn(Look) -> Bool) -> List<Region> {
  shown = Scene(app).picture
  Region.all.filter(region => is_wanted(shown.look(region, app.puzzle(), app.given())))
}

// Reads the cast off the rings, and checks it against the statements and the introductions.
fn check_cast(app: App, conclusion: Statement) {
  cast = regions_where(app, look => not look.label.is_empty())
  expect model.is_allowed(app.given(), cast) and not model.holds(conclusion, cast)

  var introduced = 0
  for paragraph in Scene(app).said() {
    [region] = regions_where(app, look => "{look.label}:" == paragraph.lead) else continue
    introduced += 1
    expect paragraph.text.split(',').map(part => not part.trim().starts_with("not "))
      == logic.Group.all.map(group => model.members(group).has(region))
  }

  expect introduced == cast.size

  checks = Scene(app).said().last_items(3)
  for at, statement in [app.given().premises.first, app.given().premises.second, conclusion] {
    expect (checks[at].lead == "True:") == model.holds(statement, cast)
    check_reason(app, statement, checks[at].text, cast)
  }
}

// Checks the part in parentheses of a line such as "all bakers are singers (Bo is)."
fn check_reason(app: App, statement: Statement, line: Str, cast: [Region]) {
  reason = line.strip_prefix(app.puzzle().topic.say(statement)) else panic("{line} is misquoted")
  subjects = cast.filter(person => model.members(statement.subject).has(person))
  named = regions_where(app, look => not look.label.is_empty() and reason.contains(look.label))
  expect reason.contains("there are no") == subjects.is_empty()
  expect named.is_empty() == subjects.is_empty()
  for person in named {
    expect subjects.has(person)
    expect model.members(statement.predicate).has(person) == not reason.contains("n't")
  }
}

test "before an answer, the shading and the dots are where they have to be" {
  for app in every_start() {
    allowed = model.allowed_worlds(app.given())
    expect regions_where(app, look => look.fill == "░")
      == Region.all.filter(region => not allowed.any(world => world.has(region)))
    expect regions_where(app, look => look.label.contains("●"))
      == Region.all.filter(region => allowed.all(world => world.has(region)))
    expect regions_where(app, look => look.label.char_count() > 3).is_empty()

    for letter in ["x", "y", "z", "v", "w"] {
      marked = regions_where(app, look => look.label.contains(letter))
      expect marked.is_empty() or allowed.all(world => world.any(person => marked.has(person)))
    }
  }
}

test "a conclusion gets a picture that proves it, or a cast that refutes it" {
  for start in every_start() {
    allowed = model.allowed_worlds(start.given())
    for conclusion in conclusions {
      app = answered(start, start.puzzle().topic.say(conclusion))
      if not allowed.all(world => model.holds(conclusion, world)) {
        expect Scene(app).said()[0].lead == "✗"
        check_cast(app, conclusion)
        continue
      }

      // What's highlighted has to be so, and is enough by itself to settle the conclusion.
      expect Scene(app).said()[0].lead == "✓"
      dark = regions_where(app, look => look.fill == "▓")
      starred = regions_where(app, look => look.label == "★")
      for world in model.every_world() {
        if starred.all(region => world.has(region)) and not dark.any(region => world.has(region)) {
          expect model.holds(conclusion, world)
        } else {
          expect not allowed.has(world)
        }
      }
    }
  }
}

test "when nothing follows, each of the eight worlds refutes its conclusion" {
  for start in every_start() {
    var app = answered(start, "nothing")
    if Scene(app).picture is :proof(_) { continue }
    for conclusion in conclusions {
      check_cast(app, conclusion)
      app.browse(:forward)
    }
  }
}

test "a valid conclusion is accepted, and a mistaken nothing is told what follows" {
  expect screen_after("all pirates are brave\r", 2).contains("✓ It follows that all pirates")
  expect screen_after("nothing\r", 2).contains("✗ Something does follow: all pirates")
}

test "a mistaken conclusion gets a cast, who are checked against all three statements" {
  screen = screen_after("some bakers are tall\r")
  for line in [
    "✗ It doesn't follow that some bakers are tall.",
    "Ada: not a baker, a singer, tall",
    "Bo: a baker, a singer, not tall",
    "True: all bakers are singers (Bo is).",
    "True: some singers are tall (Ada is).",
    "False: some bakers are tall (Bo isn't).",
  ] {
    expect prose(screen).contains(line)
  }
}

test "when nothing follows, the arrows go through a world for each conclusion" {
  expect screen_after("nothing\r").contains("✓ Right: nothing follows.")
  expect screen_after("nothing\r").contains("False: all bakers are tall")
  expect screen_after("nothing\r{down}{down}").contains("False: no bakers are tall")
  expect screen_after("nothing\r{up}").contains("World 8 of 8")
}

test "a proof is spelled out" {
  expect prose(screen_after("no bankers are poets\r", 3)) == single_spaced("""
    ✓ It follows that no bankers are poets.
    Anyone who's a banker and a poet would be in one of two regions.
    ▓ The one outside the ring of dreamers is empty, since all poets are dreamers.
    ▓ The one inside the ring of dreamers is empty, since no dreamers are bankers.
    """)
  expect prose(screen_after("nothing\r", 7)) == single_spaced("""
    ✗ Something does follow: some pilots are not twins.
    We know that some pilots are divers. Pick one of them.
    ░ They can't be in the shade, since no divers are twins.
    ★ Only this place is left, and anyone here is a pilot and not a twin.
    """)
}

test "the rings and the words beside them use the same symbols" {
  expect screen_after("").count("x?") == 3 and screen_after("").contains("░░░")
  expect screen_after("all pirates are brave\r", 2).contains("▓▓▓")
  expect screen_after("some jugglers are tidy\r", 4).count("★") == 2
}

test "the setting adds marks of its own" {
  expect not screen_after("", 8).contains("●")
  expect screen_after("\t", 8).contains(" xy? ")
  expect prose(screen_after("\t", 8)).contains("● Occupied, since there must be clowns.")
}

// Each of these could be taken for a word of the tutor's, for a character or for a mark.
const awkward_topics = [
  labeled("A", "of age", "people who don't"),
  labeled("Ada", "nothing", "x"),
  labeled("smokers", "non-smokers", "people"),
  labeled("{"é".repeat(39)}1", "{"é".repeat(39)}2", "cats and dogs"),
]

fn all_said(app: App) -> Text {
  Scene(app).said().map(paragraph => "{paragraph.lead} {paragraph.text}").join("\n")
}

fn supplied_like(start: App, topic: Topic) -> App {
  var app = copy start
  app.start_entry()
  for premise in [start.given().premises.first, start.given().premises.second] {
    // In "some of age are…", the "of" would be part of the wording, and not of a new name.
    app.draft = topic.say(premise)
      .replace("all ", "all of the ")
      .replace("no ", "none of the ")
      .replace("some ", "some of the ")
    app.submit_statement()
  }

  expect app.puzzle().topic == topic
  app
}

test "a supplied puzzle is judged like the built-in one, and explained with its names whole" {
  set_time_limit(120s)
  (topic, blanks) = (each(awkward_topics), labeled("LEFT", "MIDDLE", "RIGHT"))
  for start in every_start() {
    for conclusion in conclusions.map(each => some(each)) + [none] {
      [model_app, blank, own] = [
        start,
        supplied_like(start, blanks),
        supplied_like(start, topic),
      ].map(app => {
        answered(app, conclusion.map(each => app.puzzle().topic.say(each)) else "nothing")
      }) else panic("there are three")

      expect own.verdict() is not none and own.verdict() == model_app.verdict()

      var expected = all_said(blank)
      for group in logic.Group.all {
        expected = expected.replace(blanks.term(group).plural(), topic.term(group).plural())
      }

      expect all_said(own) == expected
    }
  }
}
