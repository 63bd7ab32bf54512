// Examples of what's shown for an answer, and the few things that can't be read back from a drawn
// screen. To check that something which is shown is true, extend audit.tests.
import ./course { built_in_count }
import ./english { labeled }
import ./keyboard { down, up }
import ./logic { Emptiness, Region, conclusions }
import ./tutor { prose, screen_after, single_spaced }
import ./wording { Topic }

fn every_start() -> List<App> {
  var apps = List<App>()
  for number in 1..=built_in_count {
    for emptiness in Emptiness.all { apps.push(App(number, emptiness)) }
  }

  apps
}

fn answered(take app: App, typed: Str) -> App {
  app.draft = typed
  app.submit()
  app
}

test "a valid conclusion is accepted, and a mistaken nothing is told what follows" {
  expect screen_after("all pirates are brave\r", 2).contains("✓ It follows that all pirates")
  expect screen_after("nothing\r", 2).contains("✗ Something does follow: all pirates")
}

test "a mistaken conclusion gets a cast, who are checked against all three statements" {
  screen = screen_after("some bakers are tall\r")
  for line in [
    "✗ It doesn't follow that some bakers are tall.",
    "Ada: not a baker, a singer, tall",
    "Bo: a baker, a singer, not tall",
    "True: all bakers are singers (Bo is).",
    "True: some singers are tall (Ada is).",
    "False: some bakers are tall (Bo isn't).",
  ] {
    expect prose(screen).contains(line)
  }
}

test "when nothing follows, the arrows go through a world for each conclusion" {
  expect screen_after("nothing\r").contains("✓ Right: nothing follows.")
  expect screen_after("nothing\r").contains("False: all bakers are tall")
  expect screen_after("nothing\r{down}{down}").contains("False: no bakers are tall")
  expect screen_after("nothing\r{up}").contains("World 8 of 8")
}

test "a proof is spelled out" {
  expect prose(screen_after("no bankers are poets\r", 3)) == single_spaced("""
    ✓ It follows that no bankers are poets.
    Anyone who's a banker and a poet would be in one of two regions.
    ▓ The one outside the ring of dreamers is empty, since all poets are dreamers.
    ▓ The one inside the ring of dreamers is empty, since no dreamers are bankers.
    """)
  expect prose(screen_after("nothing\r", 7)) == single_spaced("""
    ✗ Something does follow: some pilots are not twins.
    We know that some pilots are divers. Pick one of them.
    ░ They can't be in the shade, since no divers are twins.
    ★ Only this place is left, and anyone here is a pilot and not a twin.
    """)
}

test "the rings and the words beside them use the same symbols" {
  expect screen_after("").count("x?") == 3 and screen_after("").contains("░░░")
  expect screen_after("all pirates are brave\r", 2).contains("▓▓▓")
  expect screen_after("some jugglers are tidy\r", 4).count("★") == 2
}

test "the setting adds marks of its own" {
  expect not screen_after("", 8).contains("●")
  expect screen_after("\t", 8).contains(" xy? ")
  expect prose(screen_after("\t", 8)).contains("● Occupied, since there must be clowns.")
}

// A longer label could be drawn partly in the next region, where the audit wouldn't count it.
test "a region's marks take at most three characters" {
  for app in every_start() {
    shown = Scene(app).picture
    for region in Region.all {
      expect shown.look(region, app.puzzle(), app.given()).label.char_count() <= 3
    }
  }
}

// The audit runs a screen's words together and goes by their stems, so it sees neither of these.
test "a verdict's signs and names lead their paragraphs, and its statements are quoted exactly" {
  for start in every_start() {
    var browsing = answered(start, "nothing")
    for conclusion in conclusions {
      check_paragraphs(answered(start, start.puzzle().topic.say(conclusion)), conclusion)
      check_paragraphs(browsing, conclusion)
      browsing.browse(:forward)
    }
  }
}

fn check_paragraphs(app: App, conclusion: Statement) {
  (scene, puzzle) = (Scene(app), app.puzzle())
  expect scene.message[0].lead == if app.is_solved() { "✓" } else { "✗" }

  :cast(cast) = scene.picture else return
  introductions = List.filled_by(cast.size, at => "{puzzle.character(at)}:")
  expect scene.details.map(paragraph => paragraph.lead).join("|")
    == "|{introductions.join("|")}||True:|True:|False:"
  for at, statement in [puzzle.premises.first, puzzle.premises.second, conclusion] {
    expect scene.details.last_items(3)[at].text.starts_with("{puzzle.topic.say(statement)} (")
  }
}

// Each of these could be taken for a word of the tutor's, for a character or for a mark.
const awkward_topics = [
  labeled("A", "of age", "people who don't"),
  labeled("Ada", "nothing", "x"),
  labeled("smokers", "non-smokers", "people"),
  labeled("{"é".repeat(39)}1", "{"é".repeat(39)}2", "cats and dogs"),
]

fn all_said(app: App) -> Text {
  Scene(app).said().map(paragraph => "{paragraph.lead} {paragraph.text}").join("\n")
}

fn supplied_like(start: App, topic: Topic) -> App {
  var app = copy start
  app.start_entry()
  for premise in [start.given().premises.first, start.given().premises.second] {
    // In "some of age are…", the "of" would be part of the wording, and not of a new name.
    app.draft = topic.say(premise)
      .replace("all ", "all of the ")
      .replace("no ", "none of the ")
      .replace("some ", "some of the ")
    app.submit_statement()
  }

  expect app.puzzle().topic == topic
  app
}

test "a supplied puzzle is judged like the built-in one, and explained with its names whole" {
  set_time_limit(120s)
  (topic, blanks) = (each(awkward_topics), labeled("LEFT", "MIDDLE", "RIGHT"))
  for start in every_start() {
    for conclusion in conclusions.map(each => some(each)) + [none] {
      [model_app, blank, own] = [
        start,
        supplied_like(start, blanks),
        supplied_like(start, topic),
      ].map(app => {
        answered(app, conclusion.map(each => app.puzzle().topic.say(each)) else "nothing")
      }) else panic("there are three")

      expect own.verdict() is not none and own.verdict() == model_app.verdict()

      var expected = all_said(blank)
      for group in logic.Group.all {
        expected = expected.replace(blanks.term(group).plural(), topic.term(group).plural())
      }

      expect all_said(own) == expected
    }
  }
}
