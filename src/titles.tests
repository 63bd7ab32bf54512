// These look at the rings of a puzzle that's typed in, on a screen of 80 by 24.
import extra/tui { Color }
import ./english { labeled }
import ./keyboard { add, keys_to_add }
import ./logic { Premises, Statement }
import ./tutor { frame_after, prose }

// These take the most room.
const premises = Premises {
  first: Statement(:some_are_not, :left, :middle),
  second: Statement(:some_are_not, :right, :middle),
}

// The titles in the colors of the left, the middle and the right ring.
fn titles_in(frame: tui.Frame) -> List<Text> {
  runs = frame.runs().flat_map(row => row.filter(run => run.style.bold))
  [Color.cyan, Color.yellow, Color.magenta][..].map(color => {
    runs.filter(run => run.style.color == color).map(run => run.text).join("|")
  })
}

fn squeezed(text: Str) -> Text { text.words().list().join("") }

// The words beside the rings, without spaces or the scrollbar.
fn squeezed_prose(frame: tui.Frame) -> Text {
  squeezed(prose(frame.text())).replace("┃", "").replace("│", "")
}

// Each ring has a title that could only be its own group's, or a number that a key explains.
fn check_matched(groups: [Text]) {
  topic = labeled(groups[0], groups[1], groups[2])
  for answer in ["", "nothing\r"] {
    frame = frame_after("{keys_to_add(premises, topic)}{answer}")
    for premise in [premises.first, premises.second] {
      expect squeezed(frame.text()).contains(squeezed("{wording.capitalized(topic.say(premise))}."))
    }

    for at, title in titles_in(frame) {
      if title.starts_with("(") {
        expect squeezed_prose(frame).contains(squeezed("{title}{groups[at]}"))
      } else if title != groups[at] {
        expect title.contains("…")
        expect groups.filter(name => name.contains(title.replace("…", ""))) == [groups[at]]
      }
    }
  }
}

test "names that begin and end alike are cut to the words that differ" {
  typed = "{add}All students of the north side of town are rowers\rNo students of the south side of town are rowers\r"
  frame = frame_after(typed)
  expect titles_in(frame) == ["…of the north…", "rowers", "…of the south…"]
  expect frame.text().lines()[5].starts_with("  …of the north…    …of the south…")

  answer = "no students of the south side of town are students of the north side of town\r"
  expect frame_after("{typed}{answer}").text().contains("✓ It follows")
}

test "a name is whole if there's room, and is otherwise cut between words if it can be" {
  topic = labeled("marathon runners", "electroencephalographers", "professional athletes")
  expect Titles(topic, 35).by_group
    == ["marathon runners", "electroencephalographers", "professional…"]
  expect Titles(Topic { ..topic, left: topic.middle, middle: topic.left }, 35).by_group[0]
    == "electroencephal…"
}

test "a ring is numbered if no few words tell its name from both of the others" {
  topic = labeled(
    "students of the north side of town",
    "teachers of the north side of town",
    "students of the south side of town",
  )
  frame = frame_after(keys_to_add(premises, topic))
  expect titles_in(frame) == ["(1)", "teachers of the north side of town", "…of the south…"]
  expect frame.text().contains("(1) students of the north side of town")
  expect frame_after(keys_to_add(premises, topic), size: (38, 50))
    .text()
    .contains("(1) students of the north")
}

test "the key comes before the verdict at 20 rows, and after its proof at 19" {
  topic = labeled(
    "students of the north side of town",
    "teachers of the north side of town",
    "students of the south side of town",
  )
  pair = Premises {
    first: Statement(:all_are, :left, :middle),
    second: Statement(:none_are, :right, :middle),
  }

  (keys, key) = ("{keys_to_add(pair, topic)}nothing\r", "(1) students of the north side of town")
  expect frame_after(keys, size: (200, 20)).text().cut_text(key) is (_, some(below))
    and below.contains("✗")
  expect frame_after(keys, size: (200, 19)).text().cut_text(key) is (above, some(_))
    and above.contains("✗")
    and above.count("▓ The one") == 2
}

test "the key doesn't push the verdict off a short screen" {
  topic = labeled("x".repeat(38), "x".repeat(39), "x".repeat(40))
  expect frame_after("{keys_to_add(premises, topic)}nothing\r", size: (80, 12)).text().contains("✓")
}

test "nor does it push the remarks on corrected names out of view" {
  topic = labeled("x".repeat(38), "x".repeat(39), "x".repeat(40))
  (one, other) = ("x".repeat(37), "x".repeat(41))
  words = squeezed_prose(frame_after("{keys_to_add(premises, topic)}some {one} are not {other}\r"))
  remarks =
    "I read “{one}” as “{topic.left.plural()}”. I read “{other}” as “{topic.right.plural()}”."
  expect words.contains("✗") and words.contains(squeezed("{remarks} (1) {topic.left.plural()}"))
}

test "the longest names are matched to their rings, even in wide letters" {
  letter = each("x", "é", "哲")
  check_matched([38, 39, 40][..].map(count => letter.repeat(count)))
  check_matched(["1", "2", "3"][..].map(end => "{letter.repeat(39)}{end}"))
  check_matched(["1", "2", "3"][..].map(start => "{start}{letter.repeat(39)}"))
}

// None of these can be cut to a word that a name may not have, as "north" could be to "no".
table Word | text: Str {
  short    | "in"
  medium   | "south"
  longer   | "southern"
  longest  | "southeasternmost"
  wide     | "哲学者"
}

test "names that differ anywhere, by as little as a word, are matched to their rings" (
  words: [Word; 6],
  changes: [(u8, Word); 3],
) {
  set_time_limit(120s)
  groups = changes[..].map(((place, word)) => {
    var changed = copy words[..]
    changed[place % 6] = word
    "{unicode.first_graphemes(changed.map(each => each.text).join(" "), 40).trim()}"
  })

  if Set.of(groups).size == 3 { check_matched(groups) }
}

test "the longest names are drawn at any size, and never hide the setting" (columns: u8, rows: u8) {
  set_time_limit(120s)
  topic = labeled("x".repeat(40), "哲".repeat(40), "students of the north side of town")
  frame = frame_after("{keys_to_add(premises, topic)}nothing\r", size: (Int(columns), Int(rows)))
  if columns >= 24 and rows >= 1 { expect frame.text().starts_with(" Groups MAY be empty") }
}
