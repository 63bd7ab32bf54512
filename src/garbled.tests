// Clear text that has had words added, dropped, changed or swapped is never misread.
import ./english { bakers, labeled, misspellings }
import ./logic { Group, Statement, conclusions }
import ./reading { Reading, read_answer }
import ./supplied
import ./wording { Topic }

// The reader's own words, and some that it mustn't skip.
const stray_words = [
  "all", "every", "some", "no", "none", "not", "nothing", "follows", "are", "is", "aren't", "of",
  "a", "the", "so", ",", ".", "?", "bakers", "singers", "tall", "people", "only", "most", "never",
  "non", "or", "maybe", "taller", "¬", "therefore",
]

// Every text that's garbled in one place: a word or its last letter is left out, or a word is
// added, replaced or swapped with the next.
fn garblings_of(text: Str) -> List<Text> {
  words = text.words().list()
  var found = List<Text>()
  for at in 0..=words.size {
    (before, rest) = (words[..at].join(" "), words[at..])
    for stray in stray_words { found.push("{before} {stray} {rest.join(" ")}") }
    word = rest.first() else continue
    for other in stray_words[..] + ["", word.first_bytes(word.size - 1)] {
      found.push("{before} {other} {rest[1..].join(" ")}")
    }

    if rest is [_, next, ..] { found.push("{before} {next} {word} {rest[2..].join(" ")}") }
  }

  found
}

fn clear_answers() -> List<Text> {
  english.plain_wordings().map(wording => wording.text(bakers))
    + ["nothing", "nothing follows", "no conclusion"]
}

const phrasebook = english.phrasebook(bakers)

const forgivable = Map.of_pairs([
  (Group.left, misspellings("baker").union(misspellings("bakers"))),
  (
    Group.right,
    misspellings("tall").union(misspellings("tall people")).union(misspellings("tall person")),
  ),
])

// The text has to be in the phrasebook, once the slips that were reported have been put right.
fn check_not_guessed(typed: Str) {
  Reading { answer, corrections } = read_answer(typed, bakers) catch _ { return }
  var halves = english.gist(typed).split_text(" are ").map(half => Text(half))
  for slip in corrections {
    is_subject = answer is :conclusion(conclusion) and conclusion.subject == slip.group
    edit half = halves[if is_subject { 0 } else { 1 }]
    name = slip.typed.replace(",", "")
    expect forgivable[slip.group].has(name) and " {half}".ends_with(" {name}")
    half = "{half.trim_suffix(name)}{bakers.term(slip.group).plural()}"
  }

  expect (typed, phrasebook.get(halves.join(" are "))) == (typed, some(answer))
}

test "an answer that's garbled in one place is read only if it's still clear" {
  for typed in clear_answers().flat_map(text => garblings_of(text)) { check_not_guessed(typed) }
}

test "nothing is guessed in an answer that's garbled in several places" (
  start: u8,
  choices: [u16; 3],
) {
  answers = clear_answers()
  var typed = answers[start % answers.size]
  for choice in choices {
    garblings = garblings_of(typed)
    for garbling in garblings { check_not_guessed(garbling) }
    typed = garblings[choice % garblings.size]
  }
}

fn is_same_statement(sentence: supplied.Sentence, conclusion: Statement, groups: Topic) -> Bool {
  sentence.form == conclusion.form
    and groups.term(conclusion.subject).is_called(sentence.subject.text)
    and groups.term(conclusion.predicate).is_called(sentence.predicate.text)
}

test "a text that's garbled in one place means the same as a statement and as an answer" {
  groups = labeled("bakers", "singers", "tall")
  for typed in clear_answers().flat_map(text => garblings_of(text)) {
    answer: Reading? = read_answer(typed, groups) catch _ { none }
    sentence: supplied.Sentence? = supplied.read_first(typed) catch _ { none }
    if answer is some(Reading { answer: :conclusion(conclusion), corrections: [] }) {
      if typed.words().first() is some("so" | "therefore") {
        expect supplied.read_first(typed) fails :marks_a_conclusion(_)
      } else if typed.contains(" a {groups.term(conclusion.subject).plural()}") {
        expect supplied.read_first(typed) fails :bad_clause(:doubtful_a)
      } else {
        expect sentence is some(read) and is_same_statement(read, conclusion, groups)
      }
    } else if sentence is some(read) {
      // This covers a name that an answer would have had corrected.
      expect not conclusions.any(conclusion => is_same_statement(read, conclusion, groups))
    }
  }
}

// The words that give a statement its form, and the few that README.md says are skipped.
const form_words = [
  "all", "every", "some", "no", "none", "not", "are", "is", "aren't", "isn’t", "of", "a", "an",
  "the",
]

test "a statement that's accepted keeps each of my words, in its form or in a name" {
  for typed in clear_answers().flat_map(text => garblings_of(text)) {
    sentence = supplied.read_sentence(typed) catch _ { continue }
    written = typed.trim().trim_suffix(".").replace(",", " ")
    kept = "{sentence.subject.text} {sentence.predicate.text}"
    expect kept.words().filter(word => not form_words.has(word))
      == written.words().filter(word => not form_words.has(word))
  }
}
