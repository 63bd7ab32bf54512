// The ways that a student may word a statement, and what each means. This builds sentences and
// never takes one apart, so it has nothing in common with the program's reader.
import ./judging { Answer }
import ./logic { Group, Region, Statement }
import ./model
import ./names { Name }
import ./reading { Reading }
import ./wording { Term, Topic }

// The groups that most examples are about.
pub const bakers = Topic {
  left: :noun("baker"),
  middle: :noun("singer"),
  right: :adjective("tall"),
}

pub type Amount = all_of | not_all_of | some_of | none_of

pub table Opening | words: Str       | amount: Amount {
  all_bare        | "all"            | :all_of
  all_the         | "all the"        | :all_of
  all_of_the      | "all of the"     | :all_of
  every_bare      | "every"          | :all_of
  not_all         | "not all"        | :not_all_of
  not_all_of_the  | "not all of the" | :not_all_of
  not_every       | "not every"      | :not_all_of
  some_bare       | "some"           | :some_of
  some_of_the     | "some of the"    | :some_of
  no              | "no"             | :none_of
  none_bare       | "none"           | :none_of
  none_of_the     | "none of the"    | :none_of
}

pub table Verb | words: Str | is_negative: Bool {
  plural       | "are"      | false
  singular     | "is"       | false
  are_not      | "are not"  | true
  is_not       | "is not"   | true
  arent        | "aren't"   | true
  isnt         | "isn’t"    | true
}

// As in "tall people", "tall" and "tall person".
pub type Naming = plural | bare | singular

pub data Wording {
  opening: Opening,
  subject: Group,
  subject_naming: Naming = :plural,
  verb: Verb,
  has_article: Bool = false,
  predicate: Group,
  predicate_naming: Naming = :bare,
}

pub fn Wording.text(self, topic: Topic) -> Text {
  subject = name_of(topic.term(@subject), @subject_naming)
  predicate = name_of(topic.term(@predicate), @predicate_naming)
  article = if not @has_article { "" } else if predicate.starts_with("a") { "an " } else { "a " }
  "{@opening.words} {subject} {@verb.words} {article}{predicate}"
}

fn name_of(term: Term, naming: Naming) -> Text {
  match (term, naming) {
    (:noun(word), :plural) => "{word}s"
    (:adjective(word), :plural) => "{word} people"
    (:adjective(word), :singular) => "{word} person"
    (:noun(word), _) | (:adjective(word), :bare) => word
    (:label(name), _) => name.text
  }
}

pub fn Wording.is_ambiguous(self) -> Bool { @opening.amount is :all_of and @verb.is_negative }

fn Wording.holds(self, world: [Region]) -> Bool {
  subjects = Set.of(world).intersection(model.members(@subject))
  inside = subjects.intersection(model.members(@predicate)).size
  described = if @verb.is_negative { subjects.size - inside } else { inside }
  match @opening.amount {
    :all_of => described == subjects.size
    :not_all_of => described < subjects.size
    :some_of => described > 0
    :none_of => described == 0
  }
}

// The conclusion with the same subject that's true in just the same worlds. There isn't one if the
// wording is ambiguous, or doesn't connect the outer groups.
pub fn Wording.meaning(self) -> Statement? {
  if @is_ambiguous() { return none }
  worlds = model.every_world()
  conclusions = model.statements_about(:left, :right)
  conclusions.first_where(conclusion => {
    conclusion.subject == @subject
      and worlds.all(world => model.holds(conclusion, world) == @holds(world))
  })
}

// The words of a text that carry its meaning, with the verb always in the plural.
pub fn gist(text: Str) -> Text {
  var kept = List<Text>()
  for word in text.trim().trim_suffix(".").replace(",", " , ").words() {
    match word {
      "of" if kept.last() is some("no" | "none") => kept[kept.size - 1] = "none of"
      _ if is_filler(word, kept) => {}
      "is" => kept.push("are")
      "aren't" | "isn’t" => kept.extend(["are", "not"])
      else => kept.push(word)
    }
  }

  kept.join(" ")
}

// Whether the word adds nothing where it stands. Anywhere else, it counts.
fn is_filler(word: Str, kept: [Text]) -> Bool {
  previous = kept.last()
  match word {
    "so" | "therefore" => previous is none
    "," => previous is not some("no" | "none") and kept is not ["not"]
    "of" | "the" => previous is some("all" | "every" | "some" | "none of")
    "a" | "an" => previous is some("all" | "every" | "some" | "none of" | "are" | "not")
    else => false
  }
}

// The gist of every answer that's clear, with what it means.
pub fn phrasebook(topic: Topic) -> Map<Text, Answer> {
  var book = Map<Text, Answer>()
  for ending in ["", " follows", " connects them", " connects the outer groups"] {
    book[gist("nothing{ending}")] = :nothing
  }

  book["no conclusion"] = :nothing
  for plain in plain_wordings() {
    conclusion = plain.meaning() else continue
    for subject_naming in Naming.all {
      for predicate_naming in Naming.all {
        wording = Wording { ..plain, subject_naming, predicate_naming }
        book[gist(wording.text(topic))] = :conclusion(conclusion)
      }
    }
  }

  book
}

// Each opening with each verb, about the outer groups in either order.
pub fn plain_wordings() -> List<Wording> {
  var found = List<Wording>()
  for opening in Opening.all {
    for verb in Verb.all {
      found.push(Wording { opening, subject: :left, verb, predicate: :right })
      found.push(Wording { opening, subject: :right, verb, predicate: :left })
    }
  }

  found
}

// How a conclusion is read when both of its names are spelled right.
pub fn uncorrected(conclusion: Statement) -> Reading { Reading { answer: :conclusion(conclusion) } }

// Every text that's one slip from this one, if these are the only letters.
pub fn misspellings(text: Str, alphabet: Str = "abcdefghijklmnopqrstuvwxyz") -> Set<Text> {
  letters = alphabet.char_list()
  var found = Set<Text>(), before = ""
  for here in text.chars {
    after = text.trim_prefix("{before}{here}")
    found.extend(letters.map(added => "{before}{added}{here}{after}"))
    if letters.has(here) {
      found.add("{before}{after}")
      found.extend(letters.map(changed => "{before}{changed}{after}"))
      for next in letters {
        if after.strip_prefix("{next}") is some(rest) { found.add("{before}{next}{here}{rest}") }
      }
    }

    before.push_char(here)
  }

  found.extend(letters.map(added => "{text}{added}"))
  opposed = opposites(text)
  found.retain(each => each != text and not opposed.has(each) and not opposites(each).has(text))
  found
}

// The text with an "a" before one of its words, as in "very atypical".
pub fn opposites(text: Str) -> List<Text> {
  words = text.split(' ').map(word => Text(word))
  List.filled_by(words.size, at => (words[..at] + ["a{words[at]}"] + words[at + 1..]).join(" "))
}

// Groups with names that were supplied.
pub fn labeled(left: Str, middle: Str, right: Str) -> Topic {
  Topic { left: :label(Name(left)), middle: :label(Name(middle)), right: :label(Name(right)) }
}
