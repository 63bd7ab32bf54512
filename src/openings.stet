// The rules for the words that open a statement, an answer or a name: which are skipped, and which
// are doubtful. names.stet says what a supplied name may open with once they've been skipped.
import ./logic { Group }
import ./names { articles }
import ./typing { bare, opens_with, without_leading }
import ./wording { Topic }

const conclusion_markers = ["so", "therefore"]

// An opening "so" or "therefore". A supplied statement is handed back for any of these. An answer
// skips one, but only if it has no colon.
pub data ConclusionMarker { word: Text, has_colon: Bool }

pub fn conclusion_marker(words: [Text]) -> ConclusionMarker? {
  opening = bare(try words.first())
  word = opening.trim_suffix(":")
  if not conclusion_markers.has(word) { return none }
  ConclusionMarker { word, has_colon: word != opening }
}

// An opening "no" may be a reply, and to read "No, bakers are tall" as "no bakers" would reverse
// what was meant. There are two rules for that, because they're applied at different points.
//
// A comma makes it certain, so nothing more is read.
pub fn is_reply(words: [Text]) -> Bool {
  opens_with(words, ["no", "none", "not"]) and words[0].ends_with(",")
}

// An article only suggests it, as in "No a baker is tall". Look for a doubtful "a" first, so that
// "no A students are keen" is advised to use a hyphen.
pub fn could_be_reply(words: [Text]) -> Bool {
  match words.first_items(3).map(word => bare(word)) {
    ["no" | "none", "a", "are" | "is"] => false
    ["no" | "none", second, ..] => articles.has(second)
    else => false
  }
}

// The words between a quantifier and its verb. An opening "of" is skipped, as in "all of the
// bakers", but an answer needs the whole for a group with a name such as "of royal blood".
pub data Subject { whole: [Text], without_of: [Text] }

pub fn Subject.new(words: [Text]) -> Subject {
  Subject { whole: words, without_of: without_leading(words, ["of"]) }
}

// An opening article is skipped, but "A" by itself is a name.
pub fn name_in(words: [Text]) -> Text {
  is_just_a = words.size == 1 and opens_with(words, ["a"])
  kept = if is_just_a { words } else { without_leading(words, articles) }
  kept.join(" ").trim_chars(",")
}

// A supplied statement brings new names, so the "A" of "all A students are keen" may be part of
// one. Only a small "a" after the verb is plainly an article.
pub fn statement_has_doubtful_a(subject: [Text], predicate: [Text]) -> Bool {
  has_opening_a(subject) or (predicate.size > 1 and predicate[0].trim_chars(",") == "A")
}

// An answer's names are known, so its "a" is only in doubt beside one such as "A-students".
pub fn has_hyphenated_a(topic: Topic) -> Bool {
  Group.all.any(group => bare(topic.term(group).plural()).starts_with("a-"))
}

// On such a puzzle, no "a" that opens a longer name is plainly an article, even after another.
pub fn answer_has_doubtful_a(subject: [Text], predicate: [Text]) -> Bool {
  [subject, predicate].any(words => {
    has_opening_a(words) or has_opening_a(without_leading(words, articles))
  })
}

fn has_opening_a(words: [Text]) -> Bool { words.size > 1 and opens_with(words, ["a"]) }
