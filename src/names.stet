// The names that a student or a teacher may give to groups, and when two are the same group.
import unicode

pub const max_length = 40
pub const articles = ["a", "an", "the"]

const reserved_words = ["all", "every", "some", "no", "none", "not", "is", "are"]
const qualifiers = ["but", "except", "save", "and", "one", "other than"]
const closing_words = ["people", "person"]
const other_apostrophes = ["’", "‘", "ʼ"]

// Why a group can't be given a name.
pub type NameError =
  | too_long
  | bad_character(Char)
  | reserved_word(Text)
  // An answer would skip the article, and so couldn't name the group.
  | opens_with_article
  // As in "none but members", these words could belong to the statement and change its meaning.
  | opens_with_qualifier(Text)

// Two names are the same group exactly when they have the same key.
pub type Name { pub readonly text: Text, pub readonly key: Text }
  claim @key == key_of(@text)

pub fn Name.new(text: Str) -> Name {
  require not text.is_empty()

  if error_in(text) is some(error) { fail error }
  Name { text, key: key_of(text) }
}

// A name may have any number of closing words, so its spellings can't all be listed. These are the
// nearest ones to `typed`, which has been folded. They include it exactly when it has the same key.
pub fn Name.spellings_near(self, typed: Str) -> List<Text> {
  key_size = @key.words().count()
  closing_words.map(closing => {
    var spelling = copy @key
    for at, word in typed.words().list() {
      if at >= key_size {
        spelling.add(" {if closing_words.has(word) { word } else { closing }}")
      }
    }

    spelling
  })
}

fn error_in(text: Str) -> NameError? {
  folded_text = folded(text)
  if qualifier_opening(folded_text) is some(opening) { return :opens_with_qualifier(opening) }

  words = folded_text.words().list()
  if words.first_where(word => reserved_words.has(word)) is some(word) {
    return :reserved_word(word)
  }

  if text.char_list().first_where(char => not is_allowed(char)) is some(char) {
    return :bad_character(char)
  }

  if text.char_count() > max_length { return :too_long }
  if folded_text != "a" and words.first() is some(word) and articles.has(word) {
    return :opens_with_article
  }

  none
}

fn qualifier_opening(folded_text: Str) -> Str? {
  qualifiers.first_where(qualifier => {
    folded_text.strip_prefix(qualifier) is some(rest) and rest.get(0) is none | some(' ' | ',')
  })
}

fn is_allowed(char: Char) -> Bool {
  is_apostrophe = folded("{char}") == "'"
  is_text = unicode.is_letter(char) or is_accent(char) or unicode.is_digit(char)

  // Some letters and accents are invisible, and would make two groups look like one.
  (is_text and not unicode.is_default_ignorable(char)) or char is ' ' | '-' or is_apostrophe
}

pub fn is_accent(char: Char) -> Bool { unicode.category(char) is :nonspacing_mark | :spacing_mark }

pub fn key_of(text: Str) -> Text {
  folded_text = folded(text)
  var words = folded_text.words().list()
  while words is [_, .., last] and closing_words.has(last) { _ = words.pop() }
  words.join(" ")
}

// The text with no capitals from A to Z, and only one kind of apostrophe.
pub fn folded(text: Str) -> Text {
  var folded_text = text.lower_ascii()
  for apostrophe in other_apostrophes { folded_text = folded_text.replace(apostrophe, "'") }
  folded_text
}
