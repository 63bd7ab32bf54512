// Turns typed or pasted text into words, and compares them.
import unicode
import ./names

// The words, without a closing full stop. A comma stays on the word before it.
pub fn words_of(typed: Str) -> List<Text> {
  spaced = as_if_typed(typed).replace(",", " , ")
  var words = List<Text>()
  for word in spaced.trim().trim_suffix(".").trim_suffix("!").words() {
    match names.folded(word) {
      "," => if edit words.last() is some(last) { last.add(",") }
      "aren't" => words.extend(["are", "not"])
      "isn't" => words.extend(["is", "not"])
      "n't" => words.push("not")
      else => words.push(word)
    }
  }

  words
}

// Accents are joined to their letters last, since one may follow a ligature.
pub fn as_if_typed(pasted: Str) -> Text {
  var text = ""
  for char in pasted.chars {
    if keys_for(char) is some(keys) { text.add(keys) } else { text.push_char(char) }
  }

  unicode.nfc(text)
}

// The no-break spaces, hyphens and ligatures that come with text from a document.
table keys_for(char: Char) -> Str? {
  '\u{a0}' or '\u{2007}' or '\u{202f}' => " "
  '\u{2010}' or '\u{2011}'             => "-"
  '\u{fb00}'                           => "ff"
  '\u{fb01}'                           => "fi"
  '\u{fb02}'                           => "fl"
  '\u{fb03}'                           => "ffi"
  '\u{fb04}'                           => "ffl"
  '\u{fb05}' or '\u{fb06}'             => "st"
  else                                 => none
}

// The text as it's compared: folded, and without its commas.
pub fn bare(text: Str) -> Text { names.folded(text).replace(",", "") }

pub fn opens_with(words: [Text], choices: [Str]) -> Bool {
  words.first() is some(word) and choices.has(bare(word))
}

// Drops the first word if it's one of `choices`.
pub fn without_leading(words: [Text], choices: [Str]) -> [Text] {
  if opens_with(words, choices) { words[1..] } else { words }
}
