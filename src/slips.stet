// What counts as a slip of one letter.
import unicode
import ./names { is_accent }

// Whether one letter was added, dropped or changed, or two neighboring letters were swapped. Both
// texts have been folded.
pub fn is_one_slip(typed: Str, meant: Str) -> Bool {
  match differing_parts(symbols_of(typed), symbols_of(meant)) {
    ([added], []) => is_letter(added) and not has_extra_a(typed, meant)
    ([], [dropped]) => is_letter(dropped) and not has_extra_a(meant, typed)
    ([one], [other]) => is_letter(one) and is_letter(other)
    ([a, b], [c, d]) => a == d and b == c and is_letter(a) and is_letter(b)
    else => false
  }
}

// Whether the one extra letter is an "a" that starts a word. That's no slip, since it can reverse
// the meaning, as in "atheists".
fn has_extra_a(longer: Str, shorter: Str) -> Bool {
  words = shorter.split(' ').list()
  for at, word in longer.split(' ').list() {
    if word == "a{words[at]}" { return true }
  }

  false
}

// What's left of each, without the start and the end that they share.
fn differing_parts(one: [Text], other: [Text]) -> ([Text], [Text]) {
  shorter = min(one.size, other.size)
  var start = 0, end = 0
  while start < shorter and one[start] == other[start] { start += 1 }
  while start + end < shorter and one[one.size - 1 - end] == other[other.size - 1 - end] {
    end += 1
  }

  (one[start..one.size - end], other[start..other.size - end])
}

// Each character, with any accents after it. Not every accented letter has a character of its own.
fn symbols_of(text: Str) -> List<Text> {
  var symbols = List<Text>()
  for char in text.chars {
    if is_accent(char) and edit symbols.last() is some(last) {
      last.push_char(char)
    } else {
      symbols.push("{char}")
    }
  }

  symbols
}

fn is_letter(symbol: Str) -> Bool { unicode.is_letter(symbol.char_list()[0]) }
