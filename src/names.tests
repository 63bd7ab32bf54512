test "a name has letters, digits, spaces, hyphens and apostrophes" {
  text = each("A", "Café owners", "18-year-olds", "O’Neill's crew", "φιλόσοφοι", "हिंदी", "哲学者")
  expect Name(text).text == text
}

test "any other character is refused, even one that can't be seen" {
  char =
    each(',', '.', ';', '?', '“', '&', '_', '░', '😀', '\u{1b}', '\u{200b}', '\u{3164}', '\u{fe0f}')
  expect Name("cats{char}dogs") fails NameError.bad_character(char)
}

test "a name has up to 40 characters, however many bytes they take" {
  letter = each("x", "é", "哲")
  expect Name(letter.repeat(40)) succeeds
  expect Name(letter.repeat(41)) fails :too_long
}

test "the words that statements are made of are refused, but only as whole words" {
  word = each("all", "every", "some", "no", "none", "not", "is", "are")
  for text in [word, "{word} cats", "cats {word.upper_ascii()} dogs", "cats {word}"] {
    expect Name(text) fails NameError.reserved_word(word)
  }

  expect Name("{word}x x{word} {word}-rounders") succeeds
}

test "a name can't open with an article" {
  expect Name(each("A team", "the", "An", "the cats")) fails :opens_with_article
}

test "capitals, spacing, the kind of apostrophe and a closing people don't tell groups apart" {
  expect key_of(
    each("TALL  Ann’s", "tall annʼs people", "tall ann‘s Person", "tall ann's people people")
  ) == key_of("tall ann's")
}

test "any other difference does" {
  texts = [
    "mammal", "mammals", "people", "person", "people mammal", "mammal persons", "salespeople",
    "sales", "élan", "Élan", "elan", "black birds", "blackbirds", "black-birds", "smokers",
    "non-smokers",
  ]
  expect Set.of(texts.map(text => key_of(text))).size == texts.size
}
