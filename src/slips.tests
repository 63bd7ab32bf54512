import ./english { misspellings }

test "a slip is one letter added, dropped or changed, or two neighbors swapped" {
  expect is_one_slip(
    each("pirats", "irates", "pirate", "pirattes", "pyrates", "priates"),
    "pirates",
  )
  expect not is_one_slip(each("pirates", "prats", "pitares", "priatse", "piratesss", ""), "pirates")
}

test "an accented letter is one letter, however it's stored" {
  letter = each("á", "q\u{301}", "ẹ\u{300}", "हिं", "哲")
  for typed in ["br{letter}ve", "bra{letter}ve"] {
    expect is_one_slip(typed, "brave") and is_one_slip("brave", typed)
  }

  expect is_one_slip("b{letter}rve", "br{letter}ve")
  expect not is_one_slip("br{letter}v", "brave")
}

test "digits, spaces, hyphens and apostrophes aren't letters" {
  other = each("7", "٧", " ", "-", "'", "?", "7\u{301}")
  for text in ["abcd", "abxcd", "ab8cd", "a{other}bcd", "abc{other}d"] {
    expect not is_one_slip(text, "ab{other}cd") and not is_one_slip("ab{other}cd", text)
  }

  expect is_one_slip("ba{other}cd", "ab{other}cd")
}

test "among all short texts, the slips are just those that a writer could make" {
  set_time_limit(120s)
  var texts: List<Text> = [""]
  for _ in 0..4 {
    texts = [""] + texts.flat_map(text => "abé1 ".char_list().map(char => "{text}{char}"))
  }

  for meant in texts {
    possible = misspellings(meant, "abé")
    expect Set.of((texts + possible.keys()).filter(typed => is_one_slip(typed, meant))) == possible
  }
}
