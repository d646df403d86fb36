test "each chillu is one letter in both encodings, and isn't its bare consonant" {
  (chillu, consonant) = each(("ൺ", "ണ"), ("ൻ", "ന"), ("ർ", "ര"), ("ൽ", "ല"), ("ൾ", "ള"), ("ൿ", "ക"))
  expect key("അവ{consonant}\u{d4d}\u{200d}") == key("അവ{chillu}")
  expect key("അവ{consonant}\u{d4d}") != key("അവ{chillu}")
}

test "names that a reader can tell apart stay apart" {
  (one, other) = each(("GHS 1 2", "GHS 12"), ("St. Mary's", "St Marys"), ("കോട്ട", "കൊട്ട"))
  expect key(one) != key(other)
}

test "either curly mark matches a straight one, anywhere in a name" (before: Text, after: Text) {
  expect key("{before}{each("\u{2018}", "\u{2019}")}{after}") == key("{before}'{after}")
}

test "a plain name keeps its case" {
  expect plain(" Social\u{200b} \u{a0}SCIENCE\u{feff} ") == "Social SCIENCE"
}

test "an invisible mark at either end changes no name" (name: Text) {
  expect plain("\u{200b}{name}\u{2060}") == plain(name)
}

// The reader relies on this, since it takes the key of a wish that's already plain.
test "a plain name stays as it is" {
  pieces: List<Text> = ["", " ", "ന", "ൻ", "\u{d4d}", "റ", "\u{200c}", "\u{200d}"]
  var typed: List<Text> = [""]
  for _ in 0..5 {
    typed = typed.flat_map(start => pieces.map(piece => "{start}{piece}"))
  }

  for name in typed { expect plain(plain(name)) == plain(name) }
}
