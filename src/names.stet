// When two names are the same. Sheets are typed on many keyboards and pasted together, so names
// that look alike often differ in their characters.
import unicode

// Each of Malayalam's chillus is one character, or its consonant, a virama and a zero-width joiner.
const chillus: List<(Text, Text)> = [
  ("\u{d23}\u{d4d}\u{200d}", "ൺ"),
  ("\u{d28}\u{d4d}\u{200d}", "ൻ"),
  ("\u{d30}\u{d4d}\u{200d}", "ർ"),
  ("\u{d32}\u{d4d}\u{200d}", "ൽ"),
  ("\u{d33}\u{d4d}\u{200d}", "ൾ"),
  ("\u{d15}\u{d4d}\u{200d}", "ൿ"),
]

const variants: List<(Text, Text)> = [
  // "nta", as in സെന്റ് (Saint), may begin with a chillu.
  ("\u{d7b}\u{d4d}\u{d31}", "ന്റ"),
  ("\u{d7b}\u{d31}", "ന്റ"),
  // A spreadsheet may curl an apostrophe either way.
  ("\u{2018}", "'"),
  ("\u{2019}", "'"),
]

// The name in its usual characters, with no invisible ones, and one space between its words.
pub fn plain(name: Str) -> Text {
  if name.is_ascii() { return unicode.words(name).join(" ") }  // the same, but quicker

  // A joiner is invisible too, so the chillus come first.
  joined = replace_each(name, chillus)
  visible = unicode.split_where(joined, c => unicode.is_default_ignorable(c)).join("")
  unicode.words(replace_each(visible, variants)).join(" ")
}

fn replace_each(name: Str, replacements: [(Text, Text)]) -> Text {
  var text = copy name
  for (typed, usual) in replacements { text = text.replace(typed, usual) }
  text
}

// Two ids, schools, subjects or column names are the same if they have the same key.
pub fn key(name: Str) -> Text { unicode.name_key(plain(name)) }
