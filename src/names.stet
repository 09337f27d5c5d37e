// The names of lots, places and products. If two printed alike, a row could move the wrong box, or
// the report could seem to offer the lot that it holds.
import unicode
import ./sheets { Sheet }

// It prints as a space, though Unicode doesn't count it as one.
const blank_braille: Char = '\u{2800}'
const minus_sign: Char = '\u{2212}'

pub type Name = Text
  where it.chars.any(char => is_visible(char))
      and not it.chars.any(char => char.is_unsafe_to_print()), "must be a name on one line"

fn is_visible(char: Char) -> Bool { seen_as(char) is some(seen) and not seen.is_space() }

// What a reader takes a character for, or none if it doesn't show.
fn seen_as(char: Char) -> Char? {
  if unicode.is_default_ignorable(char) { return none }
  if char == blank_braille { return ' ' }
  if char == minus_sign or unicode.category(char) is :dash_punctuation { return '-' }
  char
}

// A name without what a reader can't see: invisible characters, kinds of spaces and dashes, and how
// accents were typed.
fn appearance(name: Str) -> Text {
  var visible = ""
  for char in name.chars {
    if seen_as(char) is some(seen) { visible.push_char(seen) }
  }

  unicode.nfc(unicode.words(visible).join(" "))
}

// Names that have to be told apart from each other.
pub type Spellings { by_appearance: Map<Text, Text> }

pub fn Spellings.new(taken: [Text] = []) -> Spellings {
  Spellings { by_appearance: Map.of(taken, name => (appearance(name), name)) }
}

// Refuses a name that looks like an earlier one, but is written differently.
pub fn Spellings.add(edit self, name: Str, sheet: Sheet, line: Int) {
  if @by_appearance.get_or_insert(appearance(name), name) != name {
    fail sheet.mistake(line, "{name} is written in two ways that look the same")
  }
}
