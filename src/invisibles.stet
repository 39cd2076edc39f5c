// The characters that can't be seen, such as a zero-width space. They're Unicode's default
// ignorable ones.
import unicode

// Returns the text without them, and trimmed, as they may have kept spaces from either end.
pub fn removed(text: Str) -> Text {
  var visible = ""
  for char in text.chars {
    if not unicode.is_default_ignorable(char) { visible.push_char(char) }
  }

  unicode.trim(visible)
}

// Says that the text has some, and nothing else but spaces.
pub fn is_disguised_blank(text: Str) -> Bool {
  text.chars.all(char => char.is_space() or unicode.is_default_ignorable(char))
    and not unicode.trim(text).is_empty()
}

// Returns the text with each one's code in its place, as in p1<U+200B>.
pub fn shown(text: Str) -> Text {
  text.chars
    .map(char => if unicode.is_default_ignorable(char) { code(char) } else { "{char}" })
    .join("")
}

fn code(char: Char) -> Text { "<U+{Int(char).hex(4).upper_ascii()}>" }
