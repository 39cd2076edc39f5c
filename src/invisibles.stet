// The characters that can't be seen, such as a zero-width space. They're Unicode's default
// ignorable ones.
import unicode

// Returns the text without them, and trimmed, as they may have kept spaces from either end.
pub fn removed(text: Str) -> Text {
  var visible = ""
  for char in text.chars {
    if not unicode.is_default_ignorable(char) { visible.push_char(char) }
  }

  unicode.trim(visible)
}

// Returns the text with each one's code in its place, as in p1<U+200B>.
pub fn shown(text: Str) -> Text {
  text.chars
    .map(char => if unicode.is_default_ignorable(char) { code(char) } else { "{char}" })
    .join("")
}

fn code(char: Char) -> Text { "<U+{Int(char).hex(4).upper_ascii()}>" }
