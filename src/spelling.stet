// Tidies names and headings, which decides the spellings that count as the same.
import unicode

// A difference that can't be seen mustn't split a coin in two, since each half would get an hour
// even if they point in opposite directions.
pub fn name_in(cell: Str) -> Text? {
  name = unicode.nfc(as_seen(cell))
  if name.is_empty() { none } else { name }
}

pub fn heading_in(cell: Str) -> Text {
  // The claims about a file call this, and assume that it returns.
  claim never panics
  claim terminates

  as_seen(cell).lower_ascii()
}

// As a name of its own, a ditto mark would take a reading away from the row that it points to.
pub fn is_ditto(name: Str) -> Bool {
  name.chars.all(char => char is ' ' | '"' | '\'' | '\u{201c}' | '\u{201d}' | '\u{3003}')
}

// Keeps the visible characters, with one plain space wherever there was whitespace between them.
fn as_seen(text: Str) -> Text {
  var visible = "", is_after_space = false
  for char in text.chars {
    if char.is_space() {
      is_after_space = true
    } else if not is_invisible(char) {
      if is_after_space and not visible.is_empty() { visible.push(' ') }
      visible.push_char(char)
      is_after_space = false
    }
  }

  visible
}

fn is_invisible(char: Char) -> Bool {
  unicode.is_default_ignorable(char) or unicode.category(char) is :control
}
