// Names are compared exactly, so a character that can't be seen would make one server, strip or
// branch into two that look the same.
import unicode

pub type Name = Text where it.chars.all(is_visible)

fn is_visible(c: Char) -> Bool {
  c != ' ' and unicode.is_printable(c) and not unicode.is_default_ignorable(c)
}
