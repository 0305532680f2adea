// Names are compared exactly, so a character that can't be seen would make one server, strip or
// branch into two that look the same.
import unicode

pub type Name = Text where it.chars.all(is_visible)

// Unicode counts these as printable, but they're drawn blank: a space, the empty Braille pattern,
// the object replacement character, the Khitan filler and the null notehead.
const blanks: [Char; 5] = [' ', '\u{2800}', '\u{fffc}', '\u{16fe4}', '\u{1d159}']

fn is_visible(c: Char) -> Bool {
  not blanks.has(c) and unicode.is_printable(c) and not unicode.is_default_ignorable(c)
}
