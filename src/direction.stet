// A viewer that follows Unicode's rules for mixed directions takes the numbers after a
// right-to-left name to be part of it, and shows them in reverse order. A mark on each side of the
// name stops that.
import unicode

const left_to_right_mark: Char = '\u{200e}'

pub fn marked(name: Str) -> Text {
  if name.chars.any(is_right_to_left) {
    "{left_to_right_mark}{name}{left_to_right_mark}"
  } else {
    name
  }
}

// A word that has nothing but marks is left as it is, since it isn't a marked name.
pub fn unmarked(word: Str) -> Str {
  name = unicode.trim_where(word, c => c == left_to_right_mark)
  if name.is_empty() { word } else { name }
}

// Whether a name's character has the bidirectional class R or AL in Unicode 17. The `unicode`
// package doesn't have the classes. This can be wrong for a format character, which no name has.
//
// Whenever Stet's `unicode.version` changes, check these ranges against that version's
// DerivedBidiClass.txt. report.tests has its own list, which needs checking too.
fn is_right_to_left(c: Char) -> Bool {
  match Int(c) {
    // These digits, punctuation marks and symbols are exceptions to the blocks below.
    0x606..=0x607 | 0x609..=0x60a | 0x60c | 0x60e..=0x60f | 0x660..=0x66c | 0x6de | 0x6e9 => false
    0x6f0..=0x6f9 | 0x7f6..=0x7f9 | 0xfb29 | 0xfbc3..=0xfbd2 | 0xfd3e..=0xfd4f => false
    0xfd90..=0xfd91 | 0xfdc8..=0xfdef | 0xfdfd..=0xfdff | 0x1091f | 0x10b39..=0x10b3f => false
    0x10d30..=0x10d39 | 0x10d40..=0x10d49 | 0x10d6e | 0x10e60..=0x10e7e => false
    0x10ed0..=0x10ed8 | 0x1eef0..=0x1eef1 => false

    // In these blocks, even a code point that has yet to be assigned is right-to-left.
    0x590..=0x8ff | 0xfb1d..=0xfdff | 0xfe70..=0xfeff | 0x10800..=0x10fff | 0x1e800..=0x1efff =>
      unicode.category(c) != :nonspacing_mark
    else => false
  }
}
