// A viewer that follows Unicode's rules for mixed directions takes the numbers after a right-to-left
// name to be part of it, and shows them in reverse order. A mark on each side of the name stops that.
import unicode

const left_to_right_mark: Char = '\u{200e}'

// A word that has nothing but marks is left as it is, since it isn't a marked name.
pub fn unmarked(word: Str) -> Str {
  name = unicode.trim_where(word, c => c == left_to_right_mark)
  if name.is_empty() { word } else { name }
}
