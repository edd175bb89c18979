// Cleans one line of a script, and splits it into words.
import unicode
import ./direction { unmarked }

pub data BadLine { reason: Text }

pub fn words_of(line: [u8]) -> List<Text> {
  // What an editor shows as the next line would be taken for more names, or more of a comment. So
  // this comes before the comment is dropped.
  if line.trim().utf8_lossy().chars.any(is_line_break) {
    fail BadLine { reason: "it has a line break that isn't LF or CR LF" }
  }

  // The comment goes next, so that it can be in any encoding and hold any other character.
  text = line.cut('#').0.utf8() else fail BadLine { reason: "it isn't UTF-8" }
  text.words().map(word => cleaned(word))
}

fn cleaned(word: Str) -> Text {
  // A name that's copied from a table may have marks, which the next step would refuse.
  typed = unmarked(word)
  check_visible(typed)

  // Keyboards differ in how they encode an accent, and that mustn't make two scans of one. This
  // comes last, so that a refusal names the character that was typed.
  unicode.nfc(typed)
}

fn is_line_break(c: Char) -> Bool { c is '\n'..='\r' | '\u{85}' | '\u{2028}' | '\u{2029}' }

// A character that can't be seen would make a second scan that prints just like the first.
fn check_visible(word: Str) {
  for c in word.chars {
    if c.is_unsafe_to_print() { fail BadLine { reason: "it has a control character" } }
    if is_invisible(c) {
      fail BadLine { reason: "it has an invisible character, U+{Int(c).hex(4).upper_ascii()}" }
    }
  }
}

// U+2800 is the blank braille cell, which Unicode counts as a symbol.
fn is_invisible(c: Char) -> Bool {
  c.is_space()
    or unicode.is_default_ignorable(c)
    or unicode.category(c) == :format
    or c == '\u{2800}'
}
