// Measures the signs, words and spaces that a number may grow over.

// Something that's written in or beside a number, and has no digit or parenthesis of its own.
pub type Mark = Text where it.bytes.all(c => is_neutral(c))

pub fn is_neutral(c: u8) -> Bool { c is not '0'..='9' | '(' | ')' }

pub const digits = ascii_set("0123456789")
pub const letters = ascii_set_where(c => c is 'a'..='z' | 'A'..='Z')

// Spaces can come between the parts of a number, and so can Markdown's marks or a footnote's.
const gaps: List<Mark> = [
  " ",
  "\u{a0}",
  "\u{202f}",
  "\u{2002}",
  "\u{2003}",
  "\u{2007}",
  "\u{2009}",
  "\u{200a}",
  "*",
  "_",
  "\\",
  "†",
  "‡",
  "⁰",
  "¹",
  "²",
  "³",
  "⁴",
  "⁵",
  "⁶",
  "⁷",
  "⁸",
  "⁹",
]

pub fn gap_at_start(text: Str) -> Int {
  claim 0 <= result <= text.size and every i in 0..result { is_neutral(text[i]) }
  claim if text.size > 0 and letters.has(text[0]) { result == 0 }
  claim if text.size > 1 and text[0] == ' ' and letters.has(text[1]) { result == 1 }

  var size = 0
  while prefix_size(text[size..], gaps) > 0 { size += prefix_size(text[size..], gaps) }

  size
}

pub fn gap_at_end(text: Str) -> Int {
  claim 0 <= result <= text.size
    and every i in text.size - result..text.size { is_neutral(text[i]) }

  var end = text.size
  while suffix_size(text[..end], gaps) > 0 { end -= suffix_size(text[..end], gaps) }

  text.size - end
}

pub fn prefix_size(text: Str, choices: [Mark]) -> Int {
  claim 0 <= result <= text.size and every i in 0..result { is_neutral(text[i]) }
  claim result == 0 or any it in choices { it.size == result and text.starts_with(it) }

  choices.first_where(it => text.starts_with(it))?.size else 0
}

pub fn suffix_size(text: Str, choices: [Mark]) -> Int {
  claim 0 <= result <= text.size
    and every i in text.size - result..text.size { is_neutral(text[i]) }
  claim result == 0 or any it in choices { it.size == result and text.ends_with(it) }

  choices.first_where(it => text.ends_with(it))?.size else 0
}

// What follows the last space, of whatever width.
pub fn last_word(text: Str) -> Str {
  var start = 0, end = 0
  for c in text.chars {
    end += c.utf8_size()
    if c.is_space() { start = end }
  }

  text[start..]
}
