// Tells the numbers that name something, such as a year or a note, from those that measure it.
import ../rules/facts { month_names }

const naming_words: List<Text> = [
  "note", "notes", "page", "table", "section", "item", "tier", "stage", "level", "pillar", "ifrs",
  "ias",
]

// Returns 1 for "January" or "Jan", and so on.
pub fn month_named(word: Str) -> Int? {
  if word.size < 3 { return none }
  1 + try month_names.find_where(name => name.starts_with(word))
}

pub fn year_named(word: Str) -> Int? {
  year = try word.parse_digits(10)
  if word.size == 4 and 1990 <= year <= 2069 { year } else { none }
}

// Splits a text at everything but ASCII letters and digits. "FY2025" is two words.
pub fn words_in(text: Str) -> List<Text> {
  spaced = text.bytes.map(c => if is_word_byte(c) { c } else { u8(' ') })
  var words = List<Text>()
  for word in spaced.words() {
    if word is ['F' | 'f', 'Y' | 'y', '0'..='9', _, _, _] {
      words.append([word[..2].utf8_lossy(), word[2..].utf8_lossy()])
    } else {
      words.push(word.utf8_lossy())
    }
  }

  words
}

fn is_word_byte(c: u8) -> Bool { c is 'a'..='z' | 'A'..='Z' | '0'..='9' }

pub fn starts_with_metres(text: Str) -> Bool {
  text.bytes.first() is some('m' | 'M')
    and (text[1..].starts_with("²") or text[1..].starts_with("³"))
}

// This is only a guess, which decides whether a number is highlighted. A label can still be tagged.
pub fn is_label(before: Str, number: Str, after: Str) -> Bool {
  if not number.bytes.all(c => c.is_digit()) or starts_with_metres(after) { return false }

  previous = before.cut_last(' ').0.cut_last(' ')
  previous_word = previous.1 else previous.0
  next_word = words_in(after.first_bytes(12)).first() else ""

  year_named(number) is not none
    or (before.bytes.last() is some(c) and (is_word_byte(c) or c is '/' | '-'))
    or after.starts_with("/")
    or (before.is_empty() and after.starts_with(". "))
    or (number.size <= 2
      and (month_named(previous_word) is not none or month_named(next_word) is not none))
    or naming_words.has(previous_word.replace("(", "").lower_ascii())
}
