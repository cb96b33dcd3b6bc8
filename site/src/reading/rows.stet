// Splits a pasted line into a table's cells. Word and Excel put tabs between them, Markdown has
// bars, and plain text lines them up with spaces.
import unicode
import ./marks { letters }

// A part of the draft, and where it starts.
pub data Stretch { at: Int, text: Str }

pub fn Stretch.trimmed(self) -> Stretch {
  text = unicode.trim(@text)
  Stretch { at: @at + (@text.find_bytes(text) else 0), text }
}

pub fn Stretch.split(self, separator: Str) -> List<Stretch> {
  var parts = List<Stretch>(), at = @at
  for text in @text.split_text(separator) {
    parts.push(Stretch { at, text })
    at += text.size + separator.size
  }

  parts
}

pub const max_label_indent = 8

pub fn is_delimited(line: Str) -> Bool { line.has('\t') or line.has('|') }

// Returns none for a line that doesn't look like a row.
pub fn cells_of(line: Stretch) -> List<Stretch>? {
  if line.text.has('\t') { return line.split("\t").map(cell => cell.trimmed()) }
  if line.text.has('|') { return between_bars(line.trimmed()) }
  between_spaces(line)
}

fn between_bars(line: Stretch) -> List<Stretch> {
  var cells = line.split("|").map(cell => cell.trimmed())
  if line.text.ends_with("|") { _ = cells.pop() }
  if line.text.starts_with("|") { _ = cells.remove(0) }
  cells
}

fn between_spaces(line: Stretch) -> List<Stretch>? {
  var cells = List<Stretch>()
  for part in line.split("  ").map(it => it.trimmed()).filter(it => not it.text.is_empty()) {
    // Justified text may have a wide space in "€1.2  billion".
    if cells.last() is some(last) and carries_on_with_scale(last.text, part.text) {
      text = line.text[last.at - line.at..part.at - line.at + part.text.size]
      cells[cells.size - 1] = Stretch { at: last.at, text }
    } else {
      cells.push(part)
    }
  }

  // Some people type two spaces after a sentence.
  if cells.size < 2 or cells[0].text.ends_with(".") { return none }

  // Column headings start far to the right, over an empty corner.
  if cells[0].at - line.at > max_label_indent { cells.insert(0, Stretch { at: line.at, text: "" }) }
  cells
}

pub fn ends_in_number(text: Str) -> Bool {
  text.bytes.last_where(c => c is not ')' | '%') is some('0'..='9')
}

// Whether the word "million", or one like it, follows a number. A "million-dollar loan" doesn't.
pub fn carries_on_with_scale(left: Str, right: Str) -> Bool {
  end = right.bytes.skip(0, letters)
  ends_in_number(left)
    and right[..end] is "thousand" | "million" | "billion" | "trillion"
    and not right[end..].starts_with("-")
}

// Whether a row is blank, or is just a line such as Markdown's "| --- | ---: |".
pub fn is_filler(cells: [Stretch]) -> Bool {
  cells.all(cell => cell.text.bytes.all(c => c is '-' | ':' | '=' | '_'))
}
