// Splits a pasted line into a table's cells. Word and Excel put tabs between them, Markdown has
// bars, and plain text lines them up with spaces.
import unicode

// A part of the draft, and where it starts.
pub data Stretch { at: Int, text: Str }

pub fn Stretch.trimmed(self) -> Stretch {
  text = unicode.trim(@text)
  Stretch { at: @at + (@text.find_bytes(text) else 0), text }
}

pub fn Stretch.split(self, separator: Str) -> List<Stretch> {
  var parts = List<Stretch>(), at = @at
  for text in @text.split_text(separator) {
    parts.push(Stretch { at, text })
    at += text.size + separator.size
  }

  parts
}

pub const max_label_indent = 8

pub fn is_delimited(line: Str) -> Bool { line.has('\t') or line.has('|') }

// Returns none for a line that doesn't look like a row.
pub fn cells_of(line: Stretch) -> List<Stretch>? {
  if line.text.has('\t') { return line.split("\t").map(cell => cell.trimmed()) }
  if line.text.has('|') { return between_bars(line.trimmed()) }
  between_spaces(line)
}

fn between_bars(line: Stretch) -> List<Stretch> {
  var cells = line.split("|").map(cell => cell.trimmed())
  if line.text.ends_with("|") { _ = cells.pop() }
  if line.text.starts_with("|") { _ = cells.remove(0) }
  cells
}

fn between_spaces(line: Stretch) -> List<Stretch>? {
  var cells = line.split("  ").map(cell => cell.trimmed()).filter(cell => not cell.text.is_empty())

  // Some people type two spaces after a sentence.
  if cells.size < 2 or cells[0].text.ends_with(".") { return none }

  // Column headings start far to the right, over an empty corner.
  if cells[0].at - line.at > max_label_indent { cells.insert(0, Stretch { at: line.at, text: "" }) }
  cells
}

// Whether a row is blank, or is just a line such as Markdown's "| --- | ---: |".
pub fn is_filler(cells: [Stretch]) -> Bool {
  cells.all(cell => cell.text.bytes.all(c => c is '-' | ':' | '=' | '_'))
}
