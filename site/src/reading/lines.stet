// Splits a pasted line into a table's cells. Word and Excel put tabs between them, Markdown has
// bars, and plain text lines them up with spaces.
import unicode
import ./marks { Mark, letters, prefix_size, suffix_size }

// A part of the draft, and where it starts.
pub data Stretch { at: Int, text: Str }

pub fn Stretch.trimmed(self) -> Stretch {
  text = unicode.trim(@text)
  Stretch { at: @at + (@text.find_bytes(text) else 0), text }
}

pub fn Stretch.split(self, separator: Str) -> List<Stretch> {
  var parts = List<Stretch>(), at = @at
  for text in @text.split_text(separator) {
    parts.push(Stretch { at, text })
    at += text.size + separator.size
  }

  parts
}

pub const max_label_indent = 8

pub fn is_delimited(line: Str) -> Bool { line.has('\t') or line.has('|') }

// The cells that a line would have as a row. rows.stet decides whether it is one.
pub fn cells_if_row(line: Stretch) -> List<Stretch>? {
  if line.text.has('\t') { return line.split("\t").map(cell => cell.trimmed()) }
  if line.text.has('|') { return between_bars(line.trimmed()) }
  between_spaces(line)
}

fn between_bars(line: Stretch) -> List<Stretch> {
  var cells = line.split("|").map(cell => cell.trimmed())
  if line.text.ends_with("|") { _ = cells.pop() }
  if line.text.starts_with("|") { _ = cells.remove(0) }
  cells
}

fn between_spaces(line: Stretch) -> List<Stretch>? {
  end = end_of_leader(line.text) else 0
  parts = [Stretch { at: line.at, text: line.text[..end] }]
    + Stretch { at: line.at + end, text: line.text[end..] }.split("  ")

  var cells = List<Stretch>()
  for part in parts.map(it => it.trimmed()).filter(it => not it.text.is_empty()) {
    // Justified text may have a wide space in "€1.2  billion".
    if cells.last() is some(last) and carries_on_with_scale(last.text, part.text) {
      text = line.text[last.at - line.at..part.at - line.at + part.text.size]
      cells[cells.size - 1] = Stretch { at: last.at, text }
    } else {
      cells.push(part)
    }
  }

  if cells.size < 2 { return none }

  // Column headings start far to the right, over an empty corner.
  if cells[0].at - line.at > max_label_indent { cells.insert(0, Stretch { at: line.at, text: "" }) }
  cells
}

// A leader is the dots that run from a label toward its figures, and it may reach the first.
fn end_of_leader(line: Str) -> Int? {
  start = try ["..", ". .", "…"].filter_map(dots => line.find_bytes(dots)).min()
  if line[..start].trim().contains("  ") { return none }

  var end = start
  while prefix_size(line[end..], leader_marks) > 0 { end += prefix_size(line[end..], leader_marks) }

  // The last dot in "Fees.... .45" is the figure's own.
  (leader, next) = (line[..end], line[end..].cut(' ').0)
  if leader.ends_with(" .") and next.bytes.first() is some('0'..='9') { return end - 1 }

  is_word = next.bytes.skip(0, letters) > 0 and not next.bytes.any(c => c.is_digit())
  if is_word and not leader.ends_with("  ") { none } else { end }
}

const leader_marks: List<Mark> = [".", "…", " "]

// "U.S......" and "Acme Inc. ....." keep their own full stops.
pub fn without_leader(label: Str) -> Str {
  var end = label.size
  while suffix_size(label[..end], leader_marks) > 0 {
    end -= suffix_size(label[..end], leader_marks)
  }

  (name, leader) = (label[..end], label[end..])
  is_initials = name.bytes is [.., '.', last] and letters.has(last)
  has_stop =
    leader == "." or leader.starts_with(". ..") or (is_initials and leader.starts_with("."))
  label[..if has_stop { end + 1 } else { end }]
}

pub fn ends_in_number(text: Str) -> Bool {
  text.bytes.last_where(c => c is not ')' | '%') is some('0'..='9')
}

// Whether the word "million", or one like it, follows a number. A "million-dollar loan" doesn't.
pub fn carries_on_with_scale(left: Str, right: Str) -> Bool {
  end = right.bytes.skip(0, letters)
  ends_in_number(left)
    and right[..end] is "thousand" | "million" | "billion" | "trillion"
    and not right[end..].starts_with("-")
}

// Whether a row is blank, or is just a line such as Markdown's "| --- | ---: |".
pub fn is_filler(cells: [Stretch]) -> Bool {
  cells.all(cell => cell.text.bytes.all(c => c is '-' | ':' | '=' | '_'))
}
