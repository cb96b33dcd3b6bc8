// Takes the marks off a table's cell, to tell what's under them.
import ./marks { Mark, gap_at_end, gap_at_start, letters, suffix_size }

// A gap has the usual ones. A comma comes between two, as in "50¹,²".
const rare_marks: List<Mark> = ["§", "¶", "#", "⁽", "⁾", "ᵃ", "ᵇ", "ᶜ", ","]

// Leaves out Markdown's backslashes, and footnote marks such as "*", "¹", "(a)" and "[^1]".
pub fn without_marks(cell: Str) -> Text {
  var text = cell.replace("\\", "")
  while mark_at_end(text) > 0 { text.truncate(text.size - mark_at_end(text)) }

  start = if text.bytes is ['(', c, ')', ..] and letters.has(c) { 3 } else { 0 }
  text[start + gap_at_start(text[start..])..]
}

fn mark_at_end(text: Str) -> Int {
  size = max(gap_at_end(text), suffix_size(text, rare_marks))
  if size > 0 { return size }

  // The "(5)" of "€(5)" is the figure itself.
  start = text.bytes.find_last_where(c => c is '(' | '[' | '^') else return 0
  opening = if text[..start].ends_with("[") { start - 1 } else { start }
  is_mark = text.bytes[opening..] is ['(', _, ')'] | ['[', .., ']'] | ['^', _]
  if is_mark and text[..opening].bytes.any(c => c.is_digit()) { text.size - opening } else { 0 }
}
