// Mends what copying does to a filing, where it would part a number from its sign or its scale.
// Some tables give ")", "%" and "$" cells of their own, and a PDF breaks its sentences into lines.
// Markdown's bold marks can come between them too, as can a soft hyphen or a space with no width.
import ./cells
import ./hints { sign_in }
import ./labels { words_in, year_named }
import ./lines { carries_on_with_scale, ends_in_number, is_delimited }
import ./marks { last_word, letters }
import ./numbers { find_numbers }
import ./rows { Line, lines_of }
import ./units { currency_signs, exponent_in_money, scale_named }

// No figure's parts are looked for further than this many bytes from a line break.
const reach = 80

// Filings that were set in Chinese or Japanese type have these.
const wide_marks: List<(Text, Text)> = [
  ("（", "("), ("）", ")"), ("－", "-"), ("％", "%"), ("￥", "¥"),
]

pub fn tidy(pasted: Str) -> Text {
  var text = pasted.replace("\r\n", "\n").replace("\r", "\n")
  for mark in ["\u{ad}", "\u{200b}", "**"] { text = text.replace(mark, "") }
  for (wide, plain) in wide_marks { text = text.replace(wide, plain) }

  var lines = List<Line>()
  for line in take lines_of(text) {
    if lines.last() is some(last) and run_on(last, line) is some(joined) {
      lines[lines.size - 1].text = joined
    } else {
      lines.push(line)
    }
  }

  lines.map(line => with_whole_cells(line)).join("\n")
}

// Returns the two lines as one, if the second goes on with the first's sentence.
fn run_on(line: Line, next: Line) -> Text? {
  (left, right) = (line.text.trim(), next.text.trim())
  if left.is_empty() or right.is_empty() or left.starts_with("#") { return none }
  if not is_delimited(next.text) and carries_on_with_scale(left, right) { return "{left} {right}" }
  if next.is_row_of_numbers() or line.is_row_of_numbers() or starts_afresh(left, right) {
    return none
  }

  if hyphenates_scale(left, right) {
    return if scale_named(words_in(right)[0]) is none {
      "{left[..left.size - 1]}{right}"
    } else {
      "{left}{right}"
    }
  }

  is_mid_sentence =
    next.text.bytes.first() is some('a'..='z') and line.cells() is none and next.cells() is none
  if is_mid_sentence or breaks_figure(left, right) { "{left} {right}" } else { none }
}

// Whether a line that ends in a number is followed by one that only seems to go on with it.
fn starts_afresh(left: Str, right: Str) -> Bool {
  if not ends_in_number(left) { return false }

  // It may be an item such as "B. Liabilities", a heading such as "€ million", or a row.
  word = right[..right.bytes.skip(0, letters)]
  if word.size == 1 and word != "m" and exponent_in_money(word.lower_ascii(), false) is some(1..) {
    return true
  }

  if currency_signs.any(
    sign => right.strip_prefix(sign.text) is some(rest) and starts_with_scale(rest.trim())
  ) {
    return true
  }

  if right[0].is_digit() and ends_in_titled_number(left) { return true }
  if right.starts_with("%") and sign_in(left.cut_last(' ').1 else left) is not none { return true }
  ends_in_number(right) and right[0] is not ')' | 'a'..='z' and not starts_with_scale(right)
}

// "Region 1" doesn't go on with "250 million", though "Loans were 1" and "EUR 1" do.
fn ends_in_titled_number(line: Str) -> Bool {
  end = 1 + (line.bytes.find_last_where(c => c is not '0'..='9' | ' ') else return true)
  word = last_word(line[..end])
  word.bytes.first() is some('A'..='Z') and sign_in(word) is none
}

fn starts_with_scale(text: Str) -> Bool {
  scale_named(text[..text.bytes.skip(0, letters)].lower_ascii()) is not none
}

// The break may come in "mil-lion", or in "€5-million".
fn hyphenates_scale(left: Str, right: Str) -> Bool {
  stem = left.strip_suffix("-") else return false
  if right.bytes.first() is not some('a'..='z') or stem.ends_with(" ") { return false }

  start = 1 + (stem.bytes.find_last_where(c => c is not 'a'..='z') else -1)
  scale_named("{stem[start..]}{words_in(right)[0]}") is not none
}

// Whether a figure would run across the join. A year beside the break isn't part of one.
fn breaks_figure(left: Str, right: Str) -> Bool {
  (tail, head) =
    (left[left.first_bytes(max(0, left.size - reach)).size..], right.first_bytes(reach))
  if find_numbers(tail).last() is some(:number(last)) and last.is_label { return false }
  if find_numbers(head).first() is some(:number(first)) and first.is_label { return false }

  find_numbers("{tail} {head}")
    .any(piece => piece is :number(it) and it.at < tail.size < it.at + it.text.size)
}

// Moves each stray part into its figure's cell, and leaves the columns where they were.
fn with_whole_cells(line: Line) -> Text {
  cells = line.cells() else return line.text
  var texts: List<Text> = cells.map(cell => "{cell.text}")
  for i in 1..texts.size {
    if is_amount(texts[i]) or (texts[i - 1] == "(" and year_named(texts[i]) is not none) {
      gather(edit texts, i)
    }
  }

  var mended = "", done = 0
  for i, cell in cells {
    start = cell.at - line.at
    mended.add("{line.text[done..start]}{texts[i]}")
    done = start + cell.text.size
  }

  "{mended}{line.text[done..]}"
}

// The first cell is the row's label, and is never a part of a figure.
fn gather(edit cells: [Text], figure: Int) {
  for i in reverse 1..figure {
    if not opens_figure(cells[i]) { break }
    cells[figure] = "{replace(edit cells[i], "")}{cells[figure]}"
  }

  for i in figure + 1..cells.size {
    if not closes_figure(cells[i]) { break }
    part = replace(edit cells[i], "")
    cells[figure].add(if part.starts_with(")") or part.starts_with("%") { part } else { " {part}" })
  }
}

// A heading such as "2026" isn't an amount, but "(2026" is.
fn is_amount(cell: Str) -> Bool {
  cell is "-" | "–" | "—"
    or find_numbers(cell).any(piece => piece is :number(it) and it.is_figure())
    or (cell.starts_with("(") and not cell.has(')'))
}

// A code that's alone in its cell may be a column of currencies, for the figure on either side.
fn opens_figure(cell: Str) -> Bool {
  sign = cell.replace("(", "").replace("-", "").replace("−", "").trim()
  cell == "(" or currency_signs.any(it => it.text == sign and cell != (it.currency else ""))
}

fn closes_figure(cell: Str) -> Bool {
  unit = cell.replace(")", "").trim()
  cell == ")" or unit == "%" or (unit.size > 1 and scale_named(unit.lower_ascii()) is not none)
}
