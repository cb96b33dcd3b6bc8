// Finds the numbers in a line of prose or a table's cell, each with its sign, currency and scale.
import ../rules/amounts { Scale }
import ../rules/facts { Currency }
import ../rules/figures { Numeral }
import ./labels
import ./numerals { group_marks, read_numeral }
import ./units { Sign, currency_signs, exponent_named, sign_at_end }

// `scale` and `currency` are none unless they're written as part of the number. A label is a number
// that doesn't seem to be an amount, such as a year.
pub data Number {
  at: Int,
  text: Text,
  numeral: Numeral,
  is_label: Bool = false,
  scale: Scale? = none,
  currency: Currency? = none,
}

// "€000" is a heading that gives the scale.
pub fn Number.is_figure(self) -> Bool {
  not @is_label and not (@text.ends_with("000") and @numeral.digits.is_zero())
}

pub type Piece = words(Text) | number(Number) | unreadable(Text)

const digits = ascii_set("0123456789")
const letters = ascii_set_where(c => c is 'a'..='z' | 'A'..='Z')
const minus_signs: List<Text> = ["-", "−", "–", "\u{2010}", "\u{2011}", "\u{2012}"]

// Spaces can come between the parts of a number, and so can Markdown's marks or a footnote's.
const gaps: List<Text> = [
  " ",
  "\u{a0}",
  "\u{202f}",
  "\u{2002}",
  "\u{2003}",
  "\u{2007}",
  "\u{2009}",
  "\u{200a}",
  "*",
  "_",
  "\\",
  "†",
]

// These say nothing that a tag keeps, but parentheses around "25bps" still hold just a figure.
const other_units: List<Text> = [
  "bps", "bp", "ppts", "ppt", "pp", "pts", "x", "euros", "euro", "dollars", "pounds", "yen",
]

// `offset` is where the text starts in the draft.
pub fn find_numbers(text: Str, offset: Int = 0, is_cell: Bool = false) -> List<Piece> {
  var pieces = List<Piece>(), done = 0
  while text.bytes[done..].find_in(digits) is some(distance) {
    var extent = Extent { text, floor: done, start: done + distance, end: done + distance }
    extent.grow(is_cell)
    if extent.start > done { pieces.push(:words(text[done..extent.start])) }
    pieces.push(extent.piece(offset))
    done = extent.end
  }

  if done < text.size { pieces.push(:words(text[done..])) }
  pieces
}

// The part of a text that a number takes up. It grows outward from the first digit, but never back
// past `floor`, where the number before it ended.
type Extent {
  text: Str,
  floor: Int,
  start: Int,
  end: Int,
  numeral: Text = "",
  is_negative: Bool = false,
  exponent: Int? = none,
  currency: Currency? = none,
}

fn Extent.grow(edit self, is_cell: Bool) {
  @take_digits(is_cell)

  // Units may be inside the parentheses, as in "(€1.2m)", or outside, as in "€(1.2)m".
  @take_units()
  if @take_parentheses() { @take_units() }
  if is_cell { @take_loose_minus() }
}

fn Extent.piece(self, offset: Int) -> Piece {
  text = @text[@start..@end]
  numeral = read_numeral(@numeral, @is_negative) else return :unreadable(text)
  scale = Scale.all.first_where(it => it.exponent == @exponent)
  if scale is none and @exponent is not none { return :unreadable(text) }

  is_label = labels.is_label(@text[..@start], text, @after())
  :number(Number { at: offset + @start, text, numeral, is_label, scale, currency: @currency })
}

fn Extent.before(self) -> Str { @text[@floor..@start] }
fn Extent.after(self) -> Str { @text[@end..] }

fn Extent.take_digits(edit self, is_cell: Bool) {
  if @before().ends_with(".") and can_start_after(@text[..@start - 1]) { @start -= 1 }

  // "1 250" is one number in a cell or after a currency. Elsewhere it's likelier to be two.
  @end = @text.bytes.skip(@end, digits)
  if @end - @start <= 3 and (is_cell or @sign_before() is not none) {
    while @after().starts_with(" ") and @text.bytes.skip(@end + 1, digits) == @end + 4 { @end += 4 }
  }

  loop {
    @end = @text.bytes.skip(@end, digits)
    mark = if @after().starts_with(".") { 1 } else { prefix_size(@after(), group_marks) }
    if mark == 0 or not starts_with_digit(@text[@end + mark..]) { break }
    @end += mark
  }

  // A spreadsheet's "1.23457E+11" is taken whole, so that it's refused whole.
  power = prefix_size(@after(), ["E+", "E-", "e+", "e-"])
  if power > 0 and starts_with_digit(@text[@end + power..]) {
    @end = @text.bytes.skip(@end + power, digits)
  }

  @numeral = @text[@start..@end]
}

fn Extent.take_units(edit self) {
  @take_minus()
  has_sign = @take_currency_before()
  if has_sign { @take_minus() }

  while @take_scale_word(has_sign) {}

  // A code may say which dollar it is, as in "$5m CAD".
  if (has_sign or not @take_percent()) and @currency is none { @take_currency_after() }
}

// The dash in "10-12" or "COVID-19" isn't a minus sign, and nor is one with a space after it.
fn Extent.take_minus(edit self) {
  size = if @before().ends_with("− ") { "− ".size } else { suffix_size(@before(), minus_signs) }
  earlier = @text[..@start - size]
  if size == 0 { return }

  if can_start_after(earlier) or currency_signs.any(sign => earlier.ends_with(sign.text)) {
    @start -= size
    @is_negative = true
  }
}

// A cell has no ranges or bullets to confuse it with, so "- 56" and "56-" are negative there.
fn Extent.take_loose_minus(edit self) {
  if @floor > 0 { return }

  if @after().is_empty() {
    start = @start - gap_at_end(@before())
    size = suffix_size(@text[..start], minus_signs)
    if size == 0 { return }

    earlier = @text[..start - size - gap_at_end(@text[..start - size])]
    if earlier.size != (sign_at_end(earlier)?.text.size else 0) { return }
    (@start, @is_negative) = (start - size, true)
    _ = @take_currency_before()
  } else if @start == 0 {
    end = @end + gap_at_start(@after())
    size = prefix_size(@text[end..], minus_signs)
    if size > 0 and end + size == @text.size { (@end, @is_negative) = (end + size, true) }
  }
}

fn Extent.take_parentheses(edit self) -> Bool {
  start = @start - gap_at_end(@before())
  if not @text[@floor..start].ends_with("(") { return false }

  var end = @end + gap_at_start(@after())
  end += prefix_size(@text[end..], other_units)
  end += gap_at_start(@text[end..])
  if not @text[end..].starts_with(")") { return false }

  (@start, @end, @is_negative) = (start - 1, end + 1, true)
  true
}

fn Extent.take_currency_before(edit self) -> Bool {
  sign = @sign_before() else return false
  (@start, @currency) = (@start - gap_at_end(@before()) - sign.text.size, sign.currency)
  true
}

fn Extent.sign_before(self) -> Sign? { sign_at_end(@text[@floor..@start - gap_at_end(@before())]) }

fn Extent.take_currency_after(edit self) {
  start = @end + gap_at_start(@after())
  sign = currency_signs.first_where(it => @text[start..].starts_with(it.text)) else return
  if not units.could_be_in(@text[@start..@end], sign.currency else "") { return }

  // In "2026 €m" and "in 2025 EUR 5 million", the sign belongs to what follows it.
  end = start + sign.text.size
  if @text.bytes.skip(end, letters) > end { return }
  if starts_with_amount(@text[end..]) { return }

  (@end, @currency) = (end, sign.currency)
}

fn Extent.take_percent(edit self) -> Bool {
  start = @end + gap_at_start(@after())
  size = prefix_size(@text[start..], ["%", "per cent", "percent"])
  if size == 0 or @text.bytes.skip(start + size, letters) > start + size { return false }

  (@end, @currency) = (start + size, "%")
  true
}

// Scale words multiply, as in "3 thousand million" and "2 lakh crore".
fn Extent.take_scale_word(edit self, has_sign: Bool) -> Bool {
  hyphen = prefix_size(@after(), minus_signs)
  start = @end + if hyphen > 0 { hyphen } else { gap_at_start(@after()) }
  end = @text.bytes.skip(start, letters)
  exponent = exponent_named(@text[start..end].lower_ascii()) else return false

  // A letter that stands apart, as in "5 m", only counts after a currency. "£5 p.a." isn't pence.
  is_doubtful = if has_sign { exponent < 0 } else { start > @end }
  if end - start == 1 and (is_doubtful or @exponent is not none) { return false }

  (@end, @exponent) = (end, (@exponent else 0) + exponent)
  true
}

// "(2025: 4 million)" is an aside, but "(5)" is an amount.
fn starts_with_amount(text: Str) -> Bool {
  var at = gap_at_start(text)
  if text[at..].starts_with("(") {
    end = text.bytes.skip(at + 1, digits)
    if labels.year_named(text[at + 1..end]) is not none and text.bytes.get(end) is some(':' | ' ') {
      return false
    }

    at += 1 + gap_at_start(text[at + 1..])
  }

  at += prefix_size(text[at..], minus_signs)
  starts_with_digit(text[at..].strip_prefix(".") else text[at..])
}

fn can_start_after(text: Str) -> Bool {
  last = text.bytes.last() else return true
  not letters.has(last) and not last.is_digit() and last is not '%' | ')' | '.'
}

fn starts_with_digit(text: Str) -> Bool { text.bytes.first() is some(c) and c.is_digit() }

fn gap_at_start(text: Str) -> Int {
  var size = 0
  while prefix_size(text[size..], gaps) > 0 { size += prefix_size(text[size..], gaps) }

  size
}

fn gap_at_end(text: Str) -> Int {
  var end = text.size
  while suffix_size(text[..end], gaps) > 0 { end -= suffix_size(text[..end], gaps) }

  text.size - end
}

fn prefix_size(text: Str, choices: [Text]) -> Int {
  choices.first_where(it => text.starts_with(it))?.size else 0
}

fn suffix_size(text: Str, choices: [Text]) -> Int {
  choices.first_where(it => text.ends_with(it))?.size else 0
}
