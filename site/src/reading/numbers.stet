// Finds the numbers in a line of prose or a table's cell, each with its sign, currency and scale.
import big
import ../rules/amounts { Scale }
import ../rules/facts { Currency }
import ../rules/figures { Decimals, Numeral }
import ./currency_names { printed_names }
import ./labels
import ./marks {
  Mark, digits, gap_at_end, gap_at_start, is_neutral, letters, prefix_size, suffix_size,
}
import ./numerals { group_marks, read_numeral }
import ./spaced_thousands { is_spaced_amount }
import ./units { Sign, currency_signs, exponent_in_money, exponent_named, sign_at_end }

// `scale` and `currency` are none unless they're written as part of the number. A label is a number
// that doesn't seem to be an amount, such as a year.
pub type Number {
  pub readonly at: Int,
  pub readonly text: Text,
  pub readonly numeral: Numeral,
  pub readonly is_label: Bool = false,
  pub readonly scale: Scale? = none,
  pub readonly currency: Currency? = none,
}
  // These hold for every number, whichever kind of table it came through.
  claim @numeral.digits.value() == value_of_digits(@text.bytes.filter(c => c.is_digit()), 10)
  claim @numeral.is_negative or not @text.has('(')

// A zero that's written with no digits, such as a dash.
pub fn Number.nil(at: Int, text: Str, decimals: Decimals, currency: Currency?) -> Number {
  proved require every c in text.bytes { is_neutral(c) }

  Number {
    at,
    text,
    numeral: Numeral { is_negative: false, digits: big.Nat.zero(), decimals },
    currency,
  }
}

pub fn Number.count_as_amount(edit self) { @is_label = false }

// "€000" and "(€000)" are headings that give the scale, and "2026 £" is one that gives the year.
pub fn Number.is_figure(self) -> Bool {
  gives_scale = @text.contains("000") and @numeral.digits.is_zero() and @numeral.decimals == 0
  not @is_label and not gives_scale and not @is_year_with_unit()
}

pub fn Number.is_year_with_unit(self) -> Bool {
  (first, unit) = @text.replace("\u{a0}", " ").cut(' ')
  labels.year_named(first) is not none and unit is not none and @scale is none
}

// Whether a minus sign was read before its digits. The hyphen in "€5-million" isn't one.
pub fn Number.has_minus(self) -> Bool {
  lead = @text[..@text.bytes.find_in(digits) else 0]
  minus_signs.any(minus => lead.contains(minus))
}

pub type Piece = words(Text) | number(Number) | unreadable(Text)

pub const minus_signs: List<Mark> = ["-", "−", "–", "\u{2010}", "\u{2011}", "\u{2012}"]
const group_spaces: List<Mark> = [" ", "\u{a0}", "\u{202f}", "\u{2007}", "\u{2009}"]
const hyphens: List<Mark> = ["-", "\u{2010}", "\u{2011}"]
const power_marks: List<Mark> = ["E+", "E-", "e+", "e-"]
const percent_marks: List<Mark> = ["%", "per cent", "percent"]

// These say nothing that a tag keeps, but parentheses around "25bps" still hold just a figure.
// Each comes before any shorter one that it starts with.
pub const other_units: List<Mark> = [
  "basis points", "basis point", "bps", "bp", "percentage points", "percentage point", "points",
  "p.p.", "ppts", "ppt", "pp", "pts", "x",
] + printed_names

// `offset` is where the text starts in the draft.
pub fn find_numbers(text: Str, offset: Int = 0, is_cell: Bool = false) -> List<Piece> {
  // The pieces are the text, with nothing lost or repeated.
  claim result.flat_map(piece => piece.bytes()) == text.bytes
  claim every piece in result { piece.is_true_to(text, offset) }

  var pieces = List<Piece>(), done = 0
  while text.bytes[done..].find_in(digits) is some(distance) {
    invariant 0 <= done <= text.size and (done == 0 or text[done - 1] != '(')

    is_spaced = is_cell or is_spaced_amount(text, done, done + distance)
    var extent = Extent(text, done, done + distance, is_spaced)
    extent.grow(is_cell)
    if extent.start > done { pieces.push(:words(text[done..extent.start])) }
    pieces.push(extent.piece(offset))
    done = extent.end
  }

  if done < text.size { pieces.push(:words(text[done..])) }
  pieces
}

spec fn Piece.bytes(self) -> [u8] {
  match self {
    :words(text) | :unreadable(text) => text.bytes
    :number(number) => number.text.bytes
  }
}

// No digit is passed over as words, and a number is where it says that it is. It hasn't stopped
// short of a scale word or left out its parentheses, and it's negative only if it's marked so.
spec fn Piece.is_true_to(self, text: [u8], offset: Int) -> Bool {
  match self {
    :words(words) => every c in words.bytes { not c.is_digit() }
    :unreadable(_) => true
    :number(number) => {
      (start, end) = (number.at - offset, number.at - offset + number.text.size)
      0 <= start < end
        and end <= text.size
        and text[start..end] == number.text.bytes
        and (number.scale is not none
          or not text[end - 1].is_digit()
          or not has_scale_word(text, end))
        and if number.numeral.is_negative {
          has_negative_mark(text, start, end)
        } else {
          has_no_parentheses(text, start, end)
        }
    }
  }
}

// Whether a word such as "million" comes next, directly or after a space.
spec fn has_scale_word(text: [u8], at: Int) -> Bool {
  require 0 <= at <= text.size

  start = if text.get(at) == some(' ') { at + 1 } else { at }
  end = text.skip(start, letters)
  end - start > 1 and names_scale(text[start..end].lower_ascii())
}

spec fn names_scale(word: [u8]) -> Bool {
  word == "thousand".bytes
    or word == "million".bytes
    or word == "billion".bytes
    or word == "trillion".bytes
}

spec fn has_negative_mark(text: [u8], start: Int, end: Int) -> Bool {
  any i in start..end { is_negative_mark(text, i) }
}

spec fn is_negative_mark(text: [u8], at: Int) -> Bool {
  opaque

  text.get(at) == some('(') or any minus in minus_signs { appears_at(text, minus.bytes, at) }
}

// There are none in this part of the text, and no pair just around it.
spec fn has_no_parentheses(text: [u8], start: Int, end: Int) -> Bool {
  require 0 <= start <= end <= text.size

  (every i in start..end { text[i] is not '(' | ')' })
    and not (start > 0 and text[start - 1] == '(' and end < text.size and text[end] == ')')
}

// The part of a text that a number takes up. It grows outward from its numeral, but never back past
// `floor`, where the number before it ended.
pub type Extent {
  pub readonly text: Str,
  pub readonly floor: Int,
  pub readonly start: Int,
  pub readonly numeral_start: Int,
  pub readonly numeral_end: Int,
  pub readonly end: Int,
  is_negative: Bool = false,
  pub readonly exponent: Int? = none,
  pub readonly currency: Currency? = none,
}
  claim 0 <= @floor <= @start <= @numeral_start < @numeral_end <= @end <= @text.size
  claim every i in @floor..@numeral_start { not @text[i].is_digit() }
  claim every i in @numeral_end..@end { not @text[i].is_digit() }
  claim @is_negative or every i in @start..@end { @text[i] is not '(' | ')' }
  claim if @is_negative { has_negative_mark(@text, @start, @end) }
  claim @text[@numeral_end - 1] != '(' and @text[@end - 1] != '('

// Takes in just the numeral, such as "1,249.60". That may be "1 250" if it `is_spaced`, or if it
// follows a currency's sign.
pub fn Extent.new(text: Str, floor: Int, first_digit: Int, is_spaced: Bool) -> Extent {
  proved require 0 <= floor <= first_digit < text.size and text[first_digit].is_digit()
  proved require every i in floor..first_digit { not text[i].is_digit() }
  claim result.text == text and result.floor == floor

  has_point = text[floor..first_digit].ends_with(".") and can_start_after(text[..first_digit - 1])
  start = if has_point { first_digit - 1 } else { first_digit }

  var end = text.bytes.skip(first_digit, digits)
  if end - start <= 3 and (is_spaced or sign_before(text[floor..start]) is not none) {
    end = end_of_spaced_groups(text, end)
  }

  end = end_of_numeral(text, end)
  Extent { text, floor, start, numeral_start: start, numeral_end: end, end }
}

// Goes on through each group of three digits that comes after one space.
pub fn end_of_spaced_groups(text: Str, from: Int) -> Int {
  proved require 0 <= from <= text.size
  claim from <= result <= text.size and every i in from..result { text[i] is not '(' | ')' }

  var end = from
  loop {
    group = end + prefix_size(text[end..], group_spaces)
    if group == end or text.bytes.skip(group, digits) != group + 3 { return end }
    end = group + 3
  }
}

// Goes on through points and group marks. A spreadsheet's "1.23457E+11" is taken whole, so that
// it's refused whole.
fn end_of_numeral(text: Str, from: Int) -> Int {
  proved require 0 <= from <= text.size
  claim from <= result <= text.size and every i in from..result { text[i] is not '(' | ')' }

  var end = from
  loop {
    end = text.bytes.skip(end, digits)
    mark = if text[end..].starts_with(".") { 1 } else { prefix_size(text[end..], group_marks) }
    if mark == 0 or not starts_with_digit(text[end + mark..]) { break }
    end += mark
  }

  power = prefix_size(text[end..], power_marks)
  if power > 0 and starts_with_digit(text[end + power..]) {
    text.bytes.skip(end + power, digits)
  } else {
    end
  }
}

// What has been read stays read. In particular, no currency is ever replaced by another.
spec fn Extent.grew_from(self, earlier: Extent) -> Bool {
  @text == earlier.text
    and @floor == earlier.floor
    and (@is_negative or not earlier.is_negative)
    and (earlier.currency is none or @currency == earlier.currency)
    and (@has_taken_scale() or not earlier.has_taken_scale())
}

spec fn Extent.has_taken_scale(self) -> Bool {
  @exponent is not none or not @text[@end - 1].is_digit() or not has_scale_word(@text, @end)
}

spec fn Extent.is_in_parentheses(self) -> Bool {
  @start > @floor and @text[@start - 1] == '(' and @end < @text.size and @text[@end] == ')'
}

pub fn Extent.grow(edit self, is_cell: Bool) {
  claim @grew_from(old self) and (@is_negative or not @is_in_parentheses())
  claim @has_taken_scale()

  // Units may be inside the parentheses, as in "(€1.2m)", or outside, as in "€(1.2)m".
  has_sign = @take_units()
  if @take_parentheses() { _ = @take_units(had_sign: has_sign) }
  if is_cell { @take_loose_minus() }
  @give_back_metres()
}

// With no currency, the "m" of "5,000m²" is metres. In "€5m²" it's millions, with a footnote. A
// currency may come last, as in "5m² EUR", so this can't be told until the number has grown.
fn Extent.give_back_metres(edit self) {
  proved require @has_taken_scale() and (@is_negative or not @is_in_parentheses())
  claim @grew_from(old self) and (@is_negative or not @is_in_parentheses())

  if @currency is not none or units.sharing_sign(@text[@start..@end]) is not none { return }

  letter = if @text[@numeral_end..].starts_with(")") { @numeral_end + 1 } else { @numeral_end }
  if @exponent != Scale.millions.exponent or not labels.starts_with_metres(@text[letter..]) {
    return
  }

  @exponent = none
  if @end == letter + 1 { @end = letter }
}

fn Extent.piece(self, offset: Int) -> Piece {
  proved require @has_taken_scale()
  proved require @is_negative or has_no_parentheses(@text, @start, @end)
  claim result.bytes() == @text.bytes[@start..@end] and result.is_true_to(@text, offset)

  text = @text[@start..@end]
  numeral =
    read_numeral(@text[@numeral_start..@numeral_end], @is_negative) else return :unreadable(text)
  scale = Scale.all.first_where(it => it.exponent == @exponent)
  if scale is none and @exponent is not none { return :unreadable(text) }

  is_label = @is_label()
  number = Number { at: offset + @start, text, numeral, is_label, scale, currency: @currency }
  prove Piece.number(number).bytes() == @text.bytes[@start..@end]
  prove Piece.number(number).is_true_to(@text, offset)
  :number(number)
}

fn Extent.is_label(self) -> Bool {
  labels.is_label(@text[..@start], @text[@start..@end], @after())
}

fn Extent.before(self) -> Str { @text[@floor..@start] }
fn Extent.after(self) -> Str { @text[@end..] }

// Returns whether a currency's sign comes before the digits.
fn Extent.take_units(edit self, had_sign: Bool = false) -> Bool {
  claim @grew_from(old self) and @has_taken_scale()

  @take_minus()
  has_sign = @take_currency_before()

  // A code may say which dollar it is, as in "CAD $5m" or "$5m CAD".
  if has_sign { _ = @take_currency_before() }
  if has_sign { @take_minus() }

  while @take_scale_word(has_sign or had_sign) {}

  if has_sign or had_sign or not @take_percent() { @take_currency_after() }
  @take_cent_sign()
  has_sign
}

// The dash in "10-12" or "COVID-19" isn't a minus sign, and nor is one with a space after it. A
// true minus sign may have one.
fn Extent.take_minus(edit self) {
  claim @grew_from(old self)

  gap = gap_at_end(@before())
  is_set_apart = @text[@floor..@start - gap].ends_with("−")
  size = if is_set_apart { "−".size + gap } else { suffix_size(@before(), minus_signs) }
  earlier = @text[..@start - size]
  if size == 0 { return }

  if can_start_after(earlier) or currency_signs.any(sign => earlier.ends_with(sign.text)) {
    @start -= size
    @is_negative = true
  }
}

// A cell has no ranges or bullets to confuse it with, so "- 56" and "56-" are negative there.
fn Extent.take_loose_minus(edit self) {
  claim @grew_from(old self)

  if @floor > 0 { return }

  if @after().is_empty() {
    start = @start - gap_at_end(@before())
    size = suffix_size(@text[..start], minus_signs)
    if size == 0 { return }

    earlier = @text[..start - size - gap_at_end(@text[..start - size])]
    if earlier.size != (sign_at_end(earlier)?.text.size else 0) { return }
    (@start, @is_negative) = (start - size, true)
    _ = @take_currency_before()
  } else if @start == 0 {
    end = @end + gap_at_start(@after())
    size = prefix_size(@text[end..], minus_signs)
    if size > 0 and end + size == @text.size { (@end, @is_negative) = (end + size, true) }
  }
}

fn Extent.take_parentheses(edit self) -> Bool {
  claim @grew_from(old self) and if result { @is_negative } else { not @is_in_parentheses() }

  start = @start - gap_at_end(@before())
  if not @text[@floor..start].ends_with("(") { return false }

  var end = @end + gap_at_start(@after())
  end += prefix_size(@text[end..], other_units)
  end += gap_at_start(@text[end..])
  if not @text[end..].starts_with(")") { return false }

  (@start, @end, @is_negative) = (start - 1, end + 1, true)
  true
}

fn Extent.could_be_in(self, sign: Sign) -> Bool {
  @currency is none and units.could_be_in(@text[@start..@end], sign.currency else "")
}

fn Extent.take_currency_before(edit self) -> Bool {
  claim @grew_from(old self)

  sign = sign_before(@before()) else return false
  if not @could_be_in(sign) or percent_size(@after()) > 0 { return false }

  (@start, @currency) = (@start - gap_at_end(@before()) - sign.text.size, sign.currency)
  true
}

fn sign_before(text: Str) -> Sign? {
  claim if result is some(sign) {
    text.bytes[..text.size - gap_at_end(text)].ends_with(sign.text)
  }

  sign_at_end(text[..text.size - gap_at_end(text)])
}

fn Extent.take_currency_after(edit self) {
  claim @grew_from(old self)

  start = @end + gap_at_start(@after())
  sign = currency_signs.first_where(it => @text[start..].starts_with(it.text)) else return
  if not @could_be_in(sign) { return }

  // In "2026 €m" and "in 2025 EUR 5 million", the sign belongs to what follows it.
  end = start + sign.text.size
  word = @text[end..@text.bytes.skip(end, letters)].lower_ascii()
  may_have_scale = @exponent is none and not @is_label()
  if not word.is_empty() and not (may_have_scale and exponent_named(word) is not none) { return }
  if starts_with_bare_amount(@text[end..]) { return }

  (@end, @currency) = (end, sign.currency)
  while may_have_scale and @take_scale_word(true) {}
}

fn Extent.take_cent_sign(edit self) {
  claim @grew_from(old self)

  if @exponent is none and @after().starts_with("¢") {
    (@end, @exponent) = (@end + "¢".size, Scale.cents.exponent)
  }
}

fn Extent.take_percent(edit self) -> Bool {
  claim @grew_from(old self)

  size = percent_size(@after())
  if size == 0 or @currency is not none { return false }

  (@end, @currency) = (@end + size, "%")
  true
}

// Measures the "%" or "per cent" that starts a text, with any gap before it.
fn percent_size(text: Str) -> Int {
  claim 0 <= result <= text.size and every i in 0..result { is_neutral(text[i]) }

  start = gap_at_start(text)
  end = start + prefix_size(text[start..], percent_marks)
  if end == start or text.bytes.skip(end, letters) > end { 0 } else { end }
}

// Scale words multiply, as in "3 thousand million" and "2 lakh crore".
fn Extent.take_scale_word(edit self, has_sign: Bool) -> Bool {
  claim @grew_from(old self) and @has_taken_scale()

  hyphen = prefix_size(@after(), hyphens)
  start = @end + if hyphen > 0 { hyphen } else { gap_at_start(@after()) }
  end = @text.bytes.skip(start, letters)
  word = @text[start..end].lower_ascii()
  is_in_rupees = @currency == "INR" or @text[@start..@end].contains("Rs")
  named = if has_sign { exponent_in_money(word, is_in_rupees) } else { exponent_named(word) }
  exponent = named else return false

  // A letter that stands apart, as in "5 m", only counts after a currency. "£5 p.a." isn't pence.
  is_doubtful = if has_sign { exponent < 0 } else { start > @end }
  if end - start == 1 and (is_doubtful or @exponent is not none) { return false }
  if end - start == 1 and goes_on_as_word(@text[end..], is_apart: start > @end) { return false }

  (@end, @exponent) = (end, (@exponent else 0) + exponent)
  true
}

// Whether the letter before this text begins an abbreviation, such as "p.p.", "M&A" or "T-bills".
fn goes_on_as_word(text: Str, is_apart: Bool) -> Bool {
  next_letters = text.bytes.skip(min(1, text.size), letters) - 1
  match text.bytes.first() {
    some('.') => next_letters == 1
    some('&') => next_letters > 0
    some('-') => next_letters > 0 and is_apart
    else => false
  }
}

// Whether an amount that has no unit of its own comes next. "(5)" is one, but "(4 EUR)" and "5%"
// aren't, and "(2025: 4 million)" is an aside.
fn starts_with_bare_amount(text: Str) -> Bool {
  var at = gap_at_start(text)
  if text[at..].starts_with("(") {
    end = text.bytes.skip(at + 1, digits)
    if labels.year_named(text[at + 1..end]) is not none and text.bytes.get(end) is some(':' | ' ') {
      return false
    }

    inside = text[at..].cut(')').0
    if currency_signs.any(sign => inside.contains(sign.text)) { return false }
    at += 1 + gap_at_start(text[at + 1..])
  }

  at += prefix_size(text[at..], minus_signs)
  if text[at..].starts_with(".") { at += 1 }
  rest = text[end_of_numeral(text, at)..]
  starts_with_digit(text[at..]) and percent_size(rest.strip_prefix(")") else rest) == 0
}

fn can_start_after(text: Str) -> Bool {
  last = text.bytes.last() else return true
  not letters.has(last) and not last.is_digit() and last is not '%' | ')' | '.'
}

fn starts_with_digit(text: Str) -> Bool { text.bytes.first() is some(c) and c.is_digit() }
