// Reads a table's cell, where a dash is a zero, and a stray parenthesis puts a sign in doubt.
import ../rules/facts { Currency }
import ./documents { Passage }
import ./footnotes { without_marks }
import ./hints { sign_in }
import ./labels { words_in }
import ./lines { Stretch }
import ./marks { is_neutral, suffix_size }
import ./numbers { Number, find_numbers, other_units }
import ./units { currency_signs }

const dashes: List<Text> = ["-", "–", "—", "−"]
const max_unit_letters = 4

pub fn cell_of(cell: Stretch) -> Passage {
  Passage {
    at: cell.at,
    text: cell.text,
    pieces: find_numbers(cell.text, offset: cell.at, is_cell: true),
  }
}

// Under the headings, 2026 is an amount like any other. A dash is a zero, which is as precise as
// most of its column.
pub fn read_column(edit body: [List<Passage>], column: Int) {
  places = body.flat_map(row => row[column].numbers()).map(it => it.numeral.decimals)
  decimals = places.max_by(it => (places.count(other => other == it), it)) else 0
  for edit row in body {
    edit cell = row[column]
    if is_nil(cell) {
      currency: Currency? = if cell.text.ends_with("%") {
        "%"
      } else {
        sign_in(cell.text)?.currency
      }

      cell.pieces = [:number(Number.nil(cell.at, cell.text, decimals, currency))]
    } else if has_doubtful_sign(cell) {
      cell.pieces = [:unreadable(cell.text)]
    } else if cell.pieces.size == 1 and edit cell.pieces[0] is :number(number) {
      number.count_as_amount()
    }
  }
}

// An accountant's zero may have its units, as in "$ -" or "—%".
pub fn is_nil(cell: Passage) -> Bool {
  claim if result {
    every c in cell.text.bytes { is_neutral(c) }
  }

  text = cell.text.strip_suffix("%") else cell.text
  dash = ["-", "–", "—", "nil", "Nil"].first_where(it => text.ends_with(it)) else return false
  sign = text[..text.size - dash.size].trim()
  sign.is_empty() or currency_signs.any(it => it.text == sign)
}

// Whether a cell's one figure has a parenthesis or a dash that wasn't read as its sign, as in
// "(56", "(56 a)" or "—R56". "(Note 4)" is only an aside.
fn has_doubtful_sign(cell: Passage) -> Bool {
  [number] = cell.numbers() else return false
  start = number.at - cell.at
  (before, after) = (cell.text[..start].trim(), cell.text[start + number.text.size..].trim())
  opens = before.cut_last('(').1?.has(')') == false
  closes = after.cut('(').0.has(')')
  if opens != closes { return true }
  if number.is_label { return false }
  if opens and before.starts_with("(") { return true }

  (is_terse(before) and (opens or dashes.any(dash => before.starts_with(dash))))
    or (is_terse(after) and dashes.any(dash => after.ends_with(dash)))
}

// With more letters than a unit has, a text is a phrase, where dashes and brackets are punctuation.
fn is_terse(text: Str) -> Bool { words_in(text).sum(word => word.size) <= max_unit_letters }

pub fn is_figure(cell: Passage) -> Bool { cell.pieces is [:number(number)] and number.is_figure() }

// "9M*" heads nine months.
pub fn is_figure_but_9m(cell: Passage) -> Bool { is_figure(cell) and cell.text != "9M" }

// These two are only for telling what kind of cell it is, since its numbers may have moved.
pub fn unmarked(cell: Passage) -> Passage {
  cell_of(Stretch { at: cell.at, text: without_marks(cell.text) })
}

// Leaves the 15 of "+15bps".
pub fn without_unit(cell: Passage) -> Passage {
  text = without_marks(cell.text)
  unit = suffix_size(text, other_units)
  if unit == 0 { return cell }

  figure = text[..text.size - unit].trim()
  cell_of(Stretch { at: cell.at, text: figure.strip_prefix("+") else figure })
}
