// Lays a pasted draft out as headings, paragraphs and tables.
import ../rules/facts { Currency, month_names }
import ./footnotes { without_marks }
import ./grids { grid_of, rows_with_stops }
import ./hints { scale_in, sign_in, year_in }
import ./labels { month_named, words_in }
import ./marks { is_neutral, letters, suffix_size }
import ./masks { without_own_figures }
import ./numbers { Number, Piece, find_numbers, other_units }
import ./rows { Stretch, cells_of, is_delimited, is_filler }
import ./units { currency_signs }

// A line of prose, or a table's cell.
pub data Passage { at: Int, text: Text, pieces: List<Piece> }

// A delimited table is one of tabs or bars, and not of aligned spaces.
pub data Table { head: List<List<Passage>>, body: List<List<Passage>>, is_delimited: Bool }
pub type Block = heading(Passage) | paragraph(Passage) | grid(Table)

const max_heading_size = 70
const dashes: List<Text> = ["-", "–", "—", "−"]
const max_unit_letters = 4

pub fn Passage.numbers(self) -> List<Number> {
  @pieces.filter_map(piece => if piece is :number(number) { some(number) } else { none })
}

pub fn lay_out(draft: Str) -> List<Block> {
  lines = Stretch { at: 0, text: draft }.split("\n")
  with_stops = rows_with_stops(lines, is_lone_number)
  var blocks = List<Block>(), start = 0
  while start < lines.size {
    rows = lines[start..].find_where(line => cells_of(line) is none and not with_stops.has(line.at))
      else (lines.size - start)
    run = lines[start..start + max(rows, 1)]
    tables = tables_in(run[..rows])
    if tables.is_empty() {
      blocks.append(run.filter_map(line => prose_of(line.trimmed())))
    } else {
      blocks.append(tables.map(found => Block.grid(found)))
    }

    start += run.size
  }

  blocks
}

// Whether a cell has a dash or one number, such as "2026" or "~5*", with no words or full stop.
pub fn is_lone_number(cell: Stretch) -> Bool {
  bare = cell_of(cell).without_unit().unmarked()
  words = bare.pieces.filter_map(piece => if piece is :words(text) { some(text) } else { none })
  bare.is_nil()
    or (bare.pieces.size == words.size + 1
      and words.join("").bytes.all(c => not letters.has(c) and c != '.'))
}

// The numbers that can't be tagged, since they couldn't be read for certain.
pub fn unreadable_in(blocks: [Block]) -> List<Text> {
  blocks
    .flat_map(passages_of)
    .flat_map(passage => passage.pieces)
    .filter_map(piece => if piece is :unreadable(text) { some(text) } else { none })
}

fn passages_of(block: Block) -> List<Passage> {
  match block {
    :heading(passage) | :paragraph(passage) => [passage]
    :grid(found) => (found.head + found.body).flat_map(row => row)
  }
}

fn prose_of(line: Stretch) -> Block? {
  marks = line.text.bytes.find_where(c => c != '#') else return none
  words = Stretch { at: line.at + marks, text: line.text[marks..] }.trimmed()
  passage = Passage {
    at: words.at,
    text: words.text,
    pieces: find_numbers(words.text, offset: words.at),
  }

  if marks > 0 or passage.looks_like_heading() { :heading(passage) } else { :paragraph(passage) }
}

fn Passage.looks_like_heading(self) -> Bool {
  @text.size <= max_heading_size
    and @text.bytes.first() is some('A'..='Z' | '0'..='9')
    and @text.bytes.last() is not some('.' | ',' | ':' | ';')
    and @numbers().all(number => number.is_label)
}

// Rows with no figure after their first cell aren't a table. They may be a list with tabs in it.
// Tables that were copied together from one sheet are parted where new headings begin.
fn tables_in(lines: [Stretch]) -> List<Table> {
  var tables = List<Table>(), rows = List<List<Passage>>(), body_end = 0, follows_blank = false
  delimited = lines.any(line => is_delimited(line.text))
  for cells in grid_of(lines) {
    if cells.all(cell => cell.text.is_empty()) { follows_blank = true }
    if is_filler(cells) { continue }

    row = cells.map(cell_of)
    if has_figure(row, is_over_others: rows.is_empty() and lines.size > 1)
        or (body_end > 0 and row[1..].any(cell => cell.is_nil())) {
      (body_end, follows_blank) = (rows.size + 1, false)
    } else if body_end > 0 and starts_table(row, follows_blank) {
      tables.push(table_of(rows[..body_end], delimited))
      rows.remove_range(0, body_end)
      body_end = 0
    }

    rows.push(row)
  }

  if body_end > 0 or not tables.is_empty() { tables.push(table_of(rows, delimited)) }
  tables
}

fn has_figure(row: List<Passage>, is_over_others: Bool) -> Bool {
  row[1..].any(cell => cell.is_figure() or cell.unmarked().is_figure_but_9m())
    or (row[1..].any(cell => cell.without_unit().is_figure_but_9m())
      and not heads_shifts(row, is_over_others))
}

// A table of sensitivities is headed by shifts in a rate, such as "+100bps" and "−100bps". A row of
// figures may look like that in one of these ways, but seldom in two.
fn heads_shifts(row: List<Passage>, is_over_others: Bool) -> Bool {
  has_corner = row[0].text.is_empty() or scale_in(without_own_figures(row[0].pieces)) is not none
  has_plus = row.any(cell => cell.text.starts_with("+"))
  [is_over_others, has_corner, has_plus].count(it => it) >= 2
}

// "Staff 2010 1995" is a row of amounts, unless a blank row sets it apart.
fn starts_table(row: List<Passage>, follows_blank: Bool) -> Bool {
  (corner, headings) = (row[0].text, row[1..])
  has_corner = corner.is_empty() or scale_in(corner) is not none or sign_in(corner) is not none
  (follows_blank or has_corner)
    and headings.any(it => year_in(it.text) is not none or scale_in(it.text) is not none)
    and not headings.any(it => it.numbers().any(number => number.is_figure()))
}

fn table_of(rows: [List<Passage>], delimited: Bool) -> Table {
  first_figures = rows.find_where(
    row => has_figure(row, is_over_others: row == rows[0] and rows.size > 1)
  ) else rows.size

  // A row such as "Assets", which has only its label or dashes, goes with the figures under it.
  head_size = 1 + (rows[..first_figures].find_last_where(is_heading_row) else -1)
  var body: List<List<Passage>> = rows[head_size..]
  for column in 1..rows[0].size { read_column(edit body, column) }

  Table { head: rows[..head_size], body, is_delimited: delimited }
}

fn is_heading_row(row: List<Passage>) -> Bool {
  row[1..].any(cell => not cell.text.is_empty() and not cell.unmarked().is_nil())
}

fn cell_of(cell: Stretch) -> Passage {
  Passage {
    at: cell.at,
    text: cell.text,
    pieces: find_numbers(cell.text, offset: cell.at, is_cell: true),
  }
}

fn Passage.is_figure(self) -> Bool { @pieces is [:number(number)] and number.is_figure() }

// "9M*" heads nine months.
fn Passage.is_figure_but_9m(self) -> Bool { @is_figure() and @text != "9M" }

// These two are only for telling what kind of cell it is, since its numbers may have moved.
fn Passage.unmarked(self) -> Passage { cell_of(Stretch { at: @at, text: without_marks(@text) }) }

// Leaves the 15 of "+15bps".
fn Passage.without_unit(self) -> Passage {
  text = without_marks(@text)
  unit = suffix_size(text, other_units)
  if unit == 0 { return self }

  figure = text[..text.size - unit].trim()
  cell_of(Stretch { at: @at, text: figure.strip_prefix("+") else figure })
}

// Under the headings, 2026 is an amount like any other. A dash is a zero, which is as precise as
// most of its column.
fn read_column(edit body: [List<Passage>], column: Int) {
  places = body.flat_map(row => row[column].numbers()).map(it => it.numeral.decimals)
  decimals = places.max_by(it => (places.count(other => other == it), it)) else 0
  for edit row in body {
    edit cell = row[column]
    if cell.is_nil() {
      currency: Currency? = if cell.text.ends_with("%") {
        "%"
      } else {
        sign_in(cell.text)?.currency
      }

      cell.pieces = [:number(Number.nil(cell.at, cell.text, decimals, currency))]
    } else if cell.has_doubtful_sign() {
      cell.pieces = [:unreadable(cell.text)]
    } else if cell.pieces.size == 1 and edit cell.pieces[0] is :number(number) {
      number.count_as_amount()
    }
  }
}

// Whether a cell's one figure has a parenthesis or a dash that wasn't read as its sign, as in
// "(56", "(56 a)" or "—R56". "(Note 4)" is only an aside.
fn Passage.has_doubtful_sign(self) -> Bool {
  [number] = @numbers() else return false
  start = number.at - @at
  (before, after) = (@text[..start].trim(), @text[start + number.text.size..].trim())
  opens = before.cut_last('(').1?.has(')') == false
  closes = after.cut('(').0.has(')')
  if opens != closes { return true }
  if number.is_label { return false }
  if opens and before.starts_with("(") { return true }

  (is_terse(before) and (opens or dashes.any(dash => before.starts_with(dash))))
    or (is_terse(after) and dashes.any(dash => after.ends_with(dash)))
}

// With more letters than a unit has, a text is a phrase, where dashes and brackets are punctuation.
fn is_terse(text: Str) -> Bool { words_in(text).sum(word => word.size) <= max_unit_letters }

// An accountant's zero may have its units, as in "$ -" or "—%".
fn Passage.is_nil(self) -> Bool {
  claim if result {
    every c in @text.bytes { is_neutral(c) }
  }

  text = @text.strip_suffix("%") else @text
  dash = ["-", "–", "—", "nil", "Nil"].first_where(it => text.ends_with(it)) else return false
  sign = text[..text.size - dash.size].trim()
  sign.is_empty() or currency_signs.any(it => it.text == sign)
}

// Returns where each ". " ends a sentence. Those in "Dec. 31", "U.S. Treasury" and "Rs. 5" don't.
pub fn full_stops(text: Str) -> List<Int> {
  var stops = List<Int>(), at = 0
  for part in text.split_text(". ") {
    at += part.size
    word = part.cut_last(' ').1 else part
    is_month = month_named(word) is some(month) and word != month_names[month - 1]
    is_initials = word.cut_last('.').1 is some(last) and last.size == 1 and letters.has(last[0])
    if at < text.size and not is_month and not is_initials and not word.ends_with("Rs") {
      stops.push(at)
    }

    at += 2
  }

  stops
}
