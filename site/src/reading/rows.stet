// Decides which of a draft's lines are a table's rows, and which rows have figures.
import ./cells { cell_of, is_figure, is_figure_but_9m, is_nil, unmarked, without_unit }
import ./documents { Passage }
import ./grids { Placed, placed_cells }
import ./hints { scale_in }
import ./lines { Stretch, cells_if_row, is_delimited, max_label_indent }
import ./marks { letters }
import ./masks { masked_for }
import ./numbers { find_numbers }

// A row whose label ends in a full stop can't be told from prose without the lines around it, so
// `is_in_columns` has what they show.
pub data Line { at: Int, text: Text, is_in_columns: Bool }

pub fn lines_of(draft: Str) -> List<Line> {
  lines = Stretch { at: 0, text: draft }.split("\n")
  in_columns = rows_by_columns(lines)
  lines.map(line => Line { at: line.at, text: line.text, is_in_columns: in_columns.has(line.at) })
}

pub fn Line.stretch(self) -> Stretch { Stretch { at: @at, text: @text } }

// Returns none if the line isn't a row.
pub fn Line.cells(self) -> List<Stretch>? {
  cells = try cells_if_row(@stretch())
  if @is_in_columns or not opens_with_sentence(@stretch(), cells) { cells } else { none }
}

// Some people type two spaces after a sentence.
fn opens_with_sentence(line: Stretch, cells: [Stretch]) -> Bool {
  first = cells.first_where(cell => not cell.text.is_empty())?.text else ""
  ends_in_stop(first) and not is_delimited(line.text)
}

fn ends_in_stop(text: Str) -> Bool { text.ends_with(".") or text.ends_with("…") }

// Where each line starts that isn't a row by itself, but has a figure in line with another's cell.
fn rows_by_columns(lines: [Stretch]) -> Set<Int> {
  var rows = Set<Int>(), start = 0
  while start < lines.size {
    size = lines[start..].find_where(line => parts_tables(line)) else (lines.size - start)
    for at in rows_in_line(lines[start..start + size]) { _ = rows.add(at) }

    start += size + 1
  }

  rows
}

// A table's columns go on past a blank line or a sub-heading, but not past a sentence.
fn parts_tables(line: Stretch) -> Bool {
  is_delimited(line.text)
    or (line.text.trim().ends_with(".")
      and not placed_cells(line).any(it => is_lone_number(it.cell)))
}

fn rows_in_line(lines: [Stretch]) -> List<Int> {
  doubtful =
    lines.filter(line => cells_if_row(line) is some(cells) and opens_with_sentence(line, cells))
  if doubtful.is_empty() { return [] }

  // Up to two of the lines that have a cell at each position.
  var lines_at = Map<Int, List<Int>>()
  for line in lines {
    for it in column_cells(line) {
      for position in it.start..it.end {
        edit found = lines_at.get_or_insert(position, [])
        if found.size < 2 { found.push(line.at) }
      }
    }
  }

  var rows = List<Int>()
  for line in doubtful {
    for it in placed_cells(line)[1..].filter(it => is_lone_number(it.cell)) {
      for position in it.start..it.end {
        if lines_at.get(position)?.any(at => at != line.at) == true { rows.push(line.at) }
      }
    }
  }

  rows
}

// The cells that show where a column is. A list's "1." and "2." don't make columns of its items,
// and nor do two spaces of the words after them.
fn column_cells(line: Stretch) -> List<Placed> {
  cells = placed_cells(line)
  first = cells.first() else return []
  if first.cell.text.ends_with(".") and first.cell.text.size <= 3 { return [] }

  var found = cells[..1].filter(it => it.start > max_label_indent)
  for i in 1..cells.size {
    if cells[i].start - cells[i - 1].end > 2 or is_lone_number(cells[i].cell) {
      found.push(cells[i])
    }
  }

  found
}

// Whether a cell has a dash or one number, such as "2026" or "~5*", with no words or full stop.
fn is_lone_number(cell: Stretch) -> Bool {
  bare = unmarked(without_unit(cell_of(cell)))
  words = bare.pieces.filter_map(piece => if piece is :words(text) { some(text) } else { none })
  is_nil(bare)
    or (bare.pieces.size == words.size + 1
      and words.join("").bytes.all(c => not letters.has(c) and c != '.'))
}

// The next three each ask whether a row has figures. They differ since each guards against another
// mistake.

// Mending a paste mustn't run a row into the next line, even a row of years. Prose that has two
// spaces in it has cells too, but none of them is just a number.
pub fn Line.is_row_of_numbers(self) -> Bool {
  if is_delimited(@text) or @is_in_columns { return true }

  cells = @cells() else return false
  cells[1..].any(cell => find_numbers(cell.text, is_cell: true) is [:number(_)])
}

// A table's headings end at the first row with a cell that's just a figure. One such as
// "Over €5m" mustn't end them.
pub fn has_figure_cell(row: [Passage], is_over_others: Bool) -> Bool {
  row[1..].any(cell => is_figure(cell) or is_figure_but_9m(unmarked(cell)))
    or (row[1..].any(cell => is_figure_but_9m(without_unit(cell)))
      and not heads_shifts(row, is_over_others))
}

// A table of sensitivities is headed by shifts in a rate, such as "+100bps" and "−100bps". A row of
// figures may look like that in one of these ways, but seldom in two.
fn heads_shifts(row: [Passage], is_over_others: Bool) -> Bool {
  has_corner = row[0].text.is_empty()
    or scale_in(masked_for(:units, row[0].pieces, like_year: :amount)) is not none
  has_plus = row.any(cell => cell.text.starts_with("+"))
  [is_over_others, has_corner, has_plus].count(it => it) >= 2
}

// A row's units may be just its own if a figure is anywhere in its cells, even among words or
// unreadable. Such a row mustn't give units to the rows under it.
pub fn mentions_figure(row: [Passage]) -> Bool {
  row[1..].any(cell => cell.pieces.any(piece => match piece {
    :words(_) => false
    :number(number) => number.is_figure()
    :unreadable(_) => true
  }))
}
