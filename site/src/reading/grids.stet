// Puts a table's cells in columns. Tabs and bars leave an empty cell for a blank, but spaces don't,
// so there a cell's column is told by where it stands on the line.
import ./marks { letters }
import ./rows { Stretch, cells_if_row, cells_of, is_delimited, max_label_indent }

// `start` and `end` count characters from the start of the line.
data Placed { cell: Stretch, start: Int, end: Int }

const blank = Stretch { at: 0, text: "" }

// Every row has a cell for each column, and the first is for its label.
pub fn grid_of(lines: [Stretch]) -> List<List<Stretch>> {
  rows = if lines.any(line => is_delimited(line.text)) {
    lines.filter_map(cells_if_row)
  } else {
    lined_up(lines.map(placed_cells).filter(row => row.size > 1))
  }

  width = rows.map(row => row.size).max() else 0
  rows.map(row => List.filled_by(width, i => row.get(i) else blank))
}

fn placed_cells(line: Stretch) -> List<Placed> {
  cells = cells_if_row(line) else return []
  cells.filter(cell => not cell.text.is_empty()).map(cell => {
    start = line.text[..cell.at - line.at].char_count()
    Placed { cell, start, end: start + cell.text.char_count() }
  })
}

// A line whose first cell ends in a full stop is a row if it has a figure that's in line with
// another line's cell. Returns where each such row starts.
pub fn rows_with_stops(lines: [Stretch], is_figure: fn(Stretch) -> Bool) -> Set<Int> {
  var rows = Set<Int>(), start = 0
  while start < lines.size {
    size =
      lines[start..].find_where(line => parts_tables(line, is_figure)) else (lines.size - start)
    for at in rows_in_line(lines[start..start + size], is_figure) { _ = rows.add(at) }

    start += size + 1
  }

  rows
}

// A table's columns go on past a blank line or a sub-heading, but not past a sentence.
fn parts_tables(line: Stretch, is_figure: fn(Stretch) -> Bool) -> Bool {
  is_delimited(line.text)
    or (line.text.trim().ends_with(".") and not placed_cells(line).any(it => is_figure(it.cell)))
}

fn rows_in_line(lines: [Stretch], is_figure: fn(Stretch) -> Bool) -> List<Int> {
  doubtful = lines.filter(line => cells_of(line) is none and cells_if_row(line) is not none)
  if doubtful.is_empty() { return [] }

  // Up to two of the lines that have a cell at each position.
  var lines_at = Map<Int, List<Int>>()
  for line in lines {
    for it in column_cells(line, is_figure) {
      for position in it.start..it.end {
        edit found = lines_at.get_or_insert(position, [])
        if found.size < 2 { found.push(line.at) }
      }
    }
  }

  var rows = List<Int>()
  for line in doubtful {
    for it in placed_cells(line)[1..].filter(it => is_figure(it.cell)) {
      for position in it.start..it.end {
        if lines_at.get(position)?.any(at => at != line.at) == true { rows.push(line.at) }
      }
    }
  }

  rows
}

// The cells that show where a column is. A list's "1." and "2." don't make columns of its items,
// and nor do two spaces of the words after them.
fn column_cells(line: Stretch, is_figure: fn(Stretch) -> Bool) -> List<Placed> {
  cells = placed_cells(line)
  first = cells.first() else return []
  if first.cell.text.ends_with(".") and first.cell.text.size <= 3 { return [] }

  var found = cells[..1].filter(it => it.start > max_label_indent)
  for i in 1..cells.size {
    if cells[i].start - cells[i - 1].end > 2 or is_figure(cells[i].cell) { found.push(cells[i]) }
  }

  found
}

fn lined_up(rows: [List<Placed>]) -> List<List<Stretch>> {
  edge = rows.map(row => row[1].start).min() else return []
  parted =
    rows.map(row => if row[0].is_label(edge) { (row[0].cell, row[1..]) } else { (blank, row[..]) })
  columns = columns_of(parted.map(it => it.1))
  parted.map(((label, cells)) => [label] + in_columns(cells, columns))
}

// `edge` is where the columns begin. A year or a total with no label reaches past it.
fn Placed.is_label(self, edge: Int) -> Bool {
  (is_near_margin, is_left_of_columns) = (@start <= max_label_indent, @end <= edge)
  if @cell.text.bytes.find_in(letters) is none {
    @start == 0 or (is_near_margin and is_left_of_columns)
  } else {
    is_near_margin or is_left_of_columns
  }
}

// The rows that have the most cells show where each column starts and ends.
fn columns_of(rows: [[Placed]]) -> List<(Int, Int)> {
  fullest = rows.max_by(row => row.size) else return []
  var columns = fullest.map(it => (it.start, it.end))
  for row in rows.filter(it => it.size == fullest.size) {
    for i, it in row {
      columns[i] = (min(columns[i].0, it.start), max(columns[i].1, it.end))
    }
  }

  columns
}

// Each cell goes in the column that it overlaps most, of those that keep the cells in order.
fn in_columns(cells: [Placed], columns: [(Int, Int)]) -> List<Stretch> {
  var row = List<Stretch>()
  for i, it in cells {
    open = columns[row.size..columns.size - (cells.size - 1 - i)]
    overlaps = open.map(((start, end)) => min(end, it.end) - max(start, it.start))
    skipped = overlaps.find_where(size => size == overlaps.max()) else panic("no column is left")
    row.grow_by(skipped, blank)
    row.push(it.cell)
  }

  row
}
