// Puts a table's cells in columns. Tabs and bars leave an empty cell for a blank, but spaces don't,
// so there a cell's column is told by where it stands on the line.
import ./lines { Stretch, cells_if_row, is_delimited, max_label_indent }
import ./marks { letters }

// `start` and `end` count characters from the start of the line.
pub data Placed { cell: Stretch, start: Int, end: Int }

const blank = Stretch { at: 0, text: "" }

// Every row has a cell for each column, and the first is for its label.
pub fn grid_of(lines: [Stretch]) -> List<List<Stretch>> {
  rows = if lines.any(line => is_delimited(line.text)) {
    lines.filter_map(cells_if_row)
  } else {
    lined_up(lines.map(placed_cells).filter(row => row.size > 1))
  }

  width = rows.map(row => row.size).max() else 0
  rows.map(row => List.filled_by(width, i => row.get(i) else blank))
}

pub fn placed_cells(line: Stretch) -> List<Placed> {
  cells = cells_if_row(line) else return []
  cells.filter(cell => not cell.text.is_empty()).map(cell => {
    start = line.text[..cell.at - line.at].char_count()
    Placed { cell, start, end: start + cell.text.char_count() }
  })
}

fn lined_up(rows: [List<Placed>]) -> List<List<Stretch>> {
  edge = rows.map(row => row[1].start).min() else return []
  parted =
    rows.map(row => if row[0].is_label(edge) { (row[0].cell, row[1..]) } else { (blank, row[..]) })
  columns = columns_of(parted.map(it => it.1))
  parted.map(((label, cells)) => [label] + in_columns(cells, columns))
}

// `edge` is where the columns begin. A year or a total with no label reaches past it.
fn Placed.is_label(self, edge: Int) -> Bool {
  (is_near_margin, is_left_of_columns) = (@start <= max_label_indent, @end <= edge)
  if @cell.text.bytes.find_in(letters) is none {
    @start == 0 or (is_near_margin and is_left_of_columns)
  } else {
    is_near_margin or is_left_of_columns
  }
}

// The rows that have the most cells show where each column starts and ends.
fn columns_of(rows: [[Placed]]) -> List<(Int, Int)> {
  fullest = rows.max_by(row => row.size) else return []
  var columns = fullest.map(it => (it.start, it.end))
  for row in rows.filter(it => it.size == fullest.size) {
    for i, it in row {
      columns[i] = (min(columns[i].0, it.start), max(columns[i].1, it.end))
    }
  }

  columns
}

// Each cell goes in the column that it overlaps most, of those that keep the cells in order.
fn in_columns(cells: [Placed], columns: [(Int, Int)]) -> List<Stretch> {
  var row = List<Stretch>()
  for i, it in cells {
    open = columns[row.size..columns.size - (cells.size - 1 - i)]
    overlaps = open.map(((start, end)) => min(end, it.end) - max(start, it.start))
    skipped = overlaps.find_where(size => size == overlaps.max()) else panic("no column is left")
    row.grow_by(skipped, blank)
    row.push(it.cell)
  }

  row
}
