// Makes tables of a run of rows, and tells their headings from their bodies.
import ./cells { cell_of, is_nil, read_column, unmarked }
import ./documents { Passage }
import ./grids { grid_of }
import ./hints { scale_in, sign_in, year_in }
import ./lines { Stretch, is_delimited, is_filler }
import ./rows { has_figure_cell }

// A delimited table is one of tabs or bars, and not of aligned spaces.
pub data Table { head: List<List<Passage>>, body: List<List<Passage>>, is_delimited: Bool }

// Rows with no figure after their first cell aren't a table. They may be a list with tabs in it.
// Tables that were copied together from one sheet are parted where new headings begin.
pub fn tables_in(lines: [Stretch]) -> List<Table> {
  var tables = List<Table>(), rows = List<List<Passage>>(), body_end = 0, follows_blank = false
  delimited = lines.any(line => is_delimited(line.text))
  for cells in grid_of(lines) {
    if cells.all(cell => cell.text.is_empty()) { follows_blank = true }
    if is_filler(cells) { continue }

    row = cells.map(cell_of)
    if has_figure_cell(row, is_over_others: rows.is_empty() and lines.size > 1)
        or (body_end > 0 and row[1..].any(cell => is_nil(cell))) {
      (body_end, follows_blank) = (rows.size + 1, false)
    } else if body_end > 0 and starts_table(row, follows_blank) {
      tables.push(table_of(rows[..body_end], delimited))
      rows.remove_range(0, body_end)
      body_end = 0
    }

    rows.push(row)
  }

  if body_end > 0 or not tables.is_empty() { tables.push(table_of(rows, delimited)) }
  tables
}

// "Staff 2010 1995" is a row of amounts, unless a blank row sets it apart.
fn starts_table(row: List<Passage>, follows_blank: Bool) -> Bool {
  (corner, headings) = (row[0].text, row[1..])
  has_corner = corner.is_empty() or scale_in(corner) is not none or sign_in(corner) is not none
  (follows_blank or has_corner)
    and headings.any(it => year_in(it.text) is not none or scale_in(it.text) is not none)
    and not headings.any(it => it.numbers().any(number => number.is_figure()))
}

fn table_of(rows: [List<Passage>], delimited: Bool) -> Table {
  first_figures = rows.find_where(
    row => has_figure_cell(row, is_over_others: row == rows[0] and rows.size > 1)
  ) else rows.size

  // A row such as "Assets", which has only its label or dashes, goes with the figures under it.
  head_size = 1 + (rows[..first_figures].find_last_where(is_heading_row) else -1)
  var body: List<List<Passage>> = rows[head_size..]
  for column in 1..rows[0].size { read_column(edit body, column) }

  Table { head: rows[..head_size], body, is_delimited: delimited }
}

fn is_heading_row(row: List<Passage>) -> Bool {
  row[1..].any(cell => not cell.text.is_empty() and not is_nil(unmarked(cell)))
}
