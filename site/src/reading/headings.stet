// Finds the headings that a table's column stands under. One that spans several columns is pasted
// above the first of them, with blanks after it.
import ./documents { Passage }
import ./tables { Table }

// `column` is the one that the cell was pasted in.
pub data Heading { cell: Passage, column: Int }

// Returns one for each row of the head. A paste can't show which cells were merged, so any blank
// above the last row stands under the nearest heading on its left. The labels' column has none.
pub fn headings_over(found: Table, column: Int) -> List<Heading> {
  List.filled_by(found.head.size, i => {
    row = found.head[i]
    nearest = if found.is_delimited and i < found.head.size - 1 {
      row[1..column + 1].find_last_where(cell => not cell.text.is_empty()).map(it => it + 1)
    } else {
      none
    }

    Heading { cell: row[nearest else column], column: nearest else column }
  })
}

// The ways to read a column's headings, in the order that they count. Its own come first, and then
// each merged one, from the nearest. That's read with those before it, as "30 June" needs the
// "2025" under it, and then alone, as "Total" is the group only with no other word.
pub fn readings_of(headings: [Heading], column: Int) -> List<List<Passage>> {
  var readings: List<List<Passage>> = [cells_in(headings, column, column)]
  for left in reverse 1..column {
    if headings.any(it => it.column == left) {
      readings.append([cells_in(headings, left, column), cells_in(headings, left, left)])
    }
  }

  readings
}

fn cells_in(headings: [Heading], first: Int, last: Int) -> List<Passage> {
  headings.filter(it => first <= it.column <= last).map(it => it.cell)
}
