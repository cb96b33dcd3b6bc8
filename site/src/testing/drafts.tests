// What the tests' drafts have in common, and ways to find a number in one.
import ../reading/spots { Spot, spots_in }

pub const title = "Results for the year ended 31 December 2026"
pub const half_year = "Results for the six months ended 30 June 2026"
pub const this_year = "Year to 31 Dec 2026"
pub const last_year = "Year to 31 Dec 2025"

// The first number that's printed so.
pub fn spot_of(draft: Str, printed: Str) -> Spot {
  spots_in(draft).values().first_where(it => it.number.text == printed) else panic("it's not there")
}

// A draft that's built from parts has a 77 in the figure that its test is about.
pub fn the_77(draft: Str) -> Spot {
  [spot] = spots_in(draft).values().filter(it => it.number.text.contains("77"))
    else panic("there isn't just one 77")
  spot
}

// A table that's written with bars, and the same table with tabs.
pub fn with_bars_or_tabs(grid: Str) -> List<Text> {
  rows = grid.lines().filter(line => not line.starts_with("|-"))
  ["{grid}", rows.map(row => row[1..row.size - 1].replace("|", "\t")).join("\n")]
}
