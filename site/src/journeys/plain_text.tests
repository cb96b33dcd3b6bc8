// A report in plain text, with footnote marks, dot leaders and spaced thousands, taken through the
// page from paste to spreadsheet.
import test_tabs
import ../testing/drafts { title }
import ../testing/steps { accept_offers, checks_listed, declare_sum, open_draft, sheet, tag_column }

with test_tabs

const results = """
  €m                2026     2025
  Interest        1,249*   1,100*
  Acme Inc.           21        –
  Total.......     1,271    1,110

  Interest was 1 249 million EUR (2025: €1.1 billion).
  """

test "tagged as offered, the interest is exact, and the sum is a conflict for last year alone" {
  set_time_limit(120s)
  tab = open_draft("{title}\n{results}")
  for figure in ["1,249", "1,100"] { tag_column(tab, figure, 2) }

  expect accept_offers(tab, ["1 249 million EUR", "€1.1 billion"])
    .all(it => it.starts_with("Interest "))
  declare_sum(tab, "Total", ["Interest", "Acme Inc."])
  expect checks_listed(tab).sorted()
    == ["= Interest 2025", "= Interest 2026", "≈ Total, as a sum 2026", "≠ Total, as a sum 2025"]

  rows = sheet(tab)
  expect rows.size == 8
  expect rows.count(row => row.date == "2026-12-31" and row.result == "Rounding") == 4
  expect rows.count(row => row.date == "2025-12-31" and row.result == "Conflict") == 4
}
