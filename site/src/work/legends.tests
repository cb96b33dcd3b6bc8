// A table's units and year may be given by one of its rows, or by a line above or under it.
import test_tabs { BrowserTab }
import ../steps { open_draft, rewrite, select, tag_as, tally, use_version }
import ./offers { title }

fn tag_in_millions(tab: BrowserTab, figure: Str, date: Str = "2026-12-31") {
  select(tab, figure)
  tab.type("Currency", "EUR")
  tab.type("Scale", "Millions")
  tab.type("Date", date)
  tab.press_in("Concept", "enter")
}

// Tags the table's 21 and the sentence's €21 million, which are exact.
fn open_fees(draft: Str) -> BrowserTab {
  tab = open_draft(draft)
  tag_in_millions(tab, "21")
  tag_as(tab, "€21 million", "Fees")
  expect tally(tab) == "0 0 0 1"
  tab
}

fn with_fees(grid: Str) -> Text { "{title}\n{grid}\n\nFees were €21 million." }

const head = "| | 2026 | 2025 |"
const fees = "| Fees | 21 | 18 |"

test "a tag goes with the units in the row above it, but not with their wording" with test_tabs {
  draft = with_fees("{head}\n| (€ millions) | | |\n{fees}")
  tab = open_fees(draft)
  for units in ["(£ thousands)", "(€ thousands)", "(£ millions)"] {
    expect use_version(tab, draft.replace("(€ millions)", units)) == ["Fees, 21"]
    expect tally(tab) == "0 0 0 0" and tab.is_visible("Facts (1)")
    tab.click("Undo")
  }

  expect use_version(tab, draft.replace("(€ millions)", "(in € millions)")) == []
  expect use_version(tab, draft.replace("| 21 |", "| 22 |")) == []
}

test "so it does with a line under its table, or further above" with test_tabs {
  (grid, was, now) = each(
    ("{head}\n{fees}\nAmounts in € millions.", "€ millions.", "£ thousands."),
    (
      "All amounts are in euros.\nIncome\n| millions | 2026 | 2025 |\n{fees}",
      "euros",
      "US dollars",
    ),
  )
  draft = with_fees(grid)
  expect use_version(open_fees(draft), draft.replace(was, now)) == ["Fees, 21"]
}

test "a row's units don't reach the rows above it" with test_tabs {
  draft = with_fees("{head}\n| Interest | 50 | 40 |\n| Balance sheet (€m) | | |\n{fees}")
  tab = open_fees(draft)
  tag_in_millions(tab, "50")
  expect use_version(tab, draft.replace("(€m)", "(£bn)")) == ["Fees, 21"]
  expect tab.is_visible("Facts (2)")
}

test "a tag goes with the year in the row above it" with test_tabs {
  draft = "{title}\n| €m | Amount |\n| Interest | 21 |\n| 2025 | |\n| Fees | 18 |"
  tab = open_draft(draft)
  tag_in_millions(tab, "21")
  tag_in_millions(tab, "18", date: "2025-12-31")
  expect use_version(tab, draft.replace("2025", "2024")) == ["Fees, 18"]

  tab.click("Undo")
  rewrite(tab, "2025", "2024")
  expect tab.is_visible("This needs tagging again: Fees, 18.") and tab.is_visible("Facts (1)")
}
