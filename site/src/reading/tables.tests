// Which of a table's first rows are headings, and which are figures that look a little like them.
import test_tabs { css }
import ../testing/drafts { title }
import ../testing/papers { expect_tags_go_with_units, offers_in }
import ../testing/steps { accept_offers, open_draft, use_version }
import ./documents { lay_out }

test "a first row with footnote marks is a row, whose tags go with its units and year"
    with test_tabs {
  (year, mark) = each(("2026", "*"), ("2026", "¹"), ("2026*", "*"))
  draft = "{title}\n| €m | {year} | 2025 |\n| Interest | 50{mark} | 40{mark} |\n| Fees | 21 | 18 |"
  tab = open_draft(draft)
  expect accept_offers(tab, ["50", "40"])
    == ["Interest EUR millions 2026-12-31", "Interest EUR millions 2025-12-31"]
  expect use_version(tab, draft.replace("€m", "£bn")) == ["Interest, 50", "Interest, 40"]

  tab.click("Undo")
  tab.click(css("thead .mark", text: "2026"))
  tab.type("If the draft is wrong, it should read", "2024")
  tab.click("Correct the draft")
  expect tab.is_visible("This needs tagging again: Interest, 50.")
}

// Each has its digits at the "@".
const marked: List<Text> = [
  "@*", "@ ***", "@\\*", "@†", "@‡", "@§", "@#", "@¹", "@²,³", "@⁽¹⁾", "@ (a)", "@[a]", "*@", "_@_",
  "(a) @", "(@)*", "$(@)¹", "\\$@", "US\\$@", "\\$@\\*", "(\\$@)", "@bps", "@ bps", "+@bps",
  "@ bp*", "@pp", "@x",
]

test "however a row's figures are marked, it's read the same first as further down" {
  (mark, edge) = (each(marked), each("\t", " | ", "      "))
  odd = "Interest{edge}{mark.replace("@", "50")}{edge}{mark.replace("@", "40")}"
  (head, plain) = ("$m {edge}2026{edge}2025", "Fees{edge}21{edge}18")
  interest: List<Text> = ["Interest: 50 millions 2026", "Interest: 40 millions 2025"]
  fees: List<Text> = ["Fees: 21 millions 2026", "Fees: 18 millions 2025"]
  expect offers_in("{head}\n{plain}\n{odd}") == fees + interest
  expect offers_in("{head}\n{odd}\n{plain}") == interest + fees
  expect offers_in("{head}\n{odd}") == interest
  expect offers_in("{head}\n{plain}\n\n{odd}") == fees + interest
  expect_tags_go_with_units("{head}\n{odd}\n{plain}")
}

test "numbered footnotes, marked dashes and doubtful signs don't make a heading of a first row" {
  cell = each("50 (1)", "50(1)", "50[^1]", "50^1", "–*", "-\\$50")
  (odd, plain) = ("Interest\t{cell}", "Fees\t21")
  for draft in ["€m\t2026\n{odd}\n{plain}", "€m\t2026\n{plain}\n{odd}"] {
    expect lay_out(draft) is [:grid(found)] and found.head.size == 1
  }
}

test "under a table's headings, basis points are figures whatever their label is" {
  label = each("", "Margin on loans (€m)")
  expect lay_out("€m\t2026\n{label}\t215bps\nFees\t21") is [:grid(found)] and found.head.size == 1
}

test "a heading with a mark, or a shift in basis points, is still a heading" {
  head = each(
    "€m\t2026*\t2025¹",
    "€m\t2026 (1)\t2025 (a)",
    "\t€000*\t(€000)",
    "€m\t9M*\t9M*",
    "€m\tRestated (1)\t6 months*",
    "€m\t100bps\t−100bps",
    "\t100bps\t−100bps",
    "Shift\t+100bps\t−100bps",
    "\t2026\t\n€m\t+100bps\t−100bps",
  )
  expect lay_out("{head}\nFees\t21\t18") is [:grid(found)] and found.body.size == 1
}
