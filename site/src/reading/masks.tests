// A row's label may have an amount in it, which says nothing about the units of the row's figures.
import test_tabs
import ../testing/drafts { title }
import ../testing/steps { open_draft, select, sheet }
import ../work/columns { rest_of_column }
import ../work/suggestions { suggest }
import ../work/workpapers { Workpaper }
import ./spots { spots_in }

const deposits = """
  | €m | 2026 |
  | Current accounts | 500 |
  | Deposits over €100,000 | 300 |
  | Loans above $1 billion | 7 |
  | Ordinary shares of 25 pence each | 12 |
  | Dividends paid (€0.50 per share) | 26 |
  | Assets (€bn) | 9.1 |
  | Audit fees (€000) | 45 |
  | Earnings per share | 1.25 |
  """

test "a column is tagged in its table's units, but for rows with units alone" with test_tabs {
  tab = open_draft("{title}\n{deposits}")
  select(tab, "300")
  expect tab.value("Scale") == "millions" and tab.value("Currency") == "EUR"

  select(tab, "500")
  tab.click("Tag 7 more in this column too")
  expect sheet(tab).map(row => row.money())
    == [
      "500000000", "300000000", "7000000", "12000000", "26000000", "9100000000", "45000", "1.25",
    ].map(amount => "{amount} EUR")
}

// Each has an amount at its "@".
table Wording | text: Str {
  at_end      | "Loans over @"
  at_start    | "@ notes"
  in_range    | "Loans of 10-@"
  in_middle   | "Shares of @ each"
  in_brackets | "Dividends (@)"
  per_share   | "Dividends (@ per share)"
  twice       | "Dividends of @ (2025: @) Per Share"
}

table Money  | before: Str | after: Str {
  bare       | ""          | ""
  euro       | "€"         | ""
  dollar     | "$"         | ""
  us_dollar  | "US$"       | ""
  escaped    | "\\$"       | ""
  code       | "CHF "      | ""
  code_last  | ""          | " USD"
  yen        | "¥"         | ""
  in_words   | ""          | " US dollars"
  euro_cents | ""          | " euro cents"
}

const sizes: List<Text> = [
  "25", "0.50", "100,000", "100 000", "2000", "25p", "25 pence", "5m", "1.5 billion", "2,5 million",
]

// What a label's own units come to in a table of £ millions.
table Own   | text: Str         | meaning: Str {
  absent    | ""                | "GBP millions"
  billions  | " (€bn)"          | "EUR billions"
  thousands | " (€000)"         | "EUR thousands"
  quoted    | " (US$’000)"      | "USD thousands"
  pence     | ", in pence"      | "GBP cents"
  ratio     | " (%)"            | "% ones"
  per_share | ": EPS per share" | "GBP ones"
}

// The ways for a table to be in £ millions. Each starts with a row of 1.
const tops: List<Text> = [
  "£m\t2026\nFees\t1",
  "\t2026 £m\nFees\t1",
  "In millions of pounds:\n\t2026\nFees\t1",
  "£m\t2026\nTax\t5\n\nFees\t1",
]

// The units of the draft's last figure, in its own form and then by tagging its column.
fn units_of_last(draft: Str) -> List<Text> {
  (paper, spots) = (Workpaper { draft }, spots_in(draft))
  [.., first, last] = spots.values().filter(it => it.setting is :cell(_)) else panic("no cells")
  model = suggest(first, spots, paper).tag() else panic("the first row has no offer")
  tags = [suggest(last, spots, paper).tag()].filter_map(it => it)
    + rest_of_column(first, model, spots, paper).map(it => it.1)
  tags.map(tag => "{tag.basis.currency} {tag.scale.name}")
}

test "whatever amount a label has, its row is in its own units alone, or else in its table's" (
  wording: Wording,
  money: Money,
  own: Own,
  pick: u8,
) {
  amount = "{money.before}{sizes[Int(pick) % sizes.size]}{money.after}"
  if amount == "2000" { return }  // That's a year.

  for top in tops {
    draft = "{title}\n{top}\n{wording.text.replace("@", amount)}{own.text}\t77"
    expect (draft, units_of_last(draft)) == (draft, ["{own.meaning}", "{own.meaning}"])
  }
}

test "a row with an amount in its label can tag the rest of its column" {
  label = each("Deposits over €100,000", "Loans above $1 billion", "Dividends (5p per share)")
  expect units_of_last("{title}\n£m\t2026\n{label}\t1\nFees\t77")
    == ["GBP millions", "GBP millions"]
}

test "a note's number or a year isn't an amount, and leaves the units after it alone" {
  (label, meaning) = each(
    ("Earnings (1) per share", "GBP ones"),
    ("Dividend for 2025 per share", "GBP ones"),
    ("Tier 1 EUR bn", "EUR billions"),
    ("Loans at 31 December 2025 USD", "USD millions"),
  )
  expect units_of_last("{title}\n{tops[0]}\n{label}\t77") == ["{meaning}", "{meaning}"]
}
