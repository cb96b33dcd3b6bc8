// A table's units and year may be given by one of its rows, or by a line above or under it.
import test_tabs { BrowserTab }
import time
import ../reading/spots { spots_in }
import ../rules/examples { year_end }
import ../rules/facts { Basis, Currency, Span }
import ../testing/drafts { spot_of, the_77, title }
import ../testing/steps { accept_offers, open_draft, rewrite, select, tag_as, tally, use_version }
import ./corrections { correct }
import ./revisions { revise }
import ./tags { Tag }
import ./workpapers { Workpaper }

fn tag_in_millions(tab: BrowserTab, figure: Str, date: Str = "2026-12-31") {
  select(tab, figure)
  tab.type("Currency", "EUR")
  tab.type("Scale", "Millions")
  tab.type("Date", date)
  tab.press_in("Concept", "enter")
}

// Tags the table's 21 and the sentence's €21 million, which are exact.
fn open_fees(draft: Str) -> BrowserTab {
  tab = open_draft(draft)
  tag_in_millions(tab, "21")
  tag_as(tab, "€21 million", "Fees")
  expect tally(tab) == "0 0 0 1"
  tab
}

fn with_fees(grid: Str) -> Text { "{title}\n{grid}\n\nFees were €21 million." }

const head = "| | 2026 | 2025 |"
const fees = "| Fees | 21 | 18 |"

test "a tag goes with the units in the row above it, but not with their wording" with test_tabs {
  draft = with_fees("{head}\n| (€ millions) | | |\n{fees}")
  tab = open_fees(draft)
  for units in ["(£ thousands)", "(€ thousands)", "(£ millions)"] {
    expect use_version(tab, draft.replace("(€ millions)", units)) == ["Fees, 21"]
    expect tally(tab) == "0 0 0 0" and tab.is_visible("Facts (1)")
    tab.click("Undo")
  }

  expect use_version(tab, draft.replace("(€ millions)", "(in € millions)")) == []
  expect use_version(tab, draft.replace("| 21 |", "| 22 |")) == []
}

test "so it does with a line under its table, or further above" with test_tabs {
  (grid, was, now) = each(
    ("{head}\n{fees}\nAmounts in € millions.", "€ millions.", "£ thousands."),
    (
      "All amounts are in euros.\nIncome\n| millions | 2026 | 2025 |\n{fees}",
      "euros",
      "US dollars",
    ),
  )
  draft = with_fees(grid)
  expect use_version(open_fees(draft), draft.replace(was, now)) == ["Fees, 21"]
}

test "a row's units don't reach the rows above it" with test_tabs {
  draft = with_fees("{head}\n| Interest | 50 | 40 |\n| Balance sheet (€m) | | |\n{fees}")
  tab = open_fees(draft)
  tag_in_millions(tab, "50")
  expect use_version(tab, draft.replace("(€m)", "(£bn)")) == ["Fees, 21"]
  expect tab.is_visible("Facts (2)")
}

test "a tag goes with the year in the row above it" with test_tabs {
  draft = "{title}\n| €m | Amount |\n| Interest | 21 |\n| 2025 | |\n| Fees | 18 |"
  tab = open_draft(draft)
  tag_in_millions(tab, "21")
  tag_in_millions(tab, "18", date: "2025-12-31")
  expect use_version(tab, draft.replace("2025", "2024")) == ["Fees, 18"]

  tab.click("Undo")
  rewrite(tab, "2025", "2024")
  expect tab.is_visible("This needs tagging again: Fees, 18.") and tab.is_visible("Facts (1)")
}

table Money | sign: Str | name: Str {
  euros     | "€"       | "euros"
  pounds    | "£"       | "GBP"
  dollars   | "US$"     | "US dollars"
  rupees    | "Rs "     | "rupees"
}

table Size  | short: Str | word: Str {
  thousands | "’000"     | "thousands"
  millions  | " mn"      | "millions"
  billions  | "bn"       | "billions"
}

// What one row or line says, which may be nothing.
data Stated { money: Money?, size: Size? }

fn Stated.text(self, is_reworded: Bool) -> Text {
  if is_reworded {
    "Stated in {@size?.word else "full"} of {@money?.name else "money"}"
  } else {
    "Amounts {@money?.sign else ""}{@size?.short else ""}".replace("  ", " ").trim()
  }
}

// The places that may give the 77 its units, from the top of the draft down.
type Where = far_line | near_line | corner | far_row | near_row | later_row | under | later_line
data Drawn { said: [Stated; 8], has_gap: Bool, has_tabs: Bool }

fn Drawn.draft(self, is_reworded: Bool = false) -> Text {
  [far_line, near_line, corner, far_row, near_row, later_row, under, later_line] =
    @said.map(it => it.text(is_reworded)) else panic("there are eight")
  rows = [
    "{corner}|2026", "{far_row}|", "Tax|1", "{near_row}|", "Loans over $1 billion|", "Rent (A$k)|2",
    "Fees|77", "{later_row}|", "Costs|3",
  ].map(row => if @has_tabs { row.replace("|", "\t") } else { "|{row}|" })
  gap = if @has_gap { "It cost ¥5 trillion.\nIncome\n" } else { "" }
  note = if is_reworded { " Unaudited." } else { "" }
  "{title}\n{far_line}.\n{near_line}.{note}\n{gap}{rows.join("\n")}\n{under}.\n{later_line}."
}

// The owner's rule, for a currency or for a scale. `names` says which places give one.
fn must_drop(changed: Where, names: [Bool]) -> Bool {
  match changed {
    :corner | :near_row => true
    :far_row => not names[Int(Where.near_row)]
    :near_line | :under => not names[Int(Where.corner)]
    :far_line => not names[Int(Where.corner)] and not names[Int(Where.near_line)]
    :later_row | :later_line => false
  }
}

// Tags the 77 alone.
fn with_77(draft: Str, basis: Basis = year_end) -> Workpaper {
  var paper = Workpaper { draft }
  paper.tag(the_77(draft).number.at, Tag { concept: "Fees", basis, scale: :millions })
  paper
}

fn drops_77(before: Str, after: Str) -> Bool { revise(with_77(before), after).dropped.size == 1 }

test "wherever units are given, a tag is dropped just if those that reach it change" (
  drawn: Drawn,
  other: (Money, Size),
) {
  for place in Where.all {
    said = drawn.said[Int(place)]
    var changed = copy drawn
    if said.size is some(size) and size != other.1 {
      changed.said[Int(place)] = Stated { ..said, size: other.1 }
      expect (place, drops_77(drawn.draft(), changed.draft()))
        == (place, must_drop(place, drawn.said.map(it => it.size is not none)))
    }

    if said.money is some(money) and money != other.0 {
      changed.said[Int(place)] = Stated { ..said, money: other.0 }
      must = must_drop(place, drawn.said.map(it => it.money is not none))

      // The form's offer may come from a line above too, and then a change to that drops the tag.
      may = (place == :near_line and not drawn.has_gap)
        or (place is :near_line | :far_line and said.size is not none)
      if must or not may {
        expect (place, drops_77(drawn.draft(), changed.draft())) == (place, must)
      }
    }
  }
}

test "however the units around a table are reworded, its tags stay" (drawn: Drawn) {
  expect not drops_77(drawn.draft(), drawn.draft(is_reworded: true))
}

// Each has a figure of 77, and something at its "@" that's changed.
test "a tag doesn't outlast units or a year that stand in a less usual place" {
  (layout, was, now) = each(
    ("@\t2026\nFees\t77", "¥m", "Rs m"),
    ("@\t2026\nFees\t77", "EURm", "EURbn"),
    ("@\t2026\t2026 US$m\nFees\t77\t1", "€m", "£m"),
    ("@\t€m\nFees\t77", "2025", "2024"),
    ("\t2026\n\t@\nFees\t77", "(€000)", "(£000)"),
    ("€m\t2026\nTax\t1\nAssets\t@\nFees\t77", "€bn", "€000"),
    ("€m\t2026\nTax\t1\nLoans over £1m (@)\t\nFees\t77", "€bn", "€m"),
    ("€m\tAmount\nTax\t1\n@\t\nAssets (€m)\t\nFees\t77", "FY2025", "FY2024"),
    ("€m\tAmount\nTax\t1\n@ EUR\t\nFees\t77", "2025", "2024"),
    ("\t2026\n@\t\nTax\t1\n\nFees\t77", "(€m)", "(£m)"),
    ("\t2026\nFees\t77\nAmounts in @\t", "€m", "£m"),
    ("\t2026\nFees\t77\nAmounts in @\t\n€m\t2025\nTax\t1", "€m", "£m"),
    ("\t2026\nFees\t77\n\n1 Amounts in @, for 12 months.", "€m", "£m"),
    ("\t2026\nFees\t77\nShares in thousands, and amounts in @.", "millions", "billions"),
    ("\t2026\nFees\t77\nAmounts in @, translated from USD.", "€m", "£m"),
    ("In @.\nRatios are in per cent.\nIncome\n\t2026\nFees\t77", "millions", "thousands"),
    ("In @.\n\nUS$m\t2026\nTax\t1\n\nmillions\t2026\nFees\t77", "euros", "pounds"),
    ("            2026\n@\nAssets\nFees          77", "(€)", "(£)"),
    ("            2026\nFees          77\nAmounts in @.", "€m", "£m"),
    ("In @ dollars.\n$m\t2026\nFees\t77", "Canadian", "Australian"),
    ("In @ millions.\nWe lend in dollars too.\nIncome\n\t2026\nFees\t77", "€", "£"),
    ("€m\t2026\nTax\t1\n(@)\t\nFees\t€77", "€m", "£m"),
    ("In @.\nWe lent €5m in dollars.\nIncome\nmillions\t2026\nFees\t77", "euros", "pounds"),
    ("It came to @5 million:\n\t2026\nFees\t77", "€", "£"),
  )

  (before, after) = ("{title}\n{layout.replace("@", was)}", "{title}\n{layout.replace("@", now)}")
  expect drops_77(before, after) and not drops_77(before, "{before}\nOutlook")
}

test "a tag stays when a change gives it no other units or year" {
  (layout, was, now) = each(
    ("\t2026\nFees\t77\nFees were @.", "€21 million", "£21 thousand"),
    ("\t2026\nFees\t77\nFees were @.", "21 million euros", "2000 pounds"),
    ("\t2026\nFees\t77\nWe lent €5m in @.", "dollars", "pounds"),
    ("€m\t2026\n@Fees\t77", "", "Income (€m) for 2026\t\n"),
    ("€m\t2026\nTax\t1\n@\t\nFees\t77", "Loans over €1 million", "Loans over £2 billion"),
    ("€m\tAmount\nTax\t1\n@\t\nFees\t77", "2025", "Year ended 31 December 2025"),
    ("@\t2026\nTax\t1\nMargin\t77%", "€m", "£bn"),
    ("\t2026\nFees\t77\n\n@\t2026\nTax\t1", "€m", "£bn"),
    ("In @.\n€m\t2026\nTax\t1\n\nIncome\n€m\t2026\nFees\t77", "€m", "£bn"),
  )
  expect not drops_77("{title}\n{layout.replace("@", was)}", "{title}\n{layout.replace("@", now)}")
}

test "a bare $ is the tag's own dollar" {
  (code, is_kept) = each(("USD", true), ("CAD", false))
  draft = each("@\t2026\nFees\t77", "\t2026\n(@)\t\nFees\t77")
  paper = with_77(draft.replace("@", "$m"), basis: Basis { ..year_end, currency: Currency(code) })
  expect revise(paper, draft.replace("@", "US$m")).dropped.is_empty() == is_kept
}

test "when a row's year changes, a tag stays just if the new period is its own" {
  (was, now) = (each("2025", "2205", "Restated"), each(2024, 2026))
  (year, month, span) = (each(2024, 2025, 2026), each(3, 12), each(Span.year, Span.three_months))
  basis = Basis { ..year_end, span, date: time.Date.of(year, month, 31) else panic("no date") }
  paper = with_77("{title}\n€m\tAmount\nTax\t1\n{was}\t\nFees\t77", basis: basis)

  // With no year in its row, the 77 was for the report's own.
  stays = (year, month, span) == (now, 12, Span.year) or (was != "2025" and now == 2026)
  expect revise(paper, paper.draft.replace(was, "{now}")).dropped.is_empty() == stays
  if spots_in(paper.draft).values().first_where(it => it.number.text == was) is some(spot) {
    expect correct(paper, spot.number, "{now}")?.dropped.is_empty() == stays
  }
}

test "a correction drops a tag if it changes its units, even from one amount" {
  (grid, was, now) = each(
    ("\t2026\n(€000)\t\nFees\t77", "(€000)", "(£000)"),
    ("\t2026\nFees\t77\nAmounts in €000.", "€000", "£000"),
    ("€m\t2026\nTax\t1\nIn €00\t\nFees\t77", "€00", "€000"),
  )
  paper = with_77("{title}\n{grid}")
  spot = spot_of(paper.draft, was)
  expect correct(paper, spot.number, now)?.losses() == ["Fees, 77"]
}

test "a figure that a correction takes out of its table's columns loses its tag" {
  paper = with_77("{title}\n€m           2026\nU.S.    7,777,777")
  spot = spots_in(paper.draft).values().last() else panic("gone")
  expect correct(paper, spot.number, "7")?.losses() == ["Fees, 7,777,777"]
}

test "an amount directly above a table gives it units, which a new version watches" with test_tabs {
  draft = "{title}\nLoans were £5 million.\n{head}\n{fees}"
  tab = open_draft(draft)
  expect accept_offers(tab, ["21"]) == ["Fees GBP millions 2026-12-31"]
  amount = each("£6 million", "£5 billion", "€5 million")
  expect use_version(tab, draft.replace("£5 million", amount))
    == if amount == "£6 million" { [] } else { ["Fees, 21"] }
}

test "a table that goes on after a blank line shares its units, and their changes" with test_tabs {
  draft = "{title}\n| €m | 2026 | 2025 |\n{fees}\n\n| Tax | 5 | 4 |"
  tab = open_draft(draft)
  expect accept_offers(tab, ["21", "18", "5", "4"]) == [
    "Fees EUR millions 2026-12-31",
    "Fees EUR millions 2025-12-31",
    "Tax EUR millions 2026-12-31",
    "Tax EUR millions 2025-12-31",
  ]

  expect use_version(tab, draft.replace(fees, "| (€ millions) | | |\n{fees}")) == []
  for version in [
    draft.replace(fees, "| (€ thousands) | | |\n{fees}"),
    draft.replace("€m", "€bn"),
  ] {
    tab.click("Undo")
    expect use_version(tab, version) == ["Fees, 21", "Fees, 18", "Tax, 5", "Tax, 4"]
  }
}
