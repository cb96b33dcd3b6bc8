// Rows of figures that look a little like headings, or like prose.
import json
import test_tabs { BrowserTab, css }
import ../reading/documents { lay_out }
import ../reading/pastes { tidy }
import ../reading/spots { spots_in }
import ../testing/drafts { spot_of, title }
import ../testing/papers { tagged_as_offered }
import ../testing/steps { open_draft, select, use_version }
import ./corrections { correct }
import ./revisions { revise }
import ./signing { standing_of }
import ./suggestions { suggest }
import ./workpapers { Workpaper }

// Says what the form offers each of these figures, and tags it so.
fn accept_offers(tab: BrowserTab, figures: [Text]) -> List<Text> {
  var offers = List<Text>()
  for figure in figures {
    select(tab, figure)
    offers.push(["Concept", "Currency", "Scale", "Date"].map(field => tab.value(field)).join(" "))
    tab.press_in("Concept", "enter")
  }

  offers
}

test "a first row with footnote marks is a row, whose tags go with its units and year"
    with test_tabs {
  (year, mark) = each(("2026", "*"), ("2026", "¹"), ("2026*", "*"))
  draft = "{title}\n| €m | {year} | 2025 |\n| Interest | 50{mark} | 40{mark} |\n| Fees | 21 | 18 |"
  tab = open_draft(draft)
  expect accept_offers(tab, ["50", "40"])
    == ["Interest EUR millions 2026-12-31", "Interest EUR millions 2025-12-31"]
  expect use_version(tab, draft.replace("€m", "£bn")) == ["Interest, 50", "Interest, 40"]

  tab.click("Undo")
  tab.click(css("thead .mark", text: "2026"))
  tab.type("If the draft is wrong, it should read", "2024")
  tab.click("Correct the draft")
  expect tab.is_visible("This needs tagging again: Interest, 50.")
}

const regions = """
  €m                2026    2025
  Europe              50      40
  U.S.                21       –
  Asia..........       5       4
  Fees rose.  They were €76m.
  """

test "a row of aligned spaces may have a label that ends in a full stop" with test_tabs {
  tab = open_draft("{title}\n{regions}")
  expect tab.texts(css(".report p")) == ["Fees rose. They were €76m."]
  expect accept_offers(tab, ["21", "–", "5", "4"]) == [
    "U.S. EUR millions 2026-12-31",
    "U.S. EUR millions 2025-12-31",
    "Asia EUR millions 2026-12-31",
    "Asia EUR millions 2025-12-31",
  ]
  expect use_version(tab, "{title}\n{regions.replace("€m ", "£bn")}")
    == ["U.S., 21", "U.S., –", "Asia, 5", "Asia, 4"]
}

// Says what each figure in a table's cells is offered, once the paste has been mended.
fn offers_in(pasted: Str) -> List<Text> {
  draft = tidy("{title}\n{pasted}")
  spots = spots_in(draft)
  spots.values().filter(spot => spot.setting is :cell(_)).map(spot => {
    entry = suggest(spot, spots, Workpaper { draft })
    "{entry.concept}: {spot.number.numeral.digits} {entry.scale.name} {entry.date?.year else 0}"
  })
}

fn expect_tags_go_with_units(pasted: Str) {
  paper = tagged_as_offered(Workpaper { draft: tidy("{title}\n{pasted}") })
  expect revise(paper, paper.draft.replace("$m ", "$bn")).paper.tags.is_empty()
}

// Each has its digits at the "@".
const marked: List<Text> = [
  "@*", "@ ***", "@\\*", "@†", "@‡", "@§", "@#", "@¹", "@²,³", "@⁽¹⁾", "@ (a)", "@[a]", "*@", "_@_",
  "(a) @", "(@)*", "$(@)¹", "\\$@", "US\\$@", "\\$@\\*", "(\\$@)", "@bps", "@ bps", "+@bps",
  "@ bp*", "@pp", "@x",
]

test "however a row's figures are marked, it's read the same first as further down" {
  (mark, edge) = (each(marked), each("\t", " | ", "      "))
  odd = "Interest{edge}{mark.replace("@", "50")}{edge}{mark.replace("@", "40")}"
  (head, plain) = ("$m {edge}2026{edge}2025", "Fees{edge}21{edge}18")
  interest: List<Text> = ["Interest: 50 millions 2026", "Interest: 40 millions 2025"]
  fees: List<Text> = ["Fees: 21 millions 2026", "Fees: 18 millions 2025"]
  expect offers_in("{head}\n{plain}\n{odd}") == fees + interest
  expect offers_in("{head}\n{odd}\n{plain}") == interest + fees
  expect offers_in("{head}\n{odd}") == interest
  expect offers_in("{head}\n{plain}\n\n{odd}") == fees + interest
  expect_tags_go_with_units("{head}\n{odd}\n{plain}")
}

test "numbered footnotes, marked dashes and doubtful signs don't make a heading of a first row" {
  cell = each("50 (1)", "50(1)", "50[^1]", "50^1", "–*", "-\\$50")
  (odd, plain) = ("Interest\t{cell}", "Fees\t21")
  for draft in ["€m\t2026\n{odd}\n{plain}", "€m\t2026\n{plain}\n{odd}"] {
    expect lay_out(draft) is [:grid(found)] and found.head.size == 1
  }
}

test "under a table's headings, basis points are figures whatever their label is" {
  label = each("", "Margin on loans (€m)")
  expect lay_out("€m\t2026\n{label}\t215bps\nFees\t21") is [:grid(found)] and found.head.size == 1
}

test "a heading with a mark, or a shift in basis points, is still a heading" {
  head = each(
    "€m\t2026*\t2025¹",
    "€m\t2026 (1)\t2025 (a)",
    "\t€000*\t(€000)",
    "€m\t9M*\t9M*",
    "€m\tRestated (1)\t6 months*",
    "€m\t100bps\t−100bps",
    "\t100bps\t−100bps",
    "Shift\t+100bps\t−100bps",
    "\t2026\t\n€m\t+100bps\t−100bps",
  )
  expect lay_out("{head}\nFees\t21\t18") is [:grid(found)] and found.body.size == 1
}

// The labels are 24 characters wide, up to where the first column starts.
table Label  | text: Str                 | concept: Str {
  plain      | "Europe"                  | "Europe"
  initials   | "U.S."                    | "U.S."
  company    | "  Acme Inc."             | "Acme Inc."
  lower_case | "of which U.K."           | "Of which U.K."
  leader     | "Asia.........."          | "Asia"
  spaced     | "Asia . . . . ."          | "Asia"
  apart      | "Asia   ........"         | "Asia"
  ellipses   | "Asia………"                 | "Asia"
  both       | "U.S........"             | "U.S."
  version    | "Basel 3.1......"         | "Basel 3.1"
  short_form | "Acme Inc. ....."         | "Acme Inc."
  reaching   | "Asia..................." | "Asia"
}

table Above   | text: Str {
  nothing     | ""
  blank_line  | "\n"
  sub_heading | "Income:\n"
}

// A first figure of four digits fills its column, and so comes right after a leader that reaches
// it.
data Row { above: Above, label: Label, first: u16?, second: u8? }

test "whatever its labels end in, each figure of aligned spaces is in its own row and column" (
  rows: List<Row>,
) {
  var pasted = "{"$m".pad_end(24)}2026    2025", expected = List<Text>()
  for row in rows.filter(it => it.first is not none or it.second is not none) {
    // A table that goes on after a break is given the years above it only if it has every column.
    drawn = if row.above == :nothing { row.first } else { some(row.first else 0) }
    first = drawn.map(it => it % 1900)
    second = row.second
    label = "{row.label.text}{" ".repeat(24 - row.label.text.char_count())}"
    pasted.add("\n{row.above.text}{label}{(first.map(it => "{it}") else "").pad_start(4)}")
    pasted.add((second.map(it => "{it}") else "–").pad_start(8))
    if first is some(it) { expected.push("{row.label.concept}: {it} millions 2026") }
    expected.push("{row.label.concept}: {second else 0} millions 2025")
  }

  expect (pasted, offers_in(pasted)) == (pasted, expected)
  expect_tags_go_with_units(pasted)
}

test "a row that ends in a full stop may have a figure's parts in cells of their own" {
  pasted = "$m          2026      2025\nU.S.      $   21    (   18  )\nof U.K.       5*        +4"
  expect offers_in(pasted) == [
    "U.S.: 21 millions 2026",
    "U.S.: 18 millions 2025",
    "Of U.K.: 5 millions 2026",
    "Of U.K.: 4 millions 2025",
  ]
  expect tidy(pasted).contains("$21") and tidy(pasted).contains("(18)")
}

test "a sentence with two spaces after it is still prose, beside a table or not" {
  prose = each(
    "Fees rose.  They were €76m.",
    "Fees rose a lot.  €76m.",
    "Fees rose a lot.  76 were new.",
    "Fees rose.  76",
    "1.  €5m\n2.  €7m",
    "Good news!  Fees were up in all\nIt rose.  €5\nbn of it was new.",
  )
  grid = "€m                2026    2025\nEurope              50      40"
  expect offers_in(prose) == [] and offers_in("{grid}\n{prose}") == offers_in(grid)
}

test "a leader doesn't take a figure's decimal point" {
  spot = spots_in("$m        2026\nFees.... .45").values()[1]
  expect spot.number.text == ".45" and spot.setting is :cell(cell) and cell.label == "Fees"
}

test "tags stay with a row whose leader grows, or whose figure is corrected to a longer one" {
  paper = tagged_as_offered(Workpaper { draft: "{title}\n{regions}" })
  expect revise(paper, paper.draft.replace("....  ", "......")).losses() == []

  spot = spot_of(paper.draft, "21")
  revision = correct(paper, spot.number, "2,100,000") else panic("it was refused")
  expect revision.paper.read_facts().count(fact => fact.is_in_table) == 6
}
