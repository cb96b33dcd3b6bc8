// Which lines of aligned spaces are rows, though their labels end as a sentence does.
import test_tabs { css }
import ../testing/drafts { spot_of, title }
import ../testing/papers { expect_tags_go_with_units, offers_in, tagged_as_offered }
import ../testing/steps { accept_offers, open_draft, use_version }
import ../work/corrections { correct }
import ../work/revisions { revise }
import ../work/workpapers { Workpaper }
import ./pastes { tidy }
import ./spots { spots_in }

const regions = """
  €m                2026    2025
  Europe              50      40
  U.S.                21       –
  Asia..........       5       4
  Fees rose.  They were €76m.
  """

test "a row of aligned spaces may have a label that ends in a full stop" with test_tabs {
  tab = open_draft("{title}\n{regions}")
  expect tab.texts(css(".report p")) == ["Fees rose. They were €76m."]
  expect accept_offers(tab, ["21", "–", "5", "4"]) == [
    "U.S. EUR millions 2026-12-31",
    "U.S. EUR millions 2025-12-31",
    "Asia EUR millions 2026-12-31",
    "Asia EUR millions 2025-12-31",
  ]
  expect use_version(tab, "{title}\n{regions.replace("€m ", "£bn")}")
    == ["U.S., 21", "U.S., –", "Asia, 5", "Asia, 4"]
}

// The labels are 24 characters wide, up to where the first column starts.
table Label  | text: Str                 | concept: Str {
  plain      | "Europe"                  | "Europe"
  initials   | "U.S."                    | "U.S."
  company    | "  Acme Inc."             | "Acme Inc."
  lower_case | "of which U.K."           | "Of which U.K."
  leader     | "Asia.........."          | "Asia"
  spaced     | "Asia . . . . ."          | "Asia"
  apart      | "Asia   ........"         | "Asia"
  ellipses   | "Asia………"                 | "Asia"
  both       | "U.S........"             | "U.S."
  version    | "Basel 3.1......"         | "Basel 3.1"
  short_form | "Acme Inc. ....."         | "Acme Inc."
  reaching   | "Asia..................." | "Asia"
}

table Above   | text: Str {
  nothing     | ""
  blank_line  | "\n"
  sub_heading | "Income:\n"
}

// A first figure of four digits fills its column, and so comes right after a leader that reaches
// it.
data Row { above: Above, label: Label, first: u16?, second: u8? }

test "whatever its labels end in, each figure of aligned spaces is in its own row and column" (
  rows: List<Row>,
) {
  var pasted = "{"$m".pad_end(24)}2026    2025", expected = List<Text>()
  for row in rows.filter(it => it.first is not none or it.second is not none) {
    // A table that goes on after a break is given the years above it only if it has every column.
    drawn = if row.above == :nothing { row.first } else { some(row.first else 0) }
    first = drawn.map(it => it % 1900)
    second = row.second
    label = "{row.label.text}{" ".repeat(24 - row.label.text.char_count())}"
    pasted.add("\n{row.above.text}{label}{(first.map(it => "{it}") else "").pad_start(4)}")
    pasted.add((second.map(it => "{it}") else "–").pad_start(8))
    if first is some(it) { expected.push("{row.label.concept}: {it} millions 2026") }
    expected.push("{row.label.concept}: {second else 0} millions 2025")
  }

  expect (pasted, offers_in(pasted)) == (pasted, expected)
  expect_tags_go_with_units(pasted)
}

test "a row that ends in a full stop may have a figure's parts in cells of their own" {
  pasted = "$m          2026      2025\nU.S.      $   21    (   18  )\nof U.K.       5*        +4"
  expect offers_in(pasted) == [
    "U.S.: 21 millions 2026",
    "U.S.: 18 millions 2025",
    "Of U.K.: 5 millions 2026",
    "Of U.K.: 4 millions 2025",
  ]
  expect tidy(pasted).contains("$21") and tidy(pasted).contains("(18)")
}

test "a sentence with two spaces after it is still prose, beside a table or not" {
  prose = each(
    "Fees rose.  They were €76m.",
    "Fees rose a lot.  €76m.",
    "Fees rose a lot.  76 were new.",
    "Fees rose.  76",
    "1.  €5m\n2.  €7m",
    "Good news!  Fees were up in all\nIt rose.  €5\nbn of it was new.",
  )
  grid = "€m                2026    2025\nEurope              50      40"
  expect offers_in(prose) == [] and offers_in("{grid}\n{prose}") == offers_in(grid)
}

test "a leader doesn't take a figure's decimal point" {
  spot = spots_in("$m        2026\nFees.... .45").values()[1]
  expect spot.number.text == ".45" and spot.setting is :cell(cell) and cell.label == "Fees"
}

test "tags stay with a row whose leader grows, or whose figure is corrected to a longer one" {
  paper = tagged_as_offered(Workpaper { draft: "{title}\n{regions}" })
  expect revise(paper, paper.draft.replace("....  ", "......")).losses() == []

  spot = spot_of(paper.draft, "21")
  revision = correct(paper, spot.number, "2,100,000") else panic("it was refused")
  expect revision.paper.read_facts().count(fact => fact.is_in_table) == 6
}
