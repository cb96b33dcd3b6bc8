// A heading that spans several columns is pasted above the first of them, with blanks after it.
import test_tabs { css }
import ../rules/amounts { Scale }
import ../rules/examples { year_end }
import ../rules/facts { Span, segment_label }
import ../rules/sums { Breakdown }
import ../testing/drafts { half_year, spot_of, title, with_bars_or_tabs }
import ../testing/papers { checks_in, periods_in, tagged_as_offered }
import ../testing/steps { declare_breakdown, open_draft, rewrite, select, tally }
import ../work/corrections { correct }
import ../work/explanations { explain }
import ../work/revisions { revise }
import ../work/suggestions { suggest }
import ../work/tags { Tag }
import ../work/workpapers { Workpaper }
import ./spots { Spot, spots_in }

const by_span = """
  | | Three months ended 30 June | | Six months ended 30 June | |
  |-|-|-|-|-|
  | €m | 2026 | 2025 | 2026 | 2025 |
  | Fees | 11 | 12 | 21 | 23 |
  """

const by_segment = """
  | | Retail | | Commercial | | Group | |
  |-|-|-|-|-|-|-|
  | €m | 2026 | 2025 | 2026 | 2025 | 2026 | 2025 |
  | Fees | 11 | 12 | 13 | 14 | 24 | 29 |
  """

const by_year = """
  | | 2026 | | | 2025 | | |
  |-|-|-|-|-|-|-|
  | €m | Retail | Commercial | Total | Retail | Commercial | Total |
  | Fees | 11 | 13 | 24 | 12 | 14 | 29 |
  """

const by_business = """
  | | Retail | Commercial | | |
  |-|-|-|-|-|
  | €m | Banking | Banking | Central | Total |
  | Fees | 11 | 12 | 13 | 36 |
  """

const by_units = """
  | | US$m | | £bn | |
  |-|-|-|-|-|
  | | 2026 | 2025 | 2026 | 2025 |
  | Loans | 1,300 | 1,200 | 1.0 | 0.9 |
  """

const two_parts = Breakdown { whole: none, parts: ["Retail", "Commercial"] }

fn as_offered(grid: Str, above: Str = title, breakdown: Breakdown = two_parts) -> Workpaper {
  tagged_as_offered(Workpaper { draft: "{above}\n{grid}", breakdowns: [breakdown] })
}

fn segments_in(paper: Workpaper) -> List<Text> {
  paper.read_facts().map(fact => segment_label(fact.subject.segment))
}

test "a merged heading gives its span to each of its years" {
  paper = as_offered(each(with_bars_or_tabs(by_span)), above: half_year)
  expect periods_in(paper) == [
    "3 months to 30 Jun 2026",
    "3 months to 30 Jun 2025",
    "6 months to 30 Jun 2026",
    "6 months to 30 Jun 2025",
  ]
  expect checks_in(paper) == []
}

test "segments above years, or years above segments, give one breakdown for each year" {
  paper = as_offered(each(with_bars_or_tabs(by_segment) + with_bars_or_tabs(by_year)))
  expect checks_in(paper)
    == ["≠ Fees added up, Year to 31 Dec 2025", "= Fees added up, Year to 31 Dec 2026"]
  expect explain(paper.checks()[0]).starts_with("The parts add up to 26 million,")
}

test "a column's own segment, or its Total, comes before the heading on its left" {
  three_parts = Breakdown { whole: none, parts: ["Retail", "Commercial", "Central"] }
  paper = as_offered(each(with_bars_or_tabs(by_business)), breakdown: three_parts)
  expect segments_in(paper) == ["Retail", "Commercial", "Central", "Group"]
}

test "a merged heading gives its currency and its scale" {
  facts = as_offered(each(with_bars_or_tabs(by_units))).read_facts()
  expect facts.map(fact => "{fact.subject.basis.currency} {fact.scale.name}")
    == ["USD millions", "USD millions", "GBP billions", "GBP billions"]
}

test "a new version that changes a merged heading drops the tags in all its columns" {
  spans = as_offered(each(with_bars_or_tabs(by_span)), above: half_year)
  march = spans.draft.replace("Three months ended 30 June", "Three months ended 31 March")
  expect revise(spans, march).losses() == ["Fees, 11", "Fees, 12"]
}

test "so does a new version or a correction that changes a merged year" {
  paper = as_offered(each(with_bars_or_tabs(by_year)))
  year = spot_of(paper.draft, "2025").number
  for revision in [
    some(revise(paper, paper.draft.replace("2025", "2024"))),
    correct(paper, year, "2024"),
  ] {
    expect revision?.losses() == ["Fees in Retail, 12", "Fees in Commercial, 14", "Fees, 29"]
  }
}

table Length | text: Str      | span: Span {
  quarter    | "Three months" | :three_months
  half       | "Six months"   | :six_months
  whole      | "Year"         | :year
}

table Business | text: Str    | segment: Str {
  retail       | "Retail"     | "Retail"
  commercial   | "Commercial" | "Commercial"
  group        | "Group"      | ""
  total        | "Total"      | ""
}

table Money | text: Str | code: Str | scale: Scale {
  euros     | "€m"      | "EUR"     | :millions
  pounds    | "£bn"     | "GBP"     | :billions
  dollars   | "US$k"    | "USD"     | :thousands
}

type Year = Int where 2022 <= it <= 2025

// What one heading says, which may be nothing.
data Said { length: Length?, year: Year?, business: Business?, money: Money? }

fn Said.text(self) -> Text {
  year = @year.map(it => "{it}")
  "{@business?.text else ""} {@length?.text else ""} {year else ""} {@money?.text else ""}".trim()
}

fn Said.before(self, other: Said) -> Said {
  Said {
    length: @length else other.length,
    year: @year else other.year,
    business: @business else other.business,
    money: @money else other.money,
  }
}

// A merged heading, and the last row's heading for each of its columns but the first. That one has
// the merged heading as its own.
data Merged { top: Said, others: [Said?; 2] }
type Drawn = List<Merged> where it.size <= 4

// Each column's two heading cells, what they mean together, and which merged heading it's under.
data Column { top: Text, bottom: Text, meant: Said, under: Int }

fn columns_of(drawn: [Merged]) -> List<Column> {
  var columns = List<Column>()
  for under, merged in drawn.filter(it => not it.top.text().is_empty()) {
    columns.push(Column { top: merged.top.text(), bottom: "", meant: merged.top, under })
    for own in merged.others.filter_map(it => it) {
      columns.push(Column { top: "", bottom: own.text(), meant: own.before(merged.top), under })
    }
  }

  columns
}

// The figures count up from 100. They're in Central's section, so that the group has to be named.
fn paper_of(columns: [Column], has_tabs: Bool) -> Workpaper {
  rows = [
    ["", "Notes"] + columns.map(it => it.top),
    ["", "Other"] + columns.map(it => it.bottom),
    ["Fees", ""] + List.filled_by(columns.size, i => "{100 + i}"),
  ]

  lines = rows.map(row => if has_tabs { row.join("\t") } else { "| {row.join(" | ")} |" })
  Workpaper {
    draft: "{title}\nCentral\n{lines.join("\n")}",
    breakdowns: [Breakdown { whole: none, parts: ["Retail", "Commercial", "Central"] }],
  }
}

fn figures_of(spots: Map<Int, Spot>) -> List<Spot> {
  spots.values().filter(spot => spot.setting is :cell(_))
}

test "a column is offered what its own heading says, and then what the one that spans it says" (
  drawn: Drawn,
  has_tabs: Bool,
) {
  columns = columns_of(drawn)
  paper = paper_of(columns, has_tabs)
  spots = spots_in(paper.draft)
  figures = figures_of(spots)
  expect figures.size == columns.size

  for i, column in columns {
    entry = suggest(figures[i], spots, paper)
    expect entry.segment == (column.meant.business?.segment else "Central")
    if column.meant.length is some(length) { expect entry.span == length.span }
    if column.meant.year is some(year) {
      expect "{entry.date else panic("no date")}" == "{year}-12-31"
    }

    if column.meant.money is some(money) {
      expect entry.currency == money.code and entry.scale == money.scale
    }
  }
}

test "whichever merged heading is reworded, just the tags in its columns are dropped" (
  drawn: Drawn,
  has_tabs: Bool,
) {
  columns = columns_of(drawn)
  var paper = paper_of(columns, has_tabs)
  for spot in figures_of(spots_in(paper.draft)) {
    paper.tag(spot.number.at, Tag { concept: "Fees", basis: year_end, scale: :ones })
  }

  for first in columns.filter(it => not it.top.is_empty()) {
    reworded =
      columns.map(it => if it == first { Column { ..it, top: "{it.top} restated" } } else { it })
    lost = List.filled_by(columns.size, i => i).filter(i => columns[i].under == first.under)
    expect revise(paper, paper_of(reworded, has_tabs).draft).losses()
      == lost.map(i => "Fees, {100 + i}")
  }
}

// Says what each figure is offered, for a table whose rows have their cells between bars.
fn offers(rows: [Str], above: Str = title) -> List<Text> {
  grid = rows.map(row => "|{row}|").join("\n")
  as_offered(grid, above).read_facts().map(it => "{it.subject.name()}, {it.subject.basis.label()}")
}

test "a merged day and month go with each year, and a column's own year or date comes first" {
  expect offers([
    "|Quarter to 31 March||Year to 30 June 2026||",
    "€m|2026|2025||2024|15 May 2023",
    "Fees|1|2|3|4|5",
  ])
    == [
      "Fees, 3 months to 31 Mar 2026 · EUR",
      "Fees, 3 months to 31 Mar 2025 · EUR",
      "Fees, Year to 30 Jun 2026 · EUR",
      "Fees, Year to 30 Jun 2024 · EUR",
      "Fees, Year to 15 May 2023 · EUR",
    ]
}

test "neither the corner nor a heading in the last row spans a blank" {
  expect offers(["Retail||Commercial", "€m|2026|2026", "Fees|1|2"])[0] == "Fees, {in_2026}"
  expect offers(["|2026|", "€m|Retail|", "Fees|1|2"])[1] == "Fees, {in_2026}"
  expect offers(["€m|Retail|", "Fees|1|2"])[1] == "Fees, {in_2026}"
}

const in_2026 = "Year to 31 Dec 2026 · EUR"

test "of two merged headings, the one that starts nearer comes first" {
  rows = ["|Group|||", "|Retail||Commercial|", "€m|2025|2026|2025|2026", "Fees|1|2|3|4"]
  expect offers(rows)[3] == "Fees in Commercial, {in_2026}"
}

test "a merged Total is the group, whatever is under it" {
  rows = ["|Total|", "€m|2025|2026 restated", "Fees|1|2"]
  expect offers(rows, above: "{title}\nRetail")[1] == "Fees, {in_2026}"
}

test "a blank in a table of aligned spaces stands under nothing" {
  lines = [
    "           Retail          Commercial",
    "€m           2026    2025        2026    2025",
    "Fees            1       2           3       4",
  ]
  expect segments_in(as_offered(lines.join("\n"))) == ["Retail", "Group", "Commercial", "Group"]
}

test "a row of tabs that stops short still spans the last columns" {
  expect segments_in(as_offered("\tRetail\n€m\t2026\t2025\nFees\t1\t2")) == ["Retail", "Retail"]
}

test "tags follow their columns when these trade places under a merged heading" {
  paper = as_offered("\tRetail\t\n€m\t2026\t2025\nFees\t1\t2")
  revision = revise(paper, "{title}\n\tRetail\t\n€m\t2025\t2026\nFees\t3\t4")
  expect periods_in(revision.paper) == ["Year to 31 Dec 2025", "Year to 31 Dec 2026"]
}

test "correcting a merged heading's months, units or segment drops the tags in all its columns" {
  (heading, was, now) =
    each(("6 months", "6", "9"), ("€000", "€000", "£000"), ("Region 1", "1", "2"))
  regions = Breakdown { whole: none, parts: ["Region 1", "Region 2"] }
  paper = as_offered(
    "\tOther\t{heading}\t\n\tActual\tActual\tPlan\nFees (€)\t7\t8\t9",
    breakdown: regions,
  )
  losses =
    correct(paper, spot_of(paper.draft, was).number, now)?.losses() else panic("it was refused")
  expect losses.map(it => it.cut_last(' ').1 else "").filter(it => it is "8" | "9") == ["8", "9"]
}

test "a tag that was saved as its column used to be offered stays as it is" {
  var paper = as_offered(by_span, above: half_year)
  paper.tags[paper.tags.keys()[3]].basis.span = :three_months
  revision = revise(paper, "{paper.draft}\nOutlook")
  expect revision.paper.tags == paper.tags
  expect checks_in(revision.paper) == ["≠ Fees, 3 months to 30 Jun 2025"]
}

test "a table with merged years is tagged as offered, and a corrected year drops its three tags"
    with test_tabs {
  grid = "\t2026\t\t\t2025\t\t\n€m\tRetail\tCommercial\tTotal\tRetail\tCommercial\tTotal"
  tab = open_draft("{title}\n{grid}\nFees\t11\t13\t24\t12\t14\t29")
  declare_breakdown(tab, "Group = Retail + Commercial")
  select(tab, "11")
  for year in ["2026", "2025"] {
    for segment in ["Retail", "Commercial", ""] {
      expect tab.value("Date") == "{year}-12-31" and tab.value("Segment") == segment
      tab.press("enter")
    }
  }

  expect tally(tab) == "1 0 0 1"
  expect tab.texts(css(".explanation"))[0].starts_with("The parts add up to 26 million,")

  rewrite(tab, "2025", "2024")
  expect tally(tab) == "0 0 0 1" and tab.is_visible("Facts (3)")
}
