// A heading that spans several columns is pasted above the first of them, with blanks after it.
import ../reading/spots { spots_in }
import ../rules/facts { segment_label }
import ../rules/sums { Breakdown }
import ./corrections { correct }
import ./explanations { explain }
import ./offers { checks_in, periods_in, tagged_as_offered, title, with_bars_or_tabs }
import ./revisions { revise }
import ./workpapers { Workpaper }

const by_span = """
  | | Three months ended 30 June | | Six months ended 30 June | |
  |-|-|-|-|-|
  | €m | 2026 | 2025 | 2026 | 2025 |
  | Fees | 11 | 12 | 21 | 23 |
  """

const by_segment = """
  | | Retail | | Commercial | | Group | |
  |-|-|-|-|-|-|-|
  | €m | 2026 | 2025 | 2026 | 2025 | 2026 | 2025 |
  | Fees | 11 | 12 | 13 | 14 | 24 | 29 |
  """

const by_year = """
  | | 2026 | | | 2025 | | |
  |-|-|-|-|-|-|-|
  | €m | Retail | Commercial | Total | Retail | Commercial | Total |
  | Fees | 11 | 13 | 24 | 12 | 14 | 29 |
  """

const by_business = """
  | | Retail | Commercial | | |
  |-|-|-|-|-|
  | €m | Banking | Banking | Central | Total |
  | Fees | 11 | 12 | 13 | 36 |
  """

const by_units = """
  | | US$m | | £bn | |
  |-|-|-|-|-|
  | | 2026 | 2025 | 2026 | 2025 |
  | Loans | 1,300 | 1,200 | 1.0 | 0.9 |
  """

const half_year = "Results for the six months ended 30 June 2026"
const two_parts = Breakdown { whole: none, parts: ["Retail", "Commercial"] }

fn as_offered(grid: Str, above: Str = title, breakdown: Breakdown = two_parts) -> Workpaper {
  tagged_as_offered(Workpaper { draft: "{above}\n{grid}", breakdowns: [breakdown] })
}

fn segments_in(paper: Workpaper) -> List<Text> {
  paper.read_facts().map(fact => segment_label(fact.subject.segment))
}

test "a merged heading gives its span to each of its years" {
  paper = as_offered(each(with_bars_or_tabs(by_span)), above: half_year)
  expect periods_in(paper) == [
    "3 months to 30 Jun 2026",
    "3 months to 30 Jun 2025",
    "6 months to 30 Jun 2026",
    "6 months to 30 Jun 2025",
  ]
  expect checks_in(paper) == []
}

test "segments above years, or years above segments, give one breakdown for each year" {
  paper = as_offered(each(with_bars_or_tabs(by_segment) + with_bars_or_tabs(by_year)))
  expect checks_in(paper)
    == ["≠ Fees added up, Year to 31 Dec 2025", "= Fees added up, Year to 31 Dec 2026"]
  expect explain(paper.checks()[0]).starts_with("The parts add up to 26 million,")
}

test "a column's own segment, or its Total, comes before the heading on its left" {
  three_parts = Breakdown { whole: none, parts: ["Retail", "Commercial", "Central"] }
  paper = as_offered(each(with_bars_or_tabs(by_business)), breakdown: three_parts)
  expect segments_in(paper) == ["Retail", "Commercial", "Central", "Group"]
}

test "a merged heading gives its currency and its scale" {
  facts = as_offered(each(with_bars_or_tabs(by_units))).read_facts()
  expect facts.map(fact => "{fact.subject.basis.currency} {fact.scale.name}")
    == ["USD millions", "USD millions", "GBP billions", "GBP billions"]
}

test "a new version that changes a merged heading drops the tags in all its columns" {
  spans = as_offered(each(with_bars_or_tabs(by_span)), above: half_year)
  march = spans.draft.replace("Three months ended 30 June", "Three months ended 31 March")
  expect revise(spans, march).losses() == ["Fees, 11", "Fees, 12"]
}

test "so does a new version or a correction that changes a merged year" {
  paper = as_offered(each(with_bars_or_tabs(by_year)))
  year = spots_in(paper.draft)[paper.draft.find_bytes("2025") else panic("it's gone")].number
  for revision in [
    some(revise(paper, paper.draft.replace("2025", "2024"))),
    correct(paper, year, "2024"),
  ] {
    expect revision?.losses() == ["Fees in Retail, 12", "Fees in Commercial, 14", "Fees, 29"]
  }
}
