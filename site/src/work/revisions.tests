import time
import ../rules/examples { year_end }
import ../rules/facts { Basis, Span }
import ../rules/sums { Breakdown }
import ../testing/drafts { spot_of }
import ./corrections { correct }
import ./sample

// Tags each figure with its own text, revises the draft, and says where each tag went.
fn moves(before: Str, after: Str) -> List<Text> {
  var paper = Workpaper { draft: before }
  for at, spot in spots_in(before) {
    if not spot.number.is_label {
      paper.tag(at, Tag { concept: spot.number.text, basis: year_end, scale: :ones })
    }
  }

  revision = revise(paper, after)
  facts = revision.paper.facts(spots_in(after))
  expect facts.size + revision.dropped.size == paper.tags.size
  facts.map(fact => "{fact.subject.concept}>{fact.printed}")
}

test "the same draft keeps every tag where it is" {
  revision = revise(sample.workpaper, sample.draft)
  expect revision.paper == sample.workpaper and revision.losses() == []
}

test "a tag follows its sentence, even if the number changes" {
  expect moves(
    "Fees were €1bn and tax €2m.",
    "We had 9 branches. Fees were €990m and tax €2m. Good.",
  ) == ["€1bn>€990m", "€2m>€2m"]
}

test "a tag is dropped if its sentence now says something else" {
  expect moves(
    "Fees were €5m in 2026.",
    each("Costs were €5m in 2026.", "Fees were €5m in 2025.", "Fees were €5,000,000 in 2026."),
  ) == []
}

const grid = "€m\t2026\t2025\nFees\t1\t2\nTax\t3\t4"

test "a cell's tag follows its row and its column" {
  expect moves(grid, "€m\t2025\t2026\nTax\t4\t30\nNew\t5\t6\nFees\t2\t1")
    == ["4>4", "3>30", "2>2", "1>1"]
  expect moves(grid, "€m\t2027\t2026\nFees\t7\t1\nTax\t8\t3") == ["1>1", "3>3"]
}

expect moves(grid, grid.replace("€m", each("€bn", "£m"))) == []

test "tags stay with their own section, and aren't guessed among twins" {
  expect moves("Retail\nFees\t1\nTrade\nFees\t2", "Trade\nFees\t3") == ["2>3"]
  expect moves("Retail\nFees\t1", "Retail banking\nFees\t1") == ["1>1"]
  expect moves("Other\t1\nOther\t2", "Other\t3") == []
  expect moves("Other\t1\nOther\t2", "Other\t3\nOther\t4") == ["1>3", "2>4"]
}

test "a tag doesn't follow a figure into a sign that its currency doesn't have" {
  expect moves("Fees were $5m.", "Fees were ¥5m.") == []
  expect moves("Fees were 5m.", "Fees were $5m.") == []
  expect moves("Fees were $5m.", "Fees were $6m.") == ["$5m>$6m"]
  expect moves("Fees were €5m.", "Fees were 5m.") == []
}

test "a tag that was on no number is listed as dropped, in the draft's order" {
  var paper = Workpaper { draft: "Fees were 5." }
  paper.tag(10, Tag { concept: "Fees", basis: year_end, scale: :ones })
  paper.tag(2, Tag { concept: "Tax", basis: year_end, scale: :ones })
  expect revise(paper, "Costs were 5.").losses() == ["Tax, on no number", "Fees, 5"]
}

type Concept = fees | tax | costs
type Section = retail | trade
data Line { section: Section, concept: Concept, is_row: Bool }

fn draft_of(lines: Map<Line, u8>) -> Text {
  lines
    .map((line, amount) => {
      name = line.concept.name
      "# {line.section.name}\n{if line.is_row { "{name}\t{amount}" } else { "Our {name} came to {amount}." }}"
    })
    .join("\n")
}

test "however lines are moved, changed, added or cut, a tag stays with its own" (
  before: Map<Line, u8>,
  after: Map<Line, u8>,
) {
  var paper = Workpaper { draft: draft_of(before) }
  (starts, new_starts) = (spots_in(paper.draft).keys(), spots_in(draft_of(after)).keys())
  for at in starts {
    paper.tag(at, Tag { concept: "{at}", basis: year_end, scale: :ones })
  }

  revision = revise(paper, draft_of(after))
  for i, line in before.keys() {
    to = revision.carried.get(starts[i])
    if after.keys().find(line) is some(same) {
      expect to == new_starts[same]
    } else if new_starts.find_where(at => at == to) is some(other) {
      // Only a line that has moved to another section, word for word, can take it.
      moved = after.keys()[other]
      expect moved == Line { ..line, section: moved.section } and after[moved] == before[line]
    }
  }
}

test "a tag is dropped if its year or its scale has changed, though not right beside it" {
  (before, after) = each(
    ("Fees were €5m and €4m in 2026 and 2025.", "Fees were €6m and €5m in 2027 and 2026."),
    ("Fees were €5m at Dec. 31, 2026.", "Fees were €4m at Dec. 31, 2025."),
    ("In millions.\nUnaudited.\n\t2026\nFees\t1", "In thousands.\nUnaudited.\n\t2026\nFees\t1,200"),
  )
  expect moves(before, after) == []
}

test "rows that are worded alike don't swap tags when they swap places" {
  (retail, trade) = ("Retail\nResults\nFees\t1\n", "Trade\nResults\nFees\t2\n")
  expect moves("{retail}{trade}", "{trade}{retail}").all(it => it is "1>1" | "2>2")
}

test "wherever a figure's year or units are given, changing them costs it its tag" {
  (layout, was, now) = each(
    ("Fees were €77m and €4m in @ and 2020.", "2026", "2027"),
    ("Fees were €77m, up 4%, at Dec. 31, @.", "2026", "2027"),
    ("In @ U.S. Treasury fees were €77m.", "2026", "2027"),
    ("Fees and tax were €77m and €4m in @.", "Spain", "Italy"),
    ("Fees of €77 to 80 @ are likely.", "billion", "million"),
    ("Fees of 77 to 80 @ are likely.", "EUR", "GBP"),
    ("In @. Unaudited.\n\t2026\nFees\t77", "millions", "thousands"),
    ("In @.\n\t2026\nTax\t1\n\nOur fees:\n\t2026\nFees\t77", "millions", "thousands"),
    ("In millions of @:\n\t2026\nFees\t77", "euros", "dollars"),
    ("€m\t@\nTax\t1\n\nFees\t77", "2026", "2027"),
    ("@\t2026\nTax\t1\n\nFees\t77", "€m", "€bn"),
    ("€m      @\nIncome\nFees      77", "2026", "2027"),
  )

  (before, after) = (layout.replace("@", was), layout.replace("@", now))
  expect moves(before, "A new line.\n{before}").any(it => it.contains("77"))
  expect not moves(before, after).any(it => it.contains("77"))
}

test "however twins are reordered, added or cut, a tag never goes to another's amount" (
  before: Set<u8>,
  after: Set<u8>,
  is_row: Bool,
) {
  [earlier, later] = [before, after].map(amounts => amounts.keys()
      .map(it => if is_row { "Other\t{it % 8}" } else { "Fees were {it % 8}." }))
    else return
  (was, now) = (Set.of(earlier).keys(), Set.of(later).keys())
  for move in moves(was.join("\n"), now.join("\n")) {
    (from, to) = (move.cut('>').0, move.cut('>').1 else "")
    expect from == to or not (now.any(it => it.contains(from)) or was.any(it => it.contains(to)))
  }
}

// They may have moved, or a mix-up may have been mended.
expect moves("Other\t1\nOther\t2\nOther\t3", "Other\t2\nOther\t1\nOther\t3") == ["3>3"]

// The analyst is asked for the sign of those in the first list, and not of those in the second.
const asked: List<Text> = ["(€7m)", "(€8m)", "(€9)m"]
const unasked: List<Text> = ["€7m", "−€7m", "€(7)m", "(−€7m)"]

test "a tag follows a rewritten figure only if both are asked about, or neither is" {
  (was, now) = (each(asked + unasked), each(asked + unasked))
  var paper = Workpaper { draft: "The loss was {was}." }
  number = spots_in(paper.draft).values()[0].number
  paper.tag(number.at, Tag { concept: "Loss", basis: year_end, scale: :ones, is_reversed: true })

  for revision in [some(revise(paper, "The loss was {now}.")), correct(paper, number, now)] {
    expect revision?.losses() == if asked.has(was) == asked.has(now) { [] } else { ["Loss, {was}"] }
  }
}

test "a sign that the analyst chose is never turned over by a rewritten figure" {
  (was, now) = each(("€7m", "€(7)m"), ("€(7)m", "€7m"))
  expect moves("It was ({was} in all).", "It was ({now} in all).") == []
  expect moves("It was ({was} in all).", "It was ({was.replace("7", "8")} in all).").size == 1
}

table Title | text: Str                                        | span: Span         | year: Int | day: Str {
  plain     | "Results for the year ended 31 December 2026"    | :year              | 2026      | "12-31"
  reworded  | "Proof of 8 January 2027\nYear to Dec. 31, 2026" | :year              | 2026      | "12-31"
  bare_date | "Results as at 31 December 2026"                 | :year              | 2026      | "12-31"
  next_year | "Results for the year ended 31 December 2027"    | :year              | 2027      | "12-31"
  september | "Results for the year ended 30 September 2026"   | :year              | 2026      | "09-30"
  quarter   | "Results for the three months ended 31 December 2026" | :three_months | 2026      | "12-31"
  half      | "H1 2027 results"                                | :six_months        | 2027      | "06-30"
  bare_year | "Annual report 2027"                             | :year              | 2027      | "12-31"
}

// What a figure's own words leave out of its period comes from the title.
table Body   | text: Str {
  silent     | "Profit was €77m."
  with_span  | "Profit for the quarter was €77m."
  with_year  | "Profit in 2024 was €77m."
  under_year | "€m\t2024\nProfit\t77"
  with_date  | "Profit to 15 June 2024 was €77m."
  under_date | "€m\tYear to 15 June 2024\nProfit\t77"
}

fn period_meant(title: Title, body: Body) -> Basis {
  match body {
    :silent => period(title.span, "{title.year}-{title.day}")
    :with_span => period(:three_months, "{title.year}-{title.day}")
    :with_year | :under_year => period(title.span, "2024-{title.day}")
    :with_date | :under_date => period(:year, "2024-06-15")
  }
}

fn period(span: Span, date: Str) -> Basis {
  Basis { ..year_end, span, date: time.Date.parse(date) else panic("that's no date") }
}

test "whatever a title becomes, a tag is kept just if its figure's period stays, or becomes its own" {
  (was, now, body) = (each(Title.all), each(Title.all), each(Body.all))
  (earlier, later) = (period_meant(was, body), period_meant(now, body))
  for basis in [earlier, later, Basis { ..later, span: :nine_months }] {
    var paper = Workpaper { draft: "{was.text}\nHighlights\n{body.text}" }
    at = spots_in(paper.draft).keys().last() else panic("there's no figure")
    paper.tag(at, Tag { concept: "Profit", basis, scale: :millions })

    revision = revise(paper, "{now.text}\nHighlights\n{body.text}")
    expect revision.dropped.is_empty() == (earlier == later or basis == later)
  }
}

// A date that's flagged as unreadable isn't part of the wording, but it still gives a year.
expect moves("Fees at 31.12.2026 were €5m.", "Fees at 31.12.2027 were €5m.") == []

// Tags the draft's last number as this segment's Costs, while Retail and Commercial are known.
fn costs_in(segment: Segment, draft: Str) -> Workpaper {
  var paper = Workpaper {
    draft,
    breakdowns: [Breakdown { whole: none, parts: ["Retail", "Commercial"] }],
  }

  at = spots_in(draft).keys().last() else panic("there's no figure")
  paper.tag(at, Tag { concept: "Costs", basis: year_end, scale: :millions, segment })
  paper
}

// Each heading, with the segment that it gives.
const headings: List<(Text, Segment)> = [
  ("Retail", "Retail"), ("Retail banking", "Retail"), ("Commercial", "Commercial"),
  ("Consumer", none), ("Group", none), ("Retail and Commercial", none),
]

test "whatever a heading becomes, a tag is kept just if its segment stays, or becomes its own" {
  ((was, earlier), (now, later)) = (each(headings), each(headings))
  segment = each(some("Retail"), some("Commercial"), some("Other"), none)
  for body in ["Costs were €7m.", "€m\t2026\nCosts\t7"] {
    paper = costs_in(segment, "Results\n{was}\n{body}")
    revision = revise(paper, "Results\n{now}\n{body}")
    expect revision.paper.tags.values()
      == if earlier == later or later == segment { paper.tags.values() } else { [] }
  }
}

test "a heading doesn't move a figure whose own words give its segment, and nor does a title" {
  draft = each(
    "Results\n@\nRetail costs were €7m.",
    "Results\n@\n€m\tTotal\nCosts\t7",
    "Results\n@\n€m\t2026\nRetail\t7",
    "@ results\nCosts were €7m.",
  )
  paper = costs_in("Other", draft.replace("@", "Retail"))
  expect revise(paper, draft.replace("@", "Commercial")).losses() == []
}

test "a Total stops being the group's when its table loses its segments' rows" {
  paper = costs_in(none, "Results\nRetail\n€m\t2026\nCommercial\t3\nTotal\t7")
  expect revise(paper, paper.draft.replace("Commercial", "Rent")).losses() == ["Costs, 7"]
}

test "correcting a number in a segment's name drops the tags that it gave a segment" {
  draft = each(
    "Region 1 costs were €7m.",
    "Results\n# Region 1\nCosts were €7m.",
    "€m\t2026\nRegion 1\t7",
  )
  (segment, losses) = each((some("Region 1"), 1), (some("Region 2"), 0))
  var paper = costs_in(segment, draft)
  paper.declare_breakdown(Breakdown { whole: none, parts: ["Region 1", "Region 2"] })
  one = spot_of(draft, "1")
  expect correct(paper, one.number, "2")?.losses().size == losses
}
