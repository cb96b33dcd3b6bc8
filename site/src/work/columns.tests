import ../reading/spots { spots_in }
import ../rules/examples { year_end }
import ../rules/facts { segment_label }
import ../rules/sums { Breakdown }
import ./suggestions { suggest }

const draft =
  "Fees\t11\t12\nOther\t21\t22\nTax\t31\t32\nOther\t41\t42\n\t51\t52\nProfit per share\t61\t62"

const fees = Tag { concept: "Fees", basis: year_end, scale: :millions, is_reversed: true }

fn start_of(number: Str) -> Int { draft.find_bytes(number) else panic("it's not in the draft") }

fn rest(number: Str, paper: Workpaper) -> List<Text> {
  spots = spots_in(draft)
  rest_of_column(spots[start_of(number)], fees, spots, paper)
    .map(((at, tag)) => "{draft[at..at + 2]} {tag.concept} {tag.scale.name} {tag.is_reversed}")
}

test "each row that has a label of its own is tagged, with its sign left alone" {
  expect rest("11", Workpaper { draft })
    == ["31 Tax millions false", "61 Profit per share ones false"]
}

test "a tag that's there already isn't replaced" {
  var paper = Workpaper { draft }
  paper.tag(start_of("32"), fees)
  expect rest("12", paper) == ["62 Profit per share ones false"]
}

expect rest("61", Workpaper { draft }) == []

test "a row keeps its own currency, and a percentage doesn't lend its units to the column" {
  paper = Workpaper { draft: "Fees\t11\nDeposits (US$)\t21\nMargin (%)\t31\nNumber of staff\t41" }
  spots = spots_in(paper.draft)
  tags = rest_of_column(spots.values()[0], fees, spots, paper)
  expect tags.map(((_, tag)) => "{tag.basis.currency} {tag.scale.name}")
    == ["USD millions", "% ones", "count ones"]

  ratio = Tag { ..fees, basis: Basis { ..year_end, currency: "%" } }
  expect rest_of_column(spots.values()[0], ratio, spots, paper) == []
}

test "a column of euros doesn't give its currency to a row of dollars or yen" {
  paper = Workpaper { draft: "Fees\t11\nLoans\t$21\nDeposits (¥bn)\t31" }
  spots = spots_in(paper.draft)
  expect rest_of_column(spots.values()[0], fees, spots, paper) == []
}

// Each way to write a currency, with all the codes that it could fairly be given.
const marks: List<(Text, Text)> = [
  ("$", "USD CAD"), ("¥", "JPY CNY"), ("Rs", "INR"), ("£", "GBP"), ("₩", "KRW"), ("THB", "THB"),
  ("HK$", "HKD"),
]

// Tags the first figure as it's suggested, and the rest of its column from it.
fn tagged_by_column(text: Str) -> Workpaper {
  var paper = Workpaper { draft: text }
  spots = spots_in(text)
  first =
    spots.values().first_where(spot => spot.number.is_figure()) else panic("there's no figure")
  if suggest(first, spots, paper).tag() is some(tag) {
    paper.tag(first.number.at, tag)
    for (at, other) in rest_of_column(first, tag, spots, paper) { paper.tag(at, other) }
  }

  paper
}

test "wherever a currency is written, its figure is never given or offered another" {
  (report, (mark, codes)) = (each("€", "AED ", "CAD ", "CNY "), each(marks))
  later = each(
    "Loans\t{mark}77",
    "Loans ({mark} m)\t77",
    "\n{mark} m\t2026\nLoans\t77",
    "\nIn millions of {mark}:\n\t2026\nLoans\t77",
    "\nLoans were {mark}77.",
  )

  paper = tagged_by_column("{report}m\t2026\nFees\t1\n{later}")
  spots = spots_in(paper.draft)
  spot = spots.values().last() else panic("there's no figure")
  for tag in [
    paper.tags.get(spot.number.at).map(it => copy it),
    suggest(spot, spots, paper).tag(),
  ] {
    if tag is some(given) {
      expect codes.contains(given.fact(spot).subject.basis.currency)
    }
  }
}

test "a row with units of its own never lends them to the rest of its column" {
  own = each("Loans\t$5", "Loans\tUS$5", "Loans\t€5 billion", "Loans (£)\t5", "Margin, %\t5")
  expect tagged_by_column("€m\t2026\n{own}\nFees\t77").tags.size == 1
  expect tagged_by_column("€m\t2026\nLoans\t€5\nFees\t77").tags.size == 2
}

test "a ratio is never tagged as money by its column" {
  label = each("Margin (%)", "Margin, %", "Margin (in %)", "% of loans")
  facts = tagged_by_column("€m\t2026\nFees\t1\n{label}\t5\nBonds at 4%\t6").read_facts()
  expect facts.map(fact => fact.subject.basis.currency) == ["EUR", "%", "EUR"]
}

// Describes the other tags that a column gets from its first figure, if North and South are known.
fn with_regions(rows: Str, tag: Tag) -> List<Text> {
  paper = Workpaper {
    draft: "€m\t2026\n{rows}",
    breakdowns: [Breakdown { whole: none, parts: ["North", "South"] }],
  }

  spots = spots_in(paper.draft)
  rest_of_column(spots.values()[1], tag, spots, paper).map(((at, it)) => {
    "{spots[at].number.text} {it.concept}/{segment_label(it.segment)} {it.basis.currency}"
  })
}

test "from a concept's row, the others get the form's segment, and segments' rows are skipped" {
  expect with_regions("Fees\t1\nNorth\t2\nTax\t3\nTotal\t4", Tag { ..fees, segment: "Retail" })
    == ["3 Tax/Retail EUR"]
  expect with_regions("Fees\t1\nTotal\t4", Tag { ..fees, segment: "North" })
    == ["4 Total/North EUR"]
}

test "from a segment's row, just those rows are tagged, each with its own segment" {
  tag = Tag { ..fees, segment: each(some("North"), some("Retail"), none) }
  expect with_regions("North\t1\nsouth\t2\nTax\t3\nTotal\t4", tag)
    == ["2 Fees/South EUR", "4 Fees/Group EUR"]
  expect with_regions("Group\t3\nNorth\t1", tag) == ["1 Fees/North EUR"]
}

test "a segment that's listed twice doesn't say which row has the concept" {
  expect with_regions("North\t1\nSouth\t2\nSouth\t3\nTotal\t4", fees) == ["4 Fees/Group EUR"]
}

test "a ratio tags its other segments" {
  ratio = Tag { concept: "Margin", basis: Basis { ..year_end, currency: "%" }, scale: :ones }
  expect with_regions("North\t2.1%\nSouth\t3.0%\nFees\t5", ratio) == ["3.0% Margin/South %"]
}

test "a new segment that's its own row's label isn't given to the rows of others" {
  expect with_regions("East\t1\nWest\t2\nTotal\t3", Tag { ..fees, segment: "East" })
    == ["3 Fees/Group EUR"]
}
