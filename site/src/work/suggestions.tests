import ../reading/spots { spots_in }
import ../rules/examples { year_end }

// Accepts each suggestion in turn, and describes them.
fn suggested(draft: Str) -> List<Text> {
  var paper = Workpaper { draft }, lines = List<Text>()
  spots = spots_in(draft)
  for at, spot in spots {
    if spot.number.is_label { continue }
    if suggest(spot, spots, paper).tag() is some(tag) {
      paper.tag(at, tag)
      lines.push("{tag.concept} · {tag.basis.label()} · {tag.scale.name}")
    } else {
      lines.push("incomplete")
    }
  }

  lines
}

test "a cell takes its tag from its row, its column and the table's caption" {
  expect suggested("In millions, three months ended June 30, 2026:\n\t2026\t2025\nFees\t$5\t$4")
    == [
      "Fees · 3 months to 30 Jun 2026 · USD · millions",
      "Fees · 3 months to 30 Jun 2025 · USD · millions",
    ]
}

test "a row's own units win over the table's" {
  expect suggested(
    "£m\t2026\nEarnings per share\t1.2\nDividend (pence)\t8\nMargin (%)\t3\nNumber of staff\t90"
  )
    == [
      "Earnings per share · Year to 31 Dec 2026 · GBP · ones",
      "Dividend (pence) · Year to 31 Dec 2026 · GBP · cents",
      "Margin (%) · Year to 31 Dec 2026 · % · ones",
      "Number of staff · Year to 31 Dec 2026 · count · ones",
    ]
}

test "prose takes the concept that it last named, and the year that's nearest" {
  grid = "C$m\tAs at 31 March 2026\nLoans\t5\nNet loans\t4\n"
  expect suggested("{grid}Over the year, net loans grew to $4m (2025: $3m).")[2..] == [
    "Net loans · As at 31 Mar 2026 · CAD · millions",
    "Net loans · As at 31 Mar 2025 · CAD · millions",
  ]
}

test "a date or a currency that the draft doesn't give is left for the analyst" {
  expect suggested("€m\tNow\nFees\t5") == ["incomplete"]
  expect suggested("\t2026\nFees\t5") == ["incomplete"]
}

test "a tag that's opened in the form and saved untouched is the same tag" (
  span: Span,
  date: time.Date,
  scale: Scale,
  is_reversed: Bool,
) {
  currencies: List<Currency> = ["CHF", "%", "count"]
  for currency in currencies {
    tag = Tag { concept: "Fees", basis: Basis { span, date, currency }, scale, is_reversed }
    for it in [tag, Tag { ..tag, segment: "Retail" }] { expect Entry.of(it).tag() == it }
  }
}

test "a figure in yen isn't offered as euros, nor one in dollars as dirhams" {
  expect suggested("€m\t2026\nFees\t5\nFees were ¥5m.")[1] == "incomplete"
  expect suggested("AED m\t2026\nFees\t5\nFees were $5m.")[1].contains("USD")
}

test "a table's currency may be given in words, and a bare $ is the dollar of its heading" {
  (caption, code) = each(("dollars", "USD"), ("yen", "JPY"), ("Swiss francs", "CHF"), ("C$", "CAD"))
  grids = "€m\t2026\nFees\t5\nIn millions of {caption}:\n\t2026\nTax\t{if code == "CAD" { "$" } else { "" }}4"
  expect suggested(grids)[1] == "Tax · Year to 31 Dec 2026 · {code} · millions"
}

test "a table that goes on after a blank line keeps its years and its scale" {
  expect suggested("€m\t2026\t2025\nFees\t3\t2\n\nTax\t5\t4")[2..]
    == ["Tax · Year to 31 Dec 2026 · EUR · millions", "Tax · Year to 31 Dec 2025 · EUR · millions"]
}

test "wherever a break comes in a table, its figures are offered the same tags" {
  (gap, interruption) = (each("\t", "    "), each("\n", "Other items\n", "\nCosts\n\n"))
  rows = ["£bn|2026|2025\n", "Fees|3.1|2.1\n", "Tax|5.1|4.1\n"].map(row => row.replace("|", gap))
  at = each(1..rows.size)
  expect suggested("{rows[..at].join("")}{interruption}{rows[at..].join("")}")
    == suggested(rows.join(""))
}

// Whether the form could save the draft's last number, given all that it needs but a sign.
fn saves_unasked(draft: Str) -> Bool {
  spots = spots_in(draft)
  spot = spots.values().last() else panic("there's no number")
  entry = suggest(spot, spots, Workpaper { draft })
  Entry { ..entry, concept: "Fees", date: year_end.date, currency: "EUR" }.tag() is not none
}

test "in prose, a word that opens with a parenthesis or a minus sign leaves its figure's sign open" {
  lead = each("", "It was ", "It was\u{a0}", "A good year. ", "It was €1m\u{2009}")
  word = each(
    "(€7m)",
    "( 7 )",
    "(7%)",
    "(7)m",
    "(€7-million)",
    "(25 bps)",
    "(2025)",
    "($0.45 per share)",
    "(€(7)m in all)",
    "(R7m)",
    "(R700)",
    "(2000 in all)",
    "(6–7%)",
    "−R7m",
    "-R7m",
    "–R7m",
    "−R2000",
  )
  expect not saves_unasked("{lead}{word}.")
}

test "any other figure's sign is taken as it's read" {
  lead = each("", "It was ", "It was (in all ", "(All of it.) ", "- It was ")
  word = each(
    "€7m",
    "R7m",
    "€(7)m",
    "6–7%",
    "−€7m",
    "€-7m",
    "(−7%)",
    "(€−7m)",
    "−(7)",
    "(-$0.45 per share)",
    "(2025: €7m)",
    "(2025: none)",
  )
  expect saves_unasked("{lead}{word}.")
}

test "a table's cell is never asked about" {
  cell = each("(500)", "(€7m)", "(7%)", "−7")
  expect saves_unasked(each("Tax\t{cell}", "| Tax | {cell} |", "Tax    {cell}"))
}

test "a concept that starts with a currency's name is found after its figure" {
  expect suggested("£m\t2026\nSterling deposits\t5\nWe held £5m sterling deposits.")[1]
    .starts_with("Sterling deposits")
}
