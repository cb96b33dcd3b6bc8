import ../rules/amounts

// Describes each number that's found, by its text, its exact amount and its currency.
fn found(text: Str, is_cell: Bool = false) -> List<Text> {
  find_numbers(text, is_cell: is_cell).filter_map(piece => match piece {
    :words(_) => none
    :unreadable(written) => some("{written} is unreadable")
    :number(number) => some("{number.text} = {amount_of(number)} {number.currency else "?"}")
  })
}

fn amount_of(number: Number) -> Text {
  amounts.plain(number.numeral.at_scale(number.scale else :ones).amount())
}

test "parentheses make a figure negative, whichever side its units are on" {
  text = each(
    "(€1.2 million)",
    "€(1.2) million",
    "(€1.2) million",
    "(€1.2) m",
    "€(1.2m)",
    "( 1.2 mn EUR )",
    "(€-1.2m)",
  )
  expect found("a loss of {text}.") == ["{text} = -1200000 EUR"]
}

test "parentheses that hold more than the figure are an aside" {
  expect found("(2025: €1.1bn)") == ["2025 = 2025 ?", "€1.1bn = 1100000000 EUR"]
  expect found("(€3m of it in cash)") == ["€3m = 3000000 EUR"]
}

test "a dash is a minus sign only where it can't be anything else" {
  expect found("-5, −€6 and EUR-7") == ["-5 = -5 ?", "−€6 = -6 EUR", "EUR-7 = -7 EUR"]
  expect found("10-12, 3%–4%") == ["10 = 10 ?", "12 = 12 ?", "3% = 3 %", "4% = 4 %"]
  expect found("- 5 branches") == ["5 = 5 ?"]
  expect found("- 5", is_cell: true) == ["- 5 = -5 ?"]
  expect found("1,500-", is_cell: true) == ["1,500- = -1500 ?"]
}

test "scale words are applied exactly" {
  expect found("$1.005 Billion") == ["$1.005 Billion = 1005000000 ?"]
  expect found("a US$4.35-trillion book") == ["US$4.35-trillion = 4350000000000 USD"]
  expect found("45.5p or 62 cents") == ["45.5p = 0.455 ?", "62 cents = 0.62 ?"]
  expect found("₹2.5 lakh crore") == ["₹2.5 lakh crore = 2500000000000 INR"]
  expect found("5 m, €5 m, 5 months") == ["5 = 5 ?", "€5 m = 5000000 EUR", "5 = 5 ?"]
}

test "no digit is lost from a number that's too long for any machine word" {
  text = "(123,456,789,012,345,678,901,234,567,890.123456789012) trillion"
  expect found(text) == ["{text} = -123456789012345678901234567890123456789012 ?"]
}

test "a number that might be misread is refused whole" {
  text = each(
    "1.234,56",
    "12,5",
    "0,125",
    "1234,567",
    "1,2345,678",
    "1,2,345",
    "31.12.2026",
    "0.1234567890123",
    "2 billion billion",
    "€5 hundred million",
    "1.23457E+11",
  )
  expect found("about {text} or so") == ["{text} is unreadable"]
}

expect found("12,34,567 and 1\u{a0}250") == ["12,34,567 = 1234567 ?", "1\u{a0}250 = 1250 ?"]
expect found("€1 250 million") == ["€1 250 million = 1250000000 EUR"]
expect found("(1 250.5)", is_cell: true) == ["(1 250.5) = -1250.5 ?"]
expect found("Fees 312 298") == ["312 = 312 ?", "298 = 298 ?"]
expect found("€  (  1.2  )  billion") == ["€  (  1.2  )  billion = -1200000000 EUR"]
expect found("£500 p.a. for INDUSTRY 4") == ["£500 = 500 GBP", "4 = 4 ?"]
expect found("$.45 in all.5") == ["$.45 = 0.45 ?", "5 = 5 ?"]
expect found("14.2 per cent, 3 percentage points") == ["14.2 per cent = 14.2 %", "3 = 3 ?"]
expect found("in 2025 EUR 5") == ["2025 = 2025 ?", "EUR 5 = 5 EUR"]
expect found("3 EUR, 4 EUR") == ["3 EUR = 3 EUR", "4 EUR = 4 EUR"]
expect found("in 2025 EUR (5)") == ["2025 = 2025 ?", "EUR (5) = -5 EUR"]
expect found("$5m EUR bonds, ¥5 CNY") == ["$5m = 5000000 ?", "¥5 CNY = 5 CNY"]
expect found("in 2026–millions joined") == ["2026 = 2026 ?"]
expect found("$5 €6") == ["$5 = 5 ?", "€6 = 6 EUR"]
expect found("€5\u{2011}million") == ["€5\u{2011}million = 5000000 EUR"]
expect found("€ - 5", is_cell: true) == ["€ - 5 = -5 EUR"]

test "every kind of mark can group digits" {
  mark = each(",", "'", "’", "\u{a0}", "\u{2009}", "\u{202f}")
  expect found("1{mark}250{mark}000") == ["1{mark}250{mark}000 = 1250000 ?"]
}

test "every kind of dash can be a minus sign" {
  minus = each("-", "\u{2212}", "\u{2010}", "\u{2011}", "\u{2012}", "\u{2013}")
  expect found("by {minus}5") == ["{minus}5 = -5 ?"]
  expect found("{minus}\u{a0}5", is_cell: true) == ["{minus}\u{a0}5 = -5 ?"]
}

test "a unit that the page has no use for doesn't hide a figure's parentheses" {
  expect found("(25bps), (0.4 pp) and (1.2 billion euros), but (5 branches)")
    == ["(25bps) = -25 ?", "(0.4 pp) = -0.4 ?", "(1.2 billion euros) = -1200000000 ?", "5 = 5 ?"]
}

test "each sign stands for its own currency" {
  expect found("US$1 HK$1 NZ$1 CA$1 A$1 C$1 R$1 S$1 RMB1 €1 £1 ₹1 $1 ¥1")
      .map(it => it.cut_last(' ').1 else "")
      .join(" ")
    == "USD HKD NZD CAD AUD CAD BRL SGD CNY EUR GBP INR ? ?"
}

const fragments: List<Text> = [
  "1",
  "250",
  ",",
  ".",
  " ",
  "(",
  ")",
  "−",
  "-",
  "€",
  "USD",
  "m",
  "%",
  "é",
  "\u{a0}",
]

test "the pieces are the text, with nothing lost or repeated" (picks: List<u8>, is_cell: Bool) {
  text = picks.map(pick => fragments[Int(pick) % fragments.size]).join("")
  var joined = ""
  for piece in find_numbers(text, is_cell: is_cell) {
    match piece {
      :words(written) | :unreadable(written) => joined.add(written)
      :number(number) => {
        expect number.at == joined.size
        joined.add(number.text)
      }
    }
  }

  expect joined == text
}

test "a currency before a bracket doesn't replace the one inside it" {
  expect found("500 million USD (460 million EUR)")
    == ["500 million USD = 500000000 USD", "(460 million EUR) = -460000000 EUR"]
  expect found("loans in EUR (45%) and USD 30%") == ["(45%) = -45 %", "30% = 30 %"]
}

test "a figure that has its own unit keeps it, whichever currency is named before it" {
  (figure, unit) = each(
    ("(6 EUR)", "EUR"),
    ("(€6)", "EUR"),
    ("($6)", "?"),
    ("(6 $)", "?"),
    ("$6", "?"),
    ("£6", "GBP"),
    ("6%", "%"),
    ("(6%)", "%"),
    ("(6)%", "%"),
    ("6 per cent", "%"),
  )
  (lead, earlier) = each(("in CHF", ""), ("5 CHF", "CHF "), ("€5 or CHF", "EUR "), ("5m €", "EUR "))
  expect found("{lead} {figure}").map(it => it.cut_last(' ').1 else "").join(" ")
    == "{earlier}{unit}"
}

test "a loss isn't read as a profit because of what stands between its sign and its digits" {
  expect found("(NT$5m), (25 basis points), (1,249¹) and −\u{2009}5%") == [
    "(NT$5m) = -5000000 TWD",
    "(25 basis points) = -25 ?",
    "(1,249¹) = -1249 ?",
    "−\u{2009}5% = -5 %",
  ]
}

test "a scale is read where one is written, and only there" {
  expect found("$1.2T, ₹5,000 cr and 5 EUR million")
    == ["$1.2T = 1200000000000 ?", "₹5,000 cr = 50000000000 INR", "5 EUR million = 5000000 EUR"]
  expect found("0.5p.p. and €5 M&A fees") == ["0.5 = 0.5 ?", "€5 = 5 EUR"]
}

expect found("5 EUR thousand million") == ["5 EUR thousand million = 5000000000 EUR"]

fn only_number(text: Str, is_cell: Bool) -> Number {
  [:number(number)] = find_numbers(text, is_cell: is_cell).filter(piece => piece is not :words(_))
    else panic("it isn't one number")
  number
}

test "with no currency, an area or a volume is a figure with no scale but its own word" {
  (layout, amount, scale) = each(
    ("5,000@", "5000", none),
    ("2000@", "2000", none),
    ("5,000 @", "5000", none),
    ("−1.5@", "-1.5", none),
    ("(5,000@)", "-5000", none),
    ("(5,000)@", "-5000", none),
    ("5,000@ of offices", "5000", none),
    ("5 million @", "5000000", some(Scale.millions)),
    ("(5 million)@", "-5000000", some(Scale.millions)),
  )
  number = only_number(layout.replace("@", each("m²", "m³", "M²")), each(false, true))
  expect amount_of(number) == amount and number.scale == scale
  expect number.is_figure()
}

test "beside a currency, or with any other mark or scale word, a raised digit is a footnote" {
  text = each(
    "€5m²",
    "€5m³",
    "€5 m²",
    "$5m²",
    "¥5m³",
    "EUR 5m²",
    "5m² EUR",
    "5m² $",
    "(€5m²)",
    "€(5m²)",
    "€(5)m²",
    "(5m²) EUR",
    "5m¹",
    "5m⁴",
    "5m ²",
    "5mn²",
    "5 million²",
  )
  expect only_number(text, each(false, true)).scale == some(:millions)
}
