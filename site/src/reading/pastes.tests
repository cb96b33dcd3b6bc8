// Writes figures whose meaning is known in the ways that a filing does, pastes them, and expects
// to read that meaning back. It shares no list of signs or words with the code.
import ../rules/figures { Decimals }
import ./documents { lay_out, unreadable_in }
import ./spots { Spot, find_spots, spots_in }

type Sign = positive | minus | all_in_parentheses | digits_in_parentheses | scale_outside

table Unit      | before: Str | after: Str | currency: Str {
  bare          | ""          | ""         | ""
  euro          | "€"         | ""         | "EUR"
  dollar        | "$"         | ""         | ""
  us_dollar     | "US$"       | ""         | "USD"
  code_before   | "CHF"       | ""         | "CHF"
  code_after    | ""          | "GBP"      | "GBP"
  sign_and_code | "$"         | "CAD"      | "CAD"
  percent       | ""          | "%"        | "%"
}

const scale_words: List<(Text, Int)> = [
  ("cent cents pence", -2), ("thousand thousands k", 3), ("lakh lakhs", 5),
  ("million Millions mn MM mln mio m", 6), ("crore crores", 7), ("Billion billions bn bln B", 9),
  ("trillion TRILLIONS tn trn", 12),
]

// `tokens` are the parts that a space, a line break or a cell's edge could come between.
data Written { tokens: List<Text>, meaning: Text }

fn written(digits: Str, sign: Sign, unit: Unit, word: Str, exponent: Int) -> Written {
  (before, after) = (unit.before, unit.after)
  tokens: List<Text> = match sign {
    :positive => [before, digits, word, after]
    :minus => if before.is_empty() {
      ["−{digits}", word, after]
    } else {
      ["-{before}", digits, word, after]
    }
    :all_in_parentheses => ["(", before, digits, word, after, ")"]
    :digits_in_parentheses => [before, "(", digits, ")", word, after]
    :scale_outside => ["(", before, digits, ")", word, after]
  }

  steps = "{if sign == :positive { "" } else { "-" }}{digits.replace(",", "").replace(".", "")}"
  Written {
    tokens: tokens.filter(token => not token.is_empty()),
    meaning: "{steps}e{exponent - (digits.cut('.').1?.size else 0)} {unit.currency}",
  }
}

// Puts `cut` before the token at `position`, and a space only where two words would run together.
fn Written.text(self, cut: Str = "", position: Int = 0) -> Text {
  var text = ""
  for i, token in @tokens {
    needs_space = text.bytes.last() is some('a'..='z' | 'A'..='Z') and token[0] is 'A'..='Z'
    text.add(if i == position { cut } else if needs_space { " " } else { "" })
    text.add(token)
  }

  text
}

fn every_style() -> List<Written> {
  var figures = List<Written>()
  for sign in Sign.all {
    for unit in Unit.all {
      figures.push(written("1,249.60", sign, unit, "", 0))
      if unit != :percent { figures.push(written("1.2", sign, unit, "Billion", 9)) }
      if unit != :percent { figures.push(written("56", sign, unit, "mn", 6)) }
    }
  }

  figures
}

type Setting = prose | tabs | bars | spaces

// Each draft has a 7 after the figure, which has to stay a figure of its own, in its own column.
fn draft_with(figure: Str, setting: Setting) -> Text {
  match setting {
    :prose => "Fees were {figure} (2025: 7) in all."
    :tabs => "Fees\t{figure}\t7\r\n"
    :bars => "| Fees | {figure} | 7 |"
    :spaces => "Fees     {figure}    7"
  }
}

fn meaning_of(spot: Spot) -> Text {
  (number, numeral) = (spot.number, spot.number.numeral)
  steps = "{if numeral.is_negative { "-" } else { "" }}{numeral.digits}"
  "{steps}e{(number.scale?.exponent else 0) - numeral.decimals} {number.currency else ""}"
}

fn expect_meanings(pasted: Str, meanings: [Text], setting: Setting) {
  blocks = lay_out(tidy(pasted))
  figures = find_spots(blocks).values().filter(spot => not spot.number.is_label)
  expect "{pasted}: {figures.map(meaning_of).join(", ")}" == "{pasted}: {meanings.join(", ")}"
  expect unreadable_in(blocks) == []
  expect figures.all(spot => (spot.setting is :prose(_)) == (setting == :prose))

  // A draft is tidied again each time that it's edited.
  expect tidy(tidy(pasted)) == tidy(pasted)
}

fn expect_read(text: Str, figure: Written, setting: Setting) {
  expect_meanings(draft_with(text, setting), [figure.meaning, "7e0 "], setting)
}

test "any digits are read back, with any sign and unit, in prose and in each kind of table" (
  groups: List<u16>,
  decimals: Decimals,
  sign: Sign,
  unit: Unit,
  setting: Setting,
) {
  whole = "41{groups.map(group => ",{Int(group % 1000).zero_pad(3)}").join("")}"
  digits = if decimals == 0 { whole } else { "{whole}.{"090817263540"[..decimals]}" }
  figure = written(digits, sign, unit, "", 0)
  expect_read(figure.text(), figure, setting)
}

test "every scale word is applied, with every sign" {
  (sign, setting) = (each(Sign.all), each(Setting.all))
  for (words, exponent) in scale_words {
    for word in words.words() {
      figure = written("1.25", sign, :euro, word, exponent)
      expect_read(figure.text(), figure, setting)
    }
  }
}

test "no space, emphasis or footnote mark parts a figure from its sign or its units" {
  cut = each(
    "",
    " ",
    "\u{a0}",
    "\u{2002}",
    "\u{2003}",
    "\u{2007}",
    "\u{2009}",
    "\u{200a}",
    "\u{202f}",
    "\u{200b} ",
    "** ",
    "* ",
    "_ ",
    "† ",
  )
  for figure in every_style() {
    for position in 1..figure.tokens.size {
      text = if cut.is_empty() { figure.text() } else { figure.text(cut: cut, position: position) }
      for setting in Setting.all { expect_read(text, figure, setting) }
    }
  }
}

test "a line may break anywhere in a figure" {
  cut = each("\n", "\r\n", "\r", " \n ")
  opening = each("", "Good news!  ")
  for figure in every_style() {
    for position in 1..figure.tokens.size {
      draft = draft_with(figure.text(cut: cut, position: position), :prose)
      expect_meanings("{opening}{draft}", [figure.meaning, "7e0 "], :prose)
    }
  }
}

test "a scale word may be hyphenated at the end of a line" {
  expect_meanings(each("Fees were €5 mil-\nlion.", "A €5-\nmillion fee."), ["5e6 EUR"], :prose)
  expect_meanings("Fees were €5 thou-\nsand.", ["5e3 EUR"], :prose)
}

test "a soft hyphen doesn't hide a scale word" {
  expect_meanings("Fees were €5 mil\u{ad}lion.", ["5e6 EUR"], :prose)
  expect_meanings("Fees were €5 thou\u{ad}sand.", ["5e3 EUR"], :prose)
}

expect tidy("Fee income\nrose to €5m.\nCosts fell.") == "Fee income rose to €5m.\nCosts fell."

test "a table may give a figure's parentheses or units cells of their own" {
  (setting, edge) = each(
    (Setting.tabs, "\t"),
    (Setting.tabs, " \t\u{a0}"),
    (Setting.bars, " | "),
    (Setting.spaces, "   "),
  )
  for figure in every_style() {
    // The next test has these.
    if figure.tokens.any(token => token is "CHF" | "GBP" | "CAD") { continue }

    expect_read(figure.tokens.join(edge), figure, setting)
    expect_meanings("Fees{edge}{figure.tokens.join(edge)}", [figure.meaning], setting)
    for position in 1..figure.tokens.size {
      expect_read(figure.text(cut: edge, position: position), figure, setting)
    }
  }
}

test "a code that's alone in its cell stays there, and a figure that it splits is refused" {
  expect_meanings("Fees\t(CHF\t5\t)\t-CHF\t6", ["-5e0 CHF", "-6e0 CHF"], :tabs)
  expect_meanings("Fees\t5\tGBP\t7", ["5e0 ", "7e0 "], :tabs)
  expect unreadable_in(lay_out(tidy("Fees\t(\tCHF\t5\t)\t(\t6\tGBP\t)\t7"))) == ["5)", "(6"]
}

test "what only looks like a broken figure is left as it is" {
  pasted = each(
    "Results for 2026\nMillions of euros",
    "All in EUR\n2026 was a good year.",
    "Fees    5\nmillion-dollar loans    3",
    "Fees\t5\n€ million\t2026",
    "# Up 5\nmillion customers joined.",
    "€\t2026\t2025\t%\t\nFees\t5\t4\t25",
    "\t€000\t%\t%\nBond\tEUR\t500",
  )
  expect tidy(pasted) == pasted
}

const fragments: List<Text> = [
  "\n",
  "\t",
  "|",
  " ",
  "  ",
  "#",
  "-",
  "—",
  "12",
  "2026",
  ".",
  "(",
  ")",
  "€",
  "$",
  "%",
  "million",
  "Fees",
  "\u{a0}",
]

test "tidying any paste moves only its spacing, and each number is where it's said to be" (
  picks: List<u8>,
) {
  pasted = picks.map(pick => fragments[Int(pick) % fragments.size]).join("")
  draft = tidy(pasted)
  expect without_spacing(draft) == without_spacing(pasted)
  for at, spot in spots_in(draft) { expect draft[at..].starts_with(spot.number.text) }

  // Every digit is in a number, or in one that's flagged as unreadable.
  found = spots_in(draft).values().map(it => it.number.text) + unreadable_in(lay_out(draft))
  expect digits_in(found.join("")).sorted() == digits_in(pasted).sorted()
}

fn without_spacing(text: Str) -> List<u8> {
  text.replace("\u{a0}", "").bytes.filter(c => c is not ' ' | '\t' | '\n' | '|')
}

fn digits_in(text: Str) -> List<u8> { text.bytes.filter(c => c.is_digit()) }

const negative_marks: List<(Text, Text)> = [
  ("(", ")"), ("（", "）"), ("-", ""), ("−", ""), ("–", ""), ("—", ""), ("－", ""), ("", "-"),
  ("(", ""), ("", ")"),
]

// The reader needn't know these. It only mustn't let one hide a figure's sign.
const clutter: List<Text> = [
  "",
  "",
  " ",
  "\u{2009}",
  "*",
  "¹",
  "‡",
  "R",
  "kr ",
  " a",
  "zł",
  "₿",
  "$",
  "%",
]

test "whatever else is in its cell, a figure that's marked as negative is never read as positive" (
  before: [u8; 2],
  after: [u8; 2],
) {
  (left, right) = (
    before.map(it => clutter[Int(it) % clutter.size]).join(""),
    after.map(it => clutter[Int(it) % clutter.size]).join(""),
  )

  for (open, close) in negative_marks {
    cell = "{open}{left}1,249{right}{close}"
    blocks = lay_out(tidy("Fees\t7\t{cell}"))
    read = find_spots(blocks).values()[1..].map(spot => spot.number.numeral.is_negative)
    expect (cell, read)
      == (cell, if unreadable_in(blocks).is_empty() { [true] } else { List<Bool>() })
  }
}

test "in prose, a sign reaches its digits across any currency or unit that a filing would use" {
  figure = each(
    "NT$5m",
    "AU$5m",
    "MX$5m",
    "SG$5m",
    "US $5m",
    "U.S.$5m",
    "U.S. $5m",
    "HK $5m",
    "USD$5m",
    "CAD $5m",
    "₩5bn",
    "THB 5m",
    "Rs. 5 crore",
    "RM5m",
    "Rp5bn",
    "5m THB",
    "25 basis points",
    "1 basis point",
    "0.5 percentage points",
    "0.5 p.p.",
    "5 million US dollars",
    "€5m²",
    "5%‡",
  )
  for text in ["({figure})", "-{figure}", "−\u{a0}{figure}", "−\u{2009}{figure}"] {
    numbers = spots_in("It moved by {text} in all.").values()
    expect (text, numbers.map(spot => spot.number.numeral.is_negative)) == (text, [true])
  }
}

test "a scale word is applied on either side of a currency that follows the digits" {
  (unit, setting) = (each("EUR ", "EUR", "€", "€ "), each(Setting.all))
  for (words, exponent) in scale_words[1..] {
    for word in words.words() {
      // "EURB" would be another word.
      if unit == "EUR" and word[0] is 'A'..='Z' { continue }

      for (text, sign) in [
        ("5 {unit}{word}", ""),
        ("(5 {unit}{word})", "-"),
        ("(5) {unit}{word}", "-"),
      ] {
        expect_meanings(draft_with(text, setting), ["{sign}5e{exponent} EUR", "7e0 "], setting)
      }
    }
  }
}

test "a short word is a scale only where it can't mean something else" {
  (text, meaning) = each(
    ("($1.2T)", "-12e11 "),
    ("$1.2 tr", "12e11 "),
    ("€5 bil", "5e9 EUR"),
    ("€5 mil", "5e6 EUR"),
    ("€5 tln", "5e12 EUR"),
    ("₹5 lacs", "5e5 INR"),
    ("(₹5 Cr)", "-5e7 INR"),
    ("Rs 5 cr", "5e7 "),
    ("(45¢)", "-45e-2 "),
    ("5t of carbon", "5e0 "),
    ("€5 CR", "5e0 EUR"),
    ("5 cr", "5e0 "),
    ("$5 T-bills", "5e0 "),
    ("5p.a.", "5e0 "),
    ("5b.p.", "5e0 "),
    ("€5 M&A", "5e0 EUR"),
    ("(0.5p.p.)", "-5e-1 "),
  )
  expect_meanings(draft_with(text, :prose), [meaning, "7e0 "], :prose)
}

expect spots_in("In FY26 €m, and 2026 EUR million.").all((_, it) => it.number.scale is none)

test "mending a paste doesn't run one line's figure into the next line" {
  expect_meanings("Fees\n$312\n298", ["312e0 ", "298e0 "], :prose)
  expect_meanings("Total $1,249\nB. Liabilities", ["1249e0 "], :prose)
  expect_meanings(
    "Net profit 1,249 1,098\n% change 13.8",
    ["1249e0 ", "1098e0 ", "138e-1 "],
    :prose,
  )
}

test "a figure keeps its scale in justified text, and after a bullet's tab" {
  pasted = each("Net  income  was  $1.2  billion in all.", "•\tProfit was $1.2\nbillion.")
  expect_meanings(pasted, ["12e8 "], :prose)
}

fn meanings_in(pasted: Str) -> List<Text> { spots_in(tidy(pasted)).values().map(meaning_of) }

test "lines that each stand alone are read the same together as apart" {
  first = each("Total $312", "Total 312", "€312", "312", "Costs (312)", "Fees 298 €312", "Rate 4%")
  second = each(
    "298",
    "(298)",
    "298 250",
    "B. Liabilities",
    "b) other items",
    "K. Leases",
    "M&A fees",
    "B shares",
    "T-bills",
    "% change 13.8",
    "% change (3.1%)",
    "€ million",
    "EUR m 2026 2025",
    "$bn",
    "GBP loans 5",
  )
  expect meanings_in("{first}\n{second}") == meanings_in(first) + meanings_in(second)
}

test "however a sentence is spaced or wrapped, its figures are read the same" (gaps: [u8; 9]) {
  words = "was $1.2 billion in all, against (3) million and 4%.".words().list()
  for opening in ["Profit", "•\tProfit"] {
    var pasted: Text = opening
    for i, word in words {
      pasted.add("{[" ", "  ", "   ", "\n"][Int(gaps[i % 9]) % 4]}{word}")
    }

    expect (pasted, meanings_in(pasted)) == (pasted, meanings_in("Profit {words.join(" ")}"))
  }
}
