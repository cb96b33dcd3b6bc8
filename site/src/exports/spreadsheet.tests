import big
import ../rules/amounts { Scale }
import ../rules/examples { year_end }
import ../rules/figures { Decimals }
import ../work/sample
import ../work/tags { Tag }

// Moves the point in a row of digits by hand, so that it shares no arithmetic with the page.
fn shifted(digits: Str, exponent: Int) -> Text {
  if exponent >= 0 { return "{digits}{"0".repeat(exponent)}" }

  padded = digits.pad_start(1 - exponent, '0')
  "{padded[..padded.size + exponent]}.{padded[padded.size + exponent..]}"
}

test "a figure of any length reaches its column of the file with every digit" (
  runs: List<u32>,
  decimals: Decimals,
  scale: Scale,
  is_negative: Bool,
) {
  digits = "1{runs.map(run => "{run}").join("")}7"
  printed = shifted(digits, -decimals)
  var paper = Workpaper { draft: if is_negative { "({printed})" } else { printed } }
  paper.tag(0, Tag { concept: "Fees, \"net\"", basis: year_end, scale })

  rows = csv.rows(facts_csv(paper), ',')
  cells = Map.of(List.filled_by(rows[0].size, i => i), i => (rows[0][i], rows[1][i]))
  amount = "{if is_negative { "-" } else { "" }}{shifted(digits, scale.exponent - decimals)}"
  is_too_long_for_a_spreadsheet = digits.size + max(0, scale.exponent - decimals) > 15
  expect rows.size == 2 and rows[1][0] == "Fees, \"net\""
  expect cells["Amount"] == if is_too_long_for_a_spreadsheet { "'{amount}" } else { amount }
  expect cells["To the nearest"] == shifted("1", scale.exponent - decimals)
}

test "the longest figure is exported whole, and as text" {
  var paper = Workpaper { draft: "9".repeat(big.max_decimal_digits) }
  paper.tag(0, Tag { concept: "Fees", basis: year_end, scale: :thousands })
  expect csv.rows(facts_csv(paper), ',')[1][4] == "'{paper.draft}000"
}

test "every fact has a row, and one that has nothing to be compared with doesn't pass" {
  rows = csv.rows(facts_csv(sample.workpaper), ',')
  expect rows.size == 1 + 42
  expect rows.filter(row => row[10] == "Not checked").map(row => row[6])
    == ["(421)", "US$128.9 billion", "112,047", "13.87%"]
}
