import big
import ../rules/amounts { Scale }
import ../rules/examples { year_end }
import ../rules/figures { Decimals }
import ../rules/sums { Breakdown, Part, Sum }
import ../testing/papers { seen_by_ines }
import ../testing/sheets { rows_in }
import ../work/notes { Note }
import ../work/sample
import ../work/signing { sign }
import ../work/tags { Tag }

// Moves the point in a row of digits by hand, so that it shares no arithmetic with the page.
fn shifted(digits: Str, exponent: Int) -> Text {
  if exponent >= 0 { return "{digits}{"0".repeat(exponent)}" }

  padded = digits.pad_start(1 - exponent, '0')
  "{padded[..padded.size + exponent]}.{padded[padded.size + exponent..]}"
}

test "a figure of any length reaches its column of the file with every digit" (
  runs: List<u32>,
  decimals: Decimals,
  scale: Scale,
  is_negative: Bool,
) {
  digits = "1{runs.map(run => "{run}").join("")}7"
  printed = shifted(digits, -decimals)
  var paper = Workpaper { draft: if is_negative { "({printed})" } else { printed } }
  paper.tag(0, Tag { concept: "Fees, \"net\"", basis: year_end, scale })

  rows = rows_in(facts_csv(paper))
  amount = "{if is_negative { "-" } else { "" }}{shifted(digits, scale.exponent - decimals)}"
  is_too_long_for_a_spreadsheet = digits.size + max(0, scale.exponent - decimals) > 15
  expect rows.size == 1 and rows[0].concept == "Fees, \"net\""
  expect rows[0].amount == if is_too_long_for_a_spreadsheet { "'{amount}" } else { amount }
  expect rows[0].nearest == shifted("1", scale.exponent - decimals)
}

test "the longest figure is exported whole, and as text" {
  var paper = Workpaper { draft: "9".repeat(big.max_decimal_digits) }
  paper.tag(0, Tag { concept: "Fees", basis: year_end, scale: :thousands })
  expect rows_in(facts_csv(paper))[0].amount == "'{paper.draft}000"
}

test "every fact has a row, and one that has nothing to be compared with doesn't pass" {
  rows = rows_in(facts_csv(sample.workpaper))
  expect rows.size == 42
  expect rows.filter(row => row.result == "Not checked").map(row => row.printed)
    == ["(421)", "US$128.9 billion", "112,047", "13.87%"]
}

test "signed or not, each row counts each kind of work that wasn't checked, unless there's none" {
  (untagged, untagged_text) =
    each((0, ""), (1, "\n1 figure is untagged."), (2, "\n2 figures are untagged."))
  (unreadable, unreadable_text) =
    each((0, ""), (1, "\n1 number is unreadable."), (3, "\n3 numbers are unreadable."))
  (idle, idle_text) = each(
    (0, ""),
    (1, "\n1 sum has no tag for its total."),
    (4, "\n4 sums have no tag for their totals."),
  )
  var paper = Workpaper {
    draft: "5 and 6 in 2026{" or €7m".repeat(untagged)}{" or 1,2".repeat(unreadable)}.",
  }

  paper.tag(0, Tag { concept: "Fees", basis: year_end, scale: :ones })
  paper.tag(6, Tag { concept: "Tax", basis: year_end, scale: :ones })

  // This sum isn't checked either, but its total has a tag, so it's on the list of checks.
  paper.declare(Sum { total: "Fees", parts: [Part { concept: "Rent" }] })
  for i in 0..idle {
    paper.declare(Sum { total: "Total {i}", parts: [Part { concept: "Fees" }] })
  }

  remark = seen_by_ines()
  check = paper.checks()[0]
  paper.notes[check.id()] = Note(check, remark)
  standing = each("Not signed off", "Signed off", "LAPSED")
  if standing != "Not signed off" { expect sign(edit paper, remark) }
  if standing == "LAPSED" { paper.notes.clear() }

  cell = "{sign_off_text(paper)}{untagged_text}{unreadable_text}{idle_text}"
  expect cell.starts_with(standing)
  expect rows_in(facts_csv(paper)).map(row => row.sign_off) == [cell, cell]
}

test "the sign-off cell counts the breakdowns, and the sums of a segment, that give no check" {
  (count, sums_text, breakdowns_text) = each(
    (1, "1 sum has no part tagged in its total’s segment", "1 breakdown has no check"),
    (2, "2 sums have no part tagged in their totals’ segments", "2 breakdowns have no check"),
  )
  var paper = Workpaper { draft: "5 and 6" }
  paper.tag(0, Tag { concept: "Fees", basis: year_end, scale: :ones, segment: "=North" })
  paper.tag(6, Tag { concept: "Fees", basis: year_end, scale: :ones, segment: "City" })

  // This one lacks a part, but it's on the list of checks.
  paper.declare_breakdown(Breakdown { whole: "=North", parts: ["City", "Country"] })
  for i in 0..count {
    paper.declare(Sum { total: "Fees", parts: [Part { concept: "Part {i}" }] })
    paper.declare_breakdown(Breakdown { whole: none, parts: ["City", "Region {i}"] })
  }

  rows = rows_in(facts_csv(paper))
  expect rows.map(row => row.segment) == ["'=North", "City"]
  expect rows[0].sign_off == "Not signed off\n{sums_text}.\n{breakdowns_text}."
}
