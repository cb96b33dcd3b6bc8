// The tagged facts as CSV, with a row for each appearance.
import csv { ColumnFormat }
import decimal
import ../rules/amounts { plain, reads_as }
import ../rules/checks { Check }
import ../rules/facts { Fact, Subject, segment_label }
import ../work/workpapers { Workpaper }
import ./findings { Findings, Gaps, findings_of }
import ./remarks { note_text, sign_off_text }

const header: List<Text> = [
  "Concept", "Segment", "Period", "Date", "Currency", "Amount", "To the nearest", "As printed",
  "Scale", "Sign reversed", "Place", "Result", "Reviewer's notes", "Sign-off",
]

pub fn facts_csv(paper: Workpaper) -> Text {
  Findings { facts, checks, verdicts, gaps } = findings_of(paper)
  notes = notes_by_subject(paper, checks)
  sign_off = sign_off_text(paper) + count_lines(gaps)

  // Excel needs this mark to read the file as UTF-8.
  var text = "\u{feff}{line_of(header)}"
  for fact in facts {
    var cells = cells_of(fact)
    cells.push((verdicts.get(fact.at) else :unchecked).label)
    cells.push(notes.get(fact.subject)?.join("\n") else "")
    cells.push(sign_off)
    text.add(line_of(cells))
  }

  text
}

// Work that was never checked has no row, so it's counted under the sign-off.
fn count_lines(gaps: Gaps) -> Text {
  count_line(gaps.untagged.size, "figure is untagged", "figures are untagged")
    + count_line(gaps.unreadable.size, "number is unreadable", "numbers are unreadable")
    + count_line(
      gaps.idle_sums.size,
      "sum has no tag for its total",
      "sums have no tag for their totals",
    )
    + count_line(
      gaps.partless_sums.size,
      "sum has no part tagged in its total’s segment",
      "sums have no part tagged in their totals’ segments",
    )
    + count_line(gaps.idle_breakdowns.size, "breakdown has no check", "breakdowns have no check")
}

fn count_line(count: Int, one: Str, several: Str) -> Text {
  if count == 0 { "" } else { "\n{count.with_noun(one, several)}." }
}

fn cells_of(fact: Fact) -> List<Text> {
  // The columns "Amount" and "To the nearest" give the figure exactly.
  claim result.size == 11
    and reads_as(result[5], :ones, fact.figure.amount())
    and reads_as(result[6], :ones, fact.figure.half_step.mul_int(2))

  basis = fact.subject.basis
  [
    fact.subject.concept,
    segment_label(fact.subject.segment),
    basis.span.label,
    "{basis.date}",
    basis.currency,
    plain(fact.figure.amount()),
    plain(fact.figure.half_step.mul_int(2)),
    fact.printed,
    fact.scale.name,
    if fact.is_reversed { "yes" } else { "no" },
    fact.place,
  ]
}

// A note on a sum goes with its total and with each of its parts.
fn notes_by_subject(paper: Workpaper, checks: [Check]) -> Map<Subject, List<Text>> {
  var notes = Map<Subject, List<Text>>()
  for check in checks {
    note = note_text(paper, check) else continue
    for comparison in check.comparisons() {
      notes.get_or_insert(comparison.subject, []).push("[{check.title()}] {note}")
    }
  }

  notes
}

// A spreadsheet keeps only 15 digits of a number, so a longer one is marked as text.
fn line_of(cells: [Text]) -> Text {
  formats = cells.map(cell => if decimal.split(cell) is none {
    ColumnFormat.general
  } else {
    ColumnFormat.of_exact_number(cell)
  })

  var writer = csv.Writer.for_people(',', columns: formats)
  writer.write_row(cells)
  writer.take_text()
}
