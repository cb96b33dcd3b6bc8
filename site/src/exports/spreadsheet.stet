// The tagged facts as CSV, with a row for each appearance.
import csv { ColumnFormat }
import decimal
import ../rules/amounts { plain, reads_as }
import ../rules/checks { Check, all_checks, verdicts_by_figure }
import ../rules/facts { Fact, Subject }
import ../work/workpapers { Workpaper }
import ./remarks { note_text, sign_off_text }

const header: List<Text> = [
  "Concept", "Period", "Date", "Currency", "Amount", "To the nearest", "As printed", "Scale",
  "Sign reversed", "Place", "Result", "Reviewer's notes", "Sign-off",
]

pub fn facts_csv(paper: Workpaper) -> Text {
  facts = paper.read_facts()
  checks = all_checks(facts, paper.sums)
  verdicts = verdicts_by_figure(checks)
  notes = notes_by_subject(paper, checks)
  sign_off = sign_off_text(paper)

  // Excel needs this mark to read the file as UTF-8.
  var text = "\u{feff}{line_of(header)}"
  for fact in facts {
    var cells = cells_of(fact)
    cells.push((verdicts.get(fact.at) else :unchecked).label)
    cells.push(notes.get(fact.subject)?.join("\n") else "")
    cells.push(sign_off)
    text.add(line_of(cells))
  }

  text
}

fn cells_of(fact: Fact) -> List<Text> {
  // The columns "Amount" and "To the nearest" give the figure exactly.
  claim result.size == 10
    and reads_as(result[4], :ones, fact.figure.amount())
    and reads_as(result[5], :ones, fact.figure.half_step.mul_int(2))

  basis = fact.subject.basis
  [
    fact.subject.concept,
    basis.span.label,
    "{basis.date}",
    basis.currency,
    plain(fact.figure.amount()),
    plain(fact.figure.half_step.mul_int(2)),
    fact.printed,
    fact.scale.name,
    if fact.is_reversed { "yes" } else { "no" },
    fact.place,
  ]
}

// A note on a sum goes with its total and with each of its parts.
fn notes_by_subject(paper: Workpaper, checks: [Check]) -> Map<Subject, List<Text>> {
  var notes = Map<Subject, List<Text>>()
  for check in checks {
    note = note_text(paper, check) else continue
    for comparison in check.comparisons() {
      notes.get_or_insert(comparison.subject, []).push("[{check.title()}] {note}")
    }
  }

  notes
}

// A spreadsheet keeps only 15 digits of a number, so a longer one is marked as text.
fn line_of(cells: [Text]) -> Text {
  formats = cells.map(cell => if decimal.split(cell) is none {
    ColumnFormat.general
  } else {
    ColumnFormat.of_exact_number(cell)
  })

  var writer = csv.Writer.for_people(',', columns: formats)
  writer.write_row(cells)
  writer.take_text()
}
