// Every tagged fact, to search, sort and filter.
import fields
import time
import extra/data_table { DataTable, column }
import ../desk
import ../rules/amounts
import ../rules/comparisons { Verdict }
import ../rules/facts { Fact, segment_label }
import ../selection

pub data Row {
  at: Int,
  concept: Text,
  segment: Text,
  date: time.Date,
  period: Text,
  currency: Text,
  printed: Text,
  amount: Text,
  verdict: Verdict,
}

pub Row is fields.Fields

fn row_of(fact: Fact, verdict: Verdict) -> Row {
  basis = fact.subject.basis
  Row {
    at: fact.at,
    concept: fact.subject.concept,
    segment: segment_label(fact.subject.segment),
    date: basis.date,
    period: basis.period(),
    currency: basis.currency,
    printed: fact.printed,
    amount: amounts.in_words(fact.figure.amount(), :ones),
    verdict,
  }
}

pub view FactsTable() {
  live verdicts = Verdict.all.map(it => data_table.FilterOption { value: it.name, label: it.label })
  live columns = [
    column("concept", "Concept", cell_class: "wrap"),
    column("segment", "Segment", filter: true, cell_class: "wrap"),
    column("date", "Period", cell_class: "wrap", also_shows: ["period"]),
    column("printed", "As printed", sortable: false, numeric: true),
    column("amount", "Read as", sortable: false, numeric: true),
    column("currency", "Unit", filter: true),
    column("verdict", "Result", options: @verdicts),
  ]
  live rows = desk.facts.map(fact => row_of(fact, desk.verdicts.get(fact.at) else :unchecked))
  live table =
    data_table.table(@rows, row => "{row.at}", @columns, default_sort: "concept,segment,-date")

  <DataTable table={@table} class="facts" label="Tagged facts" empty="Nothing has been tagged yet.">
    view cell(row, field) {
      match field {
        "date" => "{row.period}"
        "printed" => <button class="link" on.click={selection.open(row.at)}>{row.printed}</button>
        "verdict" => <span class="result is-{row.verdict.name}">{row.verdict.label}</span>
        else => "{@table.cell_text(row, field)}"
      }
    }
  </DataTable>
}
