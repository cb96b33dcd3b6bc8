import time
import ./examples { fact, year_end }
import ./facts { Basis }
import ./sums { Part }

const income = Formula.sum(Sum { total: "Income", parts: [Part { concept: "Fees" }] })
const by_region = Formula.sum(Sum { total: "Income", parts: [Part { concept: "Europe" }] })

test "each sum is listed for each period and currency of its total, with the worst first" {
  dollars = Basis { ..year_end, currency: "USD" }
  far_off = Basis { ..year_end, date: time.Date { year: 9999, month: 12, day: 31 } }
  facts = [
    fact("Income", "3"), fact("Income", "4", basis: dollars), fact("Fees", "9", basis: far_off),
    fact("Fees", "3"), fact("Income", "5", basis: far_off),
  ]

  expect all_checks(facts, [income])
      .map(it => "{it.id().subject.basis.label()} {it.verdict().sign}")
    == ["Year to 31 Dec 9999 · EUR ≠", "Year to 31 Dec 2026 · USD ?", "Year to 31 Dec 2026 · EUR ="]
  expect all_checks(facts, [income, by_region]).size == 6
  expect all_checks([], [income]) == []
}

test "a figure shows the worst verdict of its checks, in whichever order they come" {
  facts = [
    Fact { ..fact("Income", "3"), at: 1 },
    Fact { ..fact("Fees", "3"), at: 2 },
    Fact { ..fact("Europe", "9"), at: 3 },
  ]

  checks = all_checks(facts, [income, by_region])
  verdicts = verdicts_by_figure(each(checks, checks.reversed()))
  expect [1, 2, 3].map(at => verdicts[at]) == [:conflict, :exact, :conflict]
}
