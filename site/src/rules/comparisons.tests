import time
import ./amounts
import ./examples { fact, year_end }
import ./facts { Basis }

fn verdicts(facts: [Fact]) -> List<Verdict> { compare(facts).values().map(it => it.verdict()) }

fn judge(numbers: Str) -> List<Verdict> {
  verdicts(numbers.words().list().map(number => fact("Profit", number)))
}

expect judge("") == []
expect judge("1.2") == [:unchecked]
expect judge("1.2 1.20") == [:exact]
expect judge("1.2 1.249") == [:rounding]
expect judge("1.2 -1.2") == [:conflict]
expect judge("0 -0.4") == [:rounding]

test "a half rounds away from zero, and to only one figure" {
  expect judge("1.3 1.25000") == [:rounding]
  expect judge("1.2 1.251") == [:conflict]
  expect judge("1.2 1.3") == [:conflict]
  expect judge("-1.2 -1.3") == [:conflict]

  // 1.25 has been rounded too, and 1.247 rounds to both.
  expect judge("1.2 1.25") == [:rounding]
}

test "one amount has to fit every appearance, and not just its neighbor" {
  expect judge("1.2 1.25 1.3") == [:conflict]
  expect judge("1.2 1.3 1.25") == [:conflict]
}

test "scales are applied before figures are compared" {
  rough = fact("Profit", "1.2", scale: :billions)
  expect verdicts([rough, fact("Profit", "1249", scale: :millions)]) == [:rounding]
  expect verdicts([rough, fact("Profit", "1.2", scale: :millions)]) == [:conflict]
}

test "figures for another date, span, currency, concept or segment are kept apart" {
  earlier = time.Date { year: 2026, month: 12, day: 30 }
  other = each(
    fact("Profit", "9", basis: Basis { ..year_end, date: earlier }),
    fact("Profit", "9", basis: Basis { ..year_end, span: :three_months }),
    fact("Profit", "9", basis: Basis { ..year_end, currency: "USD" }),
    fact("Costs", "9"),
    fact("Profit", "9", segment: "Retail"),
  )
  expect verdicts([fact("Profit", "1"), other]) == [:unchecked, :unchecked]
}

test "the finest appearance has the smallest last digit, whatever its decimals" {
  facts = [fact("Profit", "1.25", scale: :billions), fact("Profit", "1249", scale: :millions)]
  expect amounts.plain(compare(facts).values()[0].finest().figure.amount()) == "1249000000"
}

test "each segment's figures are compared among themselves" {
  facts = [
    fact("Profit", "1", segment: "Retail"), fact("Profit", "5", segment: "Trade"),
    fact("Profit", "1", segment: "Retail"), fact("Profit", "7", segment: "Trade"),
  ]
  expect verdicts(facts) == [:exact, :conflict]
}
