import ../rules/checks { all_checks }
import ../rules/examples { fact }
import ../rules/sums { Part }

const profit = Sum {
  total: "Profit",
  parts: [Part { concept: "Income" }, Part { concept: "Costs", is_subtracted: true }],
}

// The facts are written as in "Income 5, Costs 3", and are in millions.
fn explained(written: Str) -> List<Text> {
  facts = written.split_text(", ")
    .list()
    .map(it => fact(it.cut(' ').0, it.cut(' ').1 else "", scale: :millions))
  all_checks(facts, [:sum(profit)]).map(explain)
}

expect equation(profit) == "Profit = Income − Costs"
expect explained("Tax 5") == []
expect explained("Tax 5, Tax 5.0") == ["Every appearance gives the same amount."]

expect explained("Tax 1.2, Tax 1.25, Tax 1")
  == ["Any amount between 1.245 million and 1.25 million rounds to all 3."]

expect explained("Tax 5, Tax 7.0")
  == ["No amount rounds to both. Even after rounding, they’re 1.45 million apart."]

expect explained("Tax 6, Tax 5")
  == ["No amount rounds to both. They meet at 5.5 million, which rounds only one way."]

expect explained("Tax -5, Tax 5.2")[0].contains("They differ only in sign.")

expect explained("Income 5, Costs 3, Profit 2") == ["The parts add up to the total as printed."]

expect explained("Income 5, Costs 3, Profit 1") == [
  "The parts add up to 2 million, which is 1 million more than the total. Rounding can explain that.",
]

expect explained("Income 5, Profit 5")
  == ["Nothing is tagged as Costs for this period and currency."]

expect explained("Income 5, Costs 3, Costs 9, Profit 2")[1]
  == "This can’t be added up until the appearances of Costs agree."
