// A row's label may have an amount in it, which says nothing about the units of the row's figures.
import test_tabs
import ../steps { amounts_exported, open_draft, select }
import ./offers { title }

const deposits = """
  | €m | 2026 |
  | Current accounts | 500 |
  | Deposits over €100,000 | 300 |
  | Loans above $1 billion | 7 |
  | Ordinary shares of 25 pence each | 12 |
  | Dividends paid (€0.50 per share) | 26 |
  | Assets (€bn) | 9.1 |
  | Audit fees (€000) | 45 |
  | Earnings per share | 1.25 |
  """

test "a column is tagged in its table's units, but for rows with units alone" with test_tabs {
  tab = open_draft("{title}\n{deposits}")
  select(tab, "300")
  expect tab.value("Scale") == "millions" and tab.value("Currency") == "EUR"

  select(tab, "500")
  tab.click("Tag 7 more in this column too")
  expect amounts_exported(tab)
    == [
      "500000000", "300000000", "7000000", "12000000", "26000000", "9100000000", "45000", "1.25",
    ].map(amount => "{amount} EUR")
}
