import ./notes { Remark }
import ./offers { checks_in, periods_in, tagged_as_offered, title, with_bars_or_tabs }
import ./revisions { revise }
import ./signing { sign }
import ./workpapers { Workpaper }

const income = """
  | €m | 2026 | 2025 |
  |-|-|-|
  | Fees | 2.9 | 2.7 |
  | Loans | 5.0 | 6.0 |
  """

const this_year = "Year to 31 Dec 2026"
const last_year = "Year to 31 Dec 2025"

fn as_offered(body: Str) -> Workpaper { tagged_as_offered(Workpaper { draft: "{title}\n{body}" }) }

test "an amount gives no period to the rest of its sentence, or to the table under it" {
  (between, grid) = (each("\nIncome\n", "\n", "\n\n"), each(with_bars_or_tabs(income)))
  var paper = as_offered("Fees were €2.9m (2025: €2.4m).{between}{grid}")
  expect periods_in(paper) == [this_year, last_year, this_year, last_year, this_year, last_year]
  expect checks_in(paper) == ["≠ Fees, {last_year}", "= Fees, {this_year}"]
  expect not sign(edit paper, Remark { reviewer: "Ines", text: "Seen.", at: Clock.now() })
}

test "a new version that changes 2.8m to 2.9m drops no tag" {
  paper = as_offered("Fees were €2.8m (2025: €2.4m).\n{each(with_bars_or_tabs(income))}")
  expect checks_in(paper).sorted() == ["≠ Fees, {last_year}", "≠ Fees, {this_year}"]

  revision = revise(paper, paper.draft.replace("€2.8m", "€2.9m"))
  expect revision.losses() == []
  expect checks_in(revision.paper) == ["≠ Fees, {last_year}", "= Fees, {this_year}"]
}

test "9m is no period if it has a currency or a decimal point" {
  amount = each("€9m", "EUR 9m", "€9M", "(€1,234.9m)")
  expect periods_in(as_offered("Fees were {amount} and loans were €5m.")) == [this_year, this_year]
  expect periods_in(as_offered("We had 2.9m customers and fees of €5m.")) == [this_year]
}

test "9M with neither is still nine months" {
  expect periods_in(as_offered("In 9M 2026, fees were €5m.")) == ["9 months to 31 Dec 2026"]
  expect periods_in(as_offered("We had 9m customers and fees of €5m."))
    == ["9 months to 31 Dec 2026"]

  grid = each(with_bars_or_tabs("| €m | 9M 2025 |\n|-|-|\n| Fees | 5 |"))
  expect periods_in(as_offered(grid)) == ["9 months to 30 Sep 2025"]
}
