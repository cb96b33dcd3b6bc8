// Follows README.md's example step by step. The draft and its checks are read from there.
import test_tabs { BrowserTab, css }
import ../testing/steps {
  checks_listed, declare_sum, open_draft, rewrite, select, sheet, sign_work, stamp,
}

with test_tabs

const readme: Str = embed "../../../README.md"

fn between(start: Str, end: Str) -> Str {
  (readme.cut_text(start).1 else panic("README.md has lost its example")).cut_text(end).0
}

// The table's rows, with the verdicts in one of its columns, as in "≠ Fees 2026: Conflict".
fn promised(column: Int) -> List<Text> {
  between("| Check | At step 5 | After step 6 |\n|-|-|-|\n", "\n\n").lines().map(line => {
    cells = line.split('|').list().map(cell => cell.trim())[1..]
    (sign, verdict) = cells[column].cut(' ')
    "{sign} {cells[0]}: {verdict else ""}"
  })
}

fn shown(tab: BrowserTab) -> List<Text> {
  (checks, verdicts) = (checks_listed(tab), tab.texts(css(".check .verdict")))
  List.filled_by(checks.size, i => "{checks[i]}: {verdicts[i]}")
}

test "the example in README.md runs as it's shown" {
  set_time_limit(120s)
  tab = open_draft(between("```text\n", "\n```"))

  select(tab, "1,249")
  expect ["Concept", "Period", "Date", "Scale", "Currency"].map(field => tab.value(field))
    == ["Interest", "year", "2026-12-31", "millions", "EUR"]
  for figure in ["1,249", "1,100"] {
    expect tab.texts(css(".mark[aria-current=true]")) == [figure]
    tab.click("Tag 2 more in this column too")
  }

  for concept in ["Interest", "Fees"] {
    expect tab.value("Concept") == concept
    tab.press("enter")
  }

  declare_sum(tab, "Total income", ["Interest", "Fees"])
  expect shown(tab) == promised(1)

  rewrite(tab, "€321 million", "€312 million")
  expect shown(tab).sorted() == promised(2).sorted()

  sign_work(tab, reviewer: "Ines")
  expect stamp(tab) == :signed and sheet(tab).size == 8
}
