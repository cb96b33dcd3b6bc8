import test_tabs { BrowserTab, css, open_tab }
import ../testing/drafts { title }
import ../testing/steps { declare_breakdown, enter_breakdown, open_draft, select, tag_as, tally }

with test_tabs

fn equations(tab: BrowserTab) -> List<Text> { tab.texts(css(".equation")) }

// The group has 9, North 4 and South 3.
fn open_loans() -> BrowserTab {
  tab = open_draft("{title}\nLoans were €9 million, with €4 million here and €3 million there.")
  for (figure, segment) in [("€9 million", ""), ("€4 million", "North"), ("€3 million", "South")] {
    select(tab, figure)
    tab.type("Segment", segment)
    tab.press("escape")
    tag_as(tab, figure, "Loans")
  }

  tab
}

test "a breakdown's check has a sum's card and chart, and marks its figures" {
  tab = open_loans()
  declare_breakdown(tab, "Group = north + South")
  expect tab.texts(css(".sum li")) == ["Loans · Year to 31 Dec 2026 · EUR: Conflict"]
  expect tally(tab) == "1 0 0 0" and tab.count(css(".mark.is-conflict")) == 3
  expect tab.texts(css(".check .title strong")) == ["Loans, as the breakdown Group = North + South"]
  expect tab.texts(css(".addition li"))
    == ["+ Loans in North €4 million", "+ Loans in South €3 million", "Loans €9 million"]
  expect tab.attribute(css(".track:nth-child(2)"), "aria-label") == "6 million to 8 million"
}

test "each breakdown is judged by itself, and a missing part is named" {
  tab = open_loans()
  for equation in [
    "Group = North + South",
    "Group = North + South + West",
    "North = City + Country",
  ] {
    declare_breakdown(tab, equation)
  }

  expect tab.texts(css(".sum li")).map(it => it.cut_last(':').1 else it)
    == [" Conflict", " Not checked", "No check, until its whole and a part are tagged alike"]
  expect tally(tab) == "1 1 0 0"
  tab.click(css(".check.is-unchecked .summary"))
  expect tab.is_visible("Nothing is tagged as Loans in West for this period and currency.")
}

test "a breakdown that's refused says why" {
  (equation, why) = each(
    ("North = North + City", "A whole can’t be one of its own parts."),
    ("North = Group + City", "The group can’t be a part."),
    ("Group = North + north", "A segment can’t be a part twice."),
    ("Group = North", "Give two or more parts. Enter or a comma ends each name."),
  )
  tab = open_tab("/")
  enter_breakdown(tab, equation)
  expect tab.texts(css(".preview")) == [why] and tab.is_disabled("Save the breakdown")
}

test "a breakdown is kept once, changed in its place and deleted, and each step can be undone" {
  tab = open_tab("/")
  for equation in ["Group = North + South", "Group = A + B", "group = a + b"] {
    declare_breakdown(tab, equation)
  }

  tab.click("Edit the breakdown Group = North + South")
  declare_breakdown(tab, "Europe = West")
  expect equations(tab) == ["Europe = North + South + West", "Group = A + B"]
  tab.click("Delete the breakdown Group = A + B")
  expect equations(tab) == ["Europe = North + South + West"]

  for _ in 0..2 { tab.click("Undo") }
  tab.reload()
  tab.click("Breakdowns")
  expect equations(tab) == ["Group = North + South", "Group = A + B"]
}

test "the keyboard alone declares one, from a known segment and a new one" {
  tab = open_loans()
  tab.click("Breakdowns")
  tab.focus("The whole")
  for key in ["tab", "down", "enter", "R", "e", "s", "t", "enter", "tab", "enter"] {
    tab.press(key)
  }

  expect equations(tab) == ["Group = North + Rest"]
}

test "a last part that's typed without Enter is saved too" {
  tab = open_tab("/")
  enter_breakdown(tab, each("Group = North", "Group = North + West"))
  tab.type("is made up of", "South")
  tab.click("Save the breakdown")
  expect equations(tab).size == 1 and equations(tab)[0].ends_with(" + South")
}
