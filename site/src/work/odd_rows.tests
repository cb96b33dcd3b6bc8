// Rows of figures that look a little like headings, or like prose.
import test_tabs { BrowserTab, css }
import ../steps { open_draft, select, use_version }
import ./offers { title }

// Says what the form offers each of these figures, and tags it so.
fn accept_offers(tab: BrowserTab, figures: [Text]) -> List<Text> {
  var offers = List<Text>()
  for figure in figures {
    select(tab, figure)
    offers.push(["Concept", "Currency", "Scale", "Date"].map(field => tab.value(field)).join(" "))
    tab.press_in("Concept", "enter")
  }

  offers
}

test "a first row with footnote marks is a row, whose tags go with its units and year"
    with test_tabs {
  (year, mark) = each(("2026", "*"), ("2026", "¹"), ("2026*", "*"))
  draft = "{title}\n| €m | {year} | 2025 |\n| Interest | 50{mark} | 40{mark} |\n| Fees | 21 | 18 |"
  tab = open_draft(draft)
  expect accept_offers(tab, ["50", "40"])
    == ["Interest EUR millions 2026-12-31", "Interest EUR millions 2025-12-31"]
  expect use_version(tab, draft.replace("€m", "£bn")) == ["Interest, 50", "Interest, 40"]

  tab.click("Undo")
  tab.click(css("thead .mark", text: "2026"))
  tab.type("If the draft is wrong, it should read", "2024")
  tab.click("Correct the draft")
  expect tab.is_visible("This needs tagging again: Interest, 50.")
}

const regions = """
  €m                2026    2025
  Europe              50      40
  U.S.                21       –
  Asia..........       5       4
  Fees rose.  They were €76m.
  """

test "a row of aligned spaces may have a label that ends in a full stop" with test_tabs {
  tab = open_draft("{title}\n{regions}")
  expect tab.texts(css(".report p")) == ["Fees rose. They were €76m."]
  expect accept_offers(tab, ["21", "–", "5", "4"]) == [
    "U.S. EUR millions 2026-12-31",
    "U.S. EUR millions 2025-12-31",
    "Asia EUR millions 2026-12-31",
    "Asia EUR millions 2025-12-31",
  ]
  expect use_version(tab, "{title}\n{regions.replace("€m ", "£bn")}")
    == ["U.S., 21", "U.S., –", "Asia, 5", "Asia, 4"]
}
