import test_tabs { css, open_tab }
import ./testing/steps { rewrite }

with test_tabs

test "a first visit shows the sample, with its figures picked out" {
  tab = open_tab("/")
  expect tab.texts(css(".report p:last-child .untagged")) == ["€1.25 billion", "€1,069 million"]
  expect tab.texts(css(".report tbody tr:nth-child(3) .mark")) == ["303", "(42)", "8,906", "8,455"]
}

test "the keys undo and redo" {
  tab = open_tab("/")
  tab.click("Sums")
  tab.click("Delete the sum for Net loans")
  tab.press("ctrl+z")
  expect tab.count(css(".sum")) == 3
  tab.press("ctrl+shift+z")
  expect tab.count(css(".sum")) == 2
}

test "each panel fits a phone" {
  tab = open_tab("/")
  tab.resize(390, 800)
  tab.click(css(".mark", text: "€4.8 billion"))
  for panel in ["Checks", "Tag", "Sums", "Breakdowns", "Sign-off"] {
    tab.click(panel)
    expect not tab.overflows_horizontally(css("html"))
    expect not tab.overflows_horizontally(css(".panel"))
  }
}

test "clicking and typing at random breaks nothing" {
  set_time_limit(120s)
  open_tab("/").run_random_steps(150)
}

test "wherever a long text is typed, a reload asks before it's lost, and otherwise doesn't ask" {
  set_time_limit(120s)
  (button, field) = each(
    ("New draft", "Draft text"),
    ("Edit draft", "Draft text"),
    ("Sign-off", "Sign-off note"),
    ("Add a reviewer’s note", "Note on this check"),
  )
  has_typed = each(true, false)
  tab = open_tab("/")
  rewrite(tab, "€0.6 billion", "€0.54 billion")
  rewrite(tab, "103,433", "103,343")
  tab.click(
    if field == "Note on this check" {
      css(".check:first-of-type button", text: button)
    } else {
      button
    }
  )
  if has_typed { tab.type(field, "Half done") }

  tab.reload()
  expect tab.browser_messages().has("Leave site?") == has_typed
}

test "everything that has a tooltip can take the keyboard's focus" {
  tab = open_tab("/")
  tab.click(css(".mark", text: "1,096"))
  tab.click(each("Checks", "Tag", "Sums", "Breakdowns", "Sign-off"))
  expect tab.count(css("[data-tip]")) > 0
  expect tab.count(css(`[data-tip]:not(button, input, [tabindex="0"])`)) == 0
}
