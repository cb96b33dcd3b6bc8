import test_tabs { css, open_tab }
import ../testing/steps { rewrite, tally }

with test_tabs

test "correcting the sample clears its conflicts, and lets the waiting sum be checked" {
  tab = open_tab("/")
  rewrite(tab, "€0.6 billion", "€0.54 billion")
  rewrite(tab, "103,433", "103,343")
  expect tally(tab) == "0 0 9 8"
}

test "a correction has to be one number" {
  tab = open_tab("/")
  rewrite(tab, "103,433", each("", "about 5", "1.234,5", "1 2"))
  expect tab.is_visible("Write one number, such as (1,249) or €1.2 billion.")
  expect tab.is_disabled("Undo")
}

test "a figure that loses its scale word loses its tag, and the page says so" {
  tab = open_tab("/")
  rewrite(tab, "€0.6 billion", "€538")
  expect tab.is_visible("This needs tagging again: Impairment charges, €0.6 billion.")
  expect tab.texts(css(".mark.untagged"))[0] == "€538"
}
