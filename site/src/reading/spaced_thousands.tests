// Figures in prose whose thousands are parted by spaces.
import test_tabs { css }
import ../rules/amounts
import ../steps { open_draft, tag_as, tally, title }
import ./documents { lay_out, unreadable_in }
import ./pastes { tidy }
import ./spots { spots_in }

// The amount of each figure in a paste, and then whatever is flagged.
fn amounts_in(pasted: Str) -> List<Text> {
  draft = tidy(pasted)
  numbers = spots_in(draft).values().map(spot => spot.number).filter(it => not it.is_label)
  numbers.map(it => amounts.plain(it.numeral.at_scale(it.scale else :ones).amount()))
    + unreadable_in(lay_out(draft))
}

test amounts_in {
  "Loans were 1 249 million euros."      => ["1249000000"]
  "€-1 249m"                             => ["-1249000000"]
  "€(1 249)m"                            => ["-1249000000"]
  "12 345 678 euros"                     => ["12345678"]
  "In 2025 500 million euros were lent." => ["500000000"]
  "Tier 1 250 million euros"             => ["250000000"]
  "Total 734 700"                        => ["734", "700"]
}

test "1 249 million euros conflicts with a table's 249, and is exact with 1,249" with test_tabs {
  (cell, verdicts) = each(("249", "1 0 0 0"), ("1,249", "0 0 0 1"))
  tab = open_draft("{title}\n€m\t2026\nLoans\t{cell}\n\nLoans were 1 249 million euros.")
  expect tab.texts(css(".report p .mark")) == ["1 249 million"]
  tag_as(tab, cell, "Loans")
  tab.type("Currency", "EUR")
  expect tab.texts(css(".reading")) == ["Read as 1,249,000,000 EUR, to the nearest 1,000,000."]
  tab.press_in("Concept", "enter")
  expect tally(tab) == verdicts
}
