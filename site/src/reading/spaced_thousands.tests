// Figures in prose whose thousands are parted by spaces.
import test_tabs { css }
import ../rules/amounts
import ../testing/drafts { title }
import ../testing/steps { open_draft, tag_as, tally }
import ../work/corrections { correct }
import ../work/workpapers { Workpaper }
import ./documents { lay_out, unreadable_in }
import ./pastes { tidy }
import ./spots { spots_in }

// The amount of each figure in a paste, and then whatever is flagged.
fn amounts_in(pasted: Str) -> List<Text> {
  draft = tidy(pasted)
  numbers = spots_in(draft).values().map(spot => spot.number).filter(it => not it.is_label)
  numbers.map(it => amounts.plain(it.numeral.at_scale(it.scale else :ones).amount()))
    + unreadable_in(lay_out(draft))
}

test amounts_in {
  "Loans were 1 249 million euros."      => ["1249000000"]
  "€-1 249m"                             => ["-1249000000"]
  "€(1 249)m"                            => ["-1249000000"]
  "12 345 678 euros"                     => ["12345678"]
  "In 2025 500 million euros were lent." => ["500000000"]
  "Tier 1 250 million euros"             => ["250000000"]
  "Total 734 700"                        => ["734", "700"]
}

test "1 249 million euros conflicts with a table's 249, and is exact with 1,249" with test_tabs {
  (cell, verdicts) = each(("249", "1 0 0 0"), ("1,249", "0 0 0 1"))
  tab = open_draft("{title}\n€m\t2026\nLoans\t{cell}\n\nLoans were 1 249 million euros.")
  expect tab.texts(css(".report p .mark")) == ["1 249 million"]
  tag_as(tab, cell, "Loans")
  tab.type("Currency", "EUR")
  expect tab.texts(css(".reading")) == ["Read as 1,249,000,000 EUR, to the nearest 1,000,000."]
  tab.press_in("Concept", "enter")
  expect tally(tab) == verdicts
}

// Each has its digits at the "@", and says what sign and scale they have.
const forms: List<(Text, Text, Int)> = [
  ("@ million", "", 6), ("@bn", "", 9), ("@-million", "", 6), ("@ thousand euros", "", 3),
  ("@ EUR", "", 0), ("@€", "", 0), ("@ $", "", 0), ("@ €m", "", 6), ("@%", "", 0),
  ("@ euros", "", 0), ("@ Euro", "", 0), ("@ U.S. dollars", "", 0), ("@ Swiss francs", "", 0),
  ("€@", "", 0), ("SEK @m", "", 6), ("euros @", "", 0), ("€+@", "", 0), ("+@m", "", 6),
  ("-@m", "-", 6), ("−@ euros", "-", 0), ("€-@", "-", 0), ("-€@m", "-", 6), ("$−@bn", "-", 9),
  ("(@m)", "-", 6), ("(@) million", "-", 6), ("(@ euros)", "-", 0), ("(@) euros", "-", 0),
  ("€(@)", "-", 0), ("$(@)m", "-", 6), ("(€@)", "-", 0), ("(@ EUR)", "-", 0), ("EUR ( @ )", "-", 0),
  ("(@ million in all)", "", 6), ("€(@ in all)", "", 0),
]

// Some of these end in a label.
const leads: List<Text> = [
  "", "Loans were ", "In 2025 ", "Tier 1 ", "See note 12 ", "CET1 ", "In Q4 ", "On June 30 ",
  "On 2026-06-30 ", "In 2025-26 ",
]

type First = Int where 1 <= it <= 999
type Groups = List<u16> where 1 <= it.size <= 8

test "with any sign, and a scale or a currency, spaced thousands are read whole and once" (
  first: First,
  groups: Groups,
  has_fraction: Bool,
  picks: (u8, u8),
) {
  parts = ["{first}"] + groups.map(group => Int(group % 1000).zero_pad(3))
  (lead, space) = (leads[Int(picks.0) % leads.size], ["\u{a0}", " ", " "][Int(picks.1) % 3])
  numeral = "{parts[0]}{space}{parts[1..].join(" ")}{if has_fraction { ".5" } else { "" }}"
  for (form, sign, exponent) in forms {
    text = "{lead}{form.replace("@", numeral)}."
    fraction = if not has_fraction {
      "0".repeat(exponent)
    } else if exponent == 0 {
      ".5"
    } else {
      "5{"0".repeat(exponent - 1)}"
    }

    expect "{text} {amounts_in(text).last() else ""}" == "{text} {sign}{parts.join("")}{fraction}"
  }
}

test "with no scale or currency, or with other groups or spaces, they stay separate numbers" {
  text = each(
    "Total 734 700 in all.",
    "Total (734 700) in all.",
    "Total 734 700 European branches.",
    "Total 734 700 m of cable.",
    "Total 734 70 million.",
    "Total 734 7000 million.",
    "Total 7340 700 million.",
    "Total 7.34 700 million.",
    "Total .34 700 million.",
    "Total 7,340 700 million.",
    "Total 734 700,000 euros.",
    "Total 734\n700 million euros were lent.",
    "734\n700 million euros were lent.",
  )
  expect amounts_in(text).size == 2
}

test amounts_in {
  "Staff 734 700 €5m"                => ["734", "700", "5000000"]
  "Some 500-1 249 million euros"     => ["500", "1249000000"]
  "In May 25 000 euros were lent."   => ["25000"]
  "Tier\u{a0}1 250 million euros"    => ["1", "250000000"]
  "Notes (1 249 million in all)"     => ["1249000000"]
  "It was 1 249 EUR (1 100)."        => ["1249", "-1100"]
  "It was 1 249,5 million."          => ["1 249,5 million"]
  "Loans were 1\n249 million euros." => ["1249000000"]
  "Loans: EUR 1\n249 million."       => ["1249000000"]
}

test "a spaced figure can be corrected, though its currency is no part of it" {
  paper = Workpaper { draft: "Loans were 12 345 678 euros." }
  [spot] = spots_in(paper.draft).values() else panic("it isn't one figure")
  expect correct(paper, spot.number, "12 345 679")?.paper.draft == "Loans were 12 345 679 euros."
  expect correct(paper, spot.number, "12 34") is none
}
