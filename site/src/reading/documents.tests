import ./pastes { tidy }

// Shows figures in square brackets, and labels in angle brackets.
fn marked(passage: Passage) -> Text {
  passage.pieces
    .map(piece => match piece {
      :words(text) | :unreadable(text) => "{text}"
      :number(number) => if number.is_label { "<{number.text}>" } else { "[{number.text}]" }
    })
    .join("")
}

fn outline(draft: Str) -> List<Text> {
  var lines = List<Text>()
  for block in lay_out(draft) {
    match block {
      :heading(passage) => lines.push("heading {marked(passage)}")
      :paragraph(passage) => lines.push(marked(passage))
      :grid(found) => {
        for row in found.head { lines.push("head {row.map(marked).join(";")}") }
        for row in found.body { lines.push("row {row.map(marked).join(";")}") }
      }
    }
  }

  lines
}

expect outline("") == [] and outline("\n \n#\n") == []

expect outline("Results for 2026\n\nProfit was €5m.\n## Up 4%")
  == ["heading Results for <2026>", "Profit was [€5m].", "heading Up [4%]"]

expect outline("Q4 ended 31 December (Note 7) with 40 branches.")
  == ["Q<4> ended <31> December (Note <7>) with [40] branches."]

expect outline("•\tFees rose 4%.") == ["•\tFees rose [4%]."]

expect outline("Fees rose.  €5  million") == ["Fees rose.  [€5  million]"]
expect outline("Of 1989, 1990, 2069 and 2070.") == ["Of [1989], <1990>, <2069> and [2070]."]

test "a table is read from tabs, bars or aligned spaces" {
  draft = each(
    "\t2026\t2025\nFees\t(12)\t2024\nOther\t—\t7",
    "| | 2026 | 2025 |\n|---|--:|--:|\n| Fees | (12) | 2024 |\n| Other | — | 7 |",
    "            2026   2025\nFees        (12)   2024\nOther          —      7",
  )
  expect outline(draft) == ["head ;<2026>;<2025>", "row Fees;[(12)];[2024]", "row Other;[—];[7]"]

  [:grid(found)] = lay_out(draft) else panic("there's no table")
  for number in found.body.flat_map(row => row.flat_map(cell => cell.numbers())) {
    expect draft[number.at..].starts_with(number.text)
  }
}

test "units belong to the head, and a label with no figures to the body" {
  expect outline("\t2026\n\t€000\nAssets\t\nCash\t5")
    == ["head ;<2026>", "head ;[€000]", "row Assets;", "row Cash;[5]"]
}

test "a dash is as precise as its column" {
  [:grid(found)] = lay_out("Fees\t1.25\t3\nOther\t-\t-") else panic("there's no table")
  expect found.body[1][1..].map(cell => cell.numbers()[0].numeral.decimals) == [2, 0]
}

test "a dash is a zero in the first row too, and with its units" {
  expect outline("\t2026\nFees\t-\nTax\t3") == ["head ;<2026>", "row Fees;[-]", "row Tax;[3]"]

  [:grid(found)] = lay_out(tidy("Fees\t€\t—\t–\t%\t$ -\tNil\t7")) else panic("there's no table")
  expect found.body[0]
      .flat_map(cell => cell.numbers())
      .map(it => "{it.text} {it.currency else "?"}")
    == ["€— EUR", "–% %", "$ - ?", "Nil ?", "7 ?"]
}

test "one per-share row doesn't make a dash more precise" {
  [:grid(found)] =
    lay_out("Other\t-\nFees\t3\nTax\t1\nPer share\t0.25") else panic("there's no table")
  expect found.body[0][1].numbers()[0].numeral.decimals == 0
}

test "a paste doesn't part a number from its parenthesis or its scale" {
  expect outline(tidy("It lost (**1.2**) billion.")) == ["It lost [(1.2) billion]."]
  expect outline(tidy("Tax\t$\t(56\t)\r\nFees\t\t9\t")) == ["row Tax;;[$(56)];", "row Fees;;[9];"]
  expect outline(tidy("Profit was €1.2\r\nbillion.")) == ["Profit was [€1.2 billion]."]
}

const fragments: List<Text> = ["\n", "\t", "|", "  ", "#", "-", "12", "(", ")", "€", "Fees", "2026"]

test "any paste can be laid out" (picks: List<u8>) {
  _ = lay_out(tidy(picks.map(pick => fragments[Int(pick) % fragments.size]).join("")))
}

test "a cell in parentheses or after a dash isn't read as positive" {
  expect unreadable_in(lay_out("Fees\t1\t(XOF 5)\t—56")) == ["(XOF 5)", "—56"]
  expect outline(tidy("Fees\t1\t（56）\t(\t2019\t)")) == ["row Fees;[1];[(56)];;[(2019)];"]
}

test "a note mark or a phrase in a cell isn't taken for a sign" {
  cell = each("(Note 4)", "(a) 56", "56 (a)", "Fixed (for 5 years)", "- Fees rose 4%")
  expect unreadable_in(lay_out("Fees\t1\t{cell}")) == []
}
