fn figures_in(draft: Str) -> List<Spot> {
  find_spots(lay_out(draft)).values().filter(spot => not spot.number.is_label)
}

test "a figure in prose has its own sentence" {
  spots = figures_in("Results\nA good year. Fees were €5m in 2026 and €4m before. Costs fell.")
  expect spots.map(spot => spot.place()) == ["Text, Results", "Text, Results"]
  expect spots[1].setting == :prose(Sentence {
    lead: "Fees were €5m in 2026 and ",
    before: " in 2026 and ",
    after: " before",
  })
}

test "a figure in a table has its row's label and its column's heading" {
  spot = figures_in("In millions:\n\t2026\t2025\nFees\t5\t4")[1]
  expect spot.place() == "Table"
  expect spot.setting == :cell(Cell {
    column: (1, 2),
    label: "Fees",
    heading: "2025",
    caption: " 2026 2025 In millions:",
  })
}

// Says which row and column each figure of a table is in.
fn places(lines: [Str]) -> List<Text> {
  figures_in(lines.join("\n")).filter_map(spot => if spot.setting is :cell(cell) {
    some("{cell.label}, {cell.heading}: {spot.number.text}")
  } else {
    none
  })
}

test "a blank in a table of aligned spaces doesn't move the figures after it" {
  expect places([
    "€m           Note    2026    2025",
    "Fees            4     312     298",
    "Tax                    50      40",
    "Disposals                      77",
  ])[3..] == ["Tax, 2026: 50", "Tax, 2025: 40", "Disposals, 2025: 77"]
}
