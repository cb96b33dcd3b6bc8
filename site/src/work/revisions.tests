import ../rules/examples { year_end }
import ./sample

// Tags each figure with its own text, revises the draft, and says where each tag went.
fn moves(before: Str, after: Str) -> List<Text> {
  var paper = Workpaper { draft: before }
  for at, spot in find_spots(lay_out(before)) {
    if not spot.number.is_label {
      paper.tag(at, Tag { concept: spot.number.text, basis: year_end, scale: :ones })
    }
  }

  revision = revise(paper, after)
  facts = revision.paper.facts(find_spots(lay_out(after)))
  expect facts.size + revision.dropped.size == paper.tags.size
  facts.map(fact => "{fact.subject.concept}>{fact.printed}")
}

expect revise(sample.workpaper, sample.draft) == Revision { paper: sample.workpaper, dropped: [] }

test "a tag follows its sentence, even if the number changes" {
  expect moves(
    "Fees were €1bn and tax €2m.",
    "We had 9 branches. Fees were €990m and tax €2m. Good.",
  ) == ["€1bn>€990m", "€2m>€2m"]
}

test "a tag is dropped if its sentence now says something else" {
  expect moves(
    "Fees were €5m in 2026.",
    each("Costs were €5m in 2026.", "Fees were €5m in 2025.", "Fees were €5,000,000 in 2026."),
  ) == []
}

const grid = "€m\t2026\t2025\nFees\t1\t2\nTax\t3\t4"

test "a cell's tag follows its row and its column" {
  expect moves(grid, "€m\t2025\t2026\nTax\t4\t30\nNew\t5\t6\nFees\t2\t1")
    == ["4>4", "3>30", "2>2", "1>1"]
  expect moves(grid, "€m\t2027\t2026\nFees\t7\t1\nTax\t8\t3") == ["1>1", "3>3"]
}

expect moves(grid, grid.replace("€m", each("€bn", "£m"))) == []

test "tags stay with their own section, and aren't guessed among twins" {
  expect moves("Retail\nFees\t1\nTrade\nFees\t2", "Trade\nFees\t3") == ["2>3"]
  expect moves("Retail\nFees\t1", "Retail banking\nFees\t1") == ["1>1"]
  expect moves("Other\t1\nOther\t2", "Other\t3") == []
}
