import ../reading/documents { lay_out }
import ../reading/spots { find_spots }
import ../rules/examples { year_end }

const draft =
  "Fees\t11\t12\nOther\t21\t22\nTax\t31\t32\nOther\t41\t42\n\t51\t52\nProfit per share\t61\t62"

const fees = Tag { concept: "Fees", basis: year_end, scale: :millions, is_reversed: true }

fn start_of(number: Str) -> Int { draft.find_bytes(number) else panic("it's not in the draft") }

fn rest(number: Str, paper: Workpaper) -> List<Text> {
  spots = find_spots(lay_out(draft))
  rest_of_column(spots[start_of(number)], fees, spots, paper)
    .map(((at, tag)) => "{draft[at..at + 2]} {tag.concept} {tag.scale.name} {tag.is_reversed}")
}

test "each row that has a label of its own is tagged, with its sign left alone" {
  expect rest("11", Workpaper { draft })
    == ["31 Tax millions false", "61 Profit per share ones false"]
}

test "a tag that's there already isn't replaced" {
  var paper = Workpaper { draft }
  paper.tag(start_of("32"), fees)
  expect rest("12", paper) == ["62 Profit per share ones false"]
}

expect rest("61", Workpaper { draft }) == []

test "a row keeps its own currency, and a percentage doesn't lend its units to the column" {
  paper = Workpaper { draft: "Fees\t11\nDeposits (US$)\t21\nMargin (%)\t31\nNumber of staff\t41" }
  spots = find_spots(lay_out(paper.draft))
  tags = rest_of_column(spots.values()[0], fees, spots, paper)
  expect tags.map(((_, tag)) => "{tag.basis.currency} {tag.scale.name}")
    == ["USD millions", "% ones", "count ones"]

  ratio = Tag { ..fees, basis: Basis { ..year_end, currency: "%" } }
  expect rest_of_column(spots.values()[0], ratio, spots, paper) == []
}

test "a column of euros doesn't give its currency to a row of dollars or yen" {
  paper = Workpaper { draft: "Fees\t11\nLoans\t$21\nDeposits (¥bn)\t31" }
  spots = find_spots(lay_out(paper.draft))
  expect rest_of_column(spots.values()[0], fees, spots, paper) == []
}
