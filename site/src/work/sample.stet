// The report that a first visit opens with. The bank is made up, and its mistakes are on purpose.
import ../reading/spots { spots_in }
import ../rules/sums { Part, Sum }
import ./suggestions { suggest }
import ./tags { Tag }
import ./workpapers { Workpaper }

pub const draft: Str = embed "sample.txt"
pub const workpaper = tagged()

// The text gives these as positive, and the table as negative.
const costs: List<Text> = ["Operating expenses", "Impairment charges"]

// The tables go first, since they name the concepts. The outlook is left for the visitor to tag.
fn tagged() -> Workpaper {
  var paper = Workpaper { draft, sums: declared_sums() }
  spots = spots_in(draft)
  for spot in spots.values().sorted_by(it => it.setting is :prose(_)) {
    if spot.number.is_label or spot.section == "Outlook" { continue }

    tag = suggest(spot, spots, paper).tag() else panic("the sample says what each figure is")
    is_reversed = spot.setting is :prose(_) and costs.has(tag.concept)
    paper.tag(spot.number.at, Tag { ..tag, is_reversed })
  }

  paper
}

fn declared_sums() -> List<Sum> {
  allowance = Part { concept: "Loss allowance", is_subtracted: true }
  [
    Sum {
      total: "Total income",
      parts: added(["Net interest income", "Fee income", "Trading income"]),
    },
    Sum {
      total: "Net profit",
      parts: added(["Total income", "Operating expenses", "Impairment charges", "Tax"]),
    },
    Sum {
      total: "Net loans",
      parts: added(["Mortgages", "Business loans", "Consumer loans"]) + [allowance],
    },
  ]
}

fn added(concepts: [Text]) -> List<Part> { concepts.map(concept => Part { concept }) }
