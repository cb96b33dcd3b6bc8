import ../rules/examples { year_end }
import ../rules/sums { Breakdown, Part, Sum }
import ../work/sample
import ../work/tags { Tag }

test "a sum is listed as idle only if its total has no tag" {
  heading = "<h2>Sums whose total isn’t tagged</h2>"
  expect not review_memo(sample.workpaper).contains(heading)

  var paper = sample.workpaper
  paper.tags.retain((_, tag) => tag.concept != "Net loans")
  expect review_memo(paper).contains("{heading}<ul><li>Net loans = Mortgages")
}

test "the memo says when a tag has reversed a figure's sign" {
  expect review_memo(sample.workpaper)
    .contains("€0.6 billion, read as −600,000,000 EUR, with its sign reversed")
}

test "every breakdown is listed, and those that give no check are pointed out" {
  expect not review_memo(sample.workpaper).contains("Breakdowns")

  var paper = Workpaper { draft: "5 and 6" }
  paper.tag(0, Tag { concept: "Fees", basis: year_end, scale: :ones })
  paper.tag(6, Tag { concept: "Fees", basis: year_end, scale: :ones, segment: "North" })
  paper.declare_breakdown(Breakdown { whole: none, parts: ["North", "South"] })
  paper.declare_breakdown(Breakdown { whole: "North", parts: ["<City>", "Country"] })
  memo = review_memo(paper)
  idle = "<li>North = &lt;City&gt; + Country</li>"
  expect memo.contains("<h2>Breakdowns</h2><ul><li>Group = North + South</li>{idle}</ul>")
  expect memo.contains("<h2>Breakdowns with no check</h2><ul>{idle}</ul>")
  expect memo.contains("Not checked:</span> Fees, as the breakdown Group = North + South")
}

test "a sum whose total is tagged only in a segment, with no part, is pointed out as that" {
  var paper = Workpaper { draft: "5" }
  paper.tag(0, Tag { concept: "Fees", basis: year_end, scale: :ones, segment: "North" })
  paper.declare(Sum { total: "Fees", parts: [Part { concept: "Rent" }] })
  memo = review_memo(paper)
  expect memo.contains("in their total’s segment</h2><ul><li>Fees = Rent</li></ul>")
  expect not memo.contains("isn’t tagged")
}
