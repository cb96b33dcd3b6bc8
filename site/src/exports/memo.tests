import ../work/sample

test "a sum is listed as idle only if its total has no tag" {
  heading = "<h2>Sums whose total isn’t tagged</h2>"
  expect not review_memo(sample.workpaper).contains(heading)

  var paper = sample.workpaper
  paper.tags.retain((_, tag) => tag.concept != "Net loans")
  expect review_memo(paper).contains("{heading}<ul><li>Net loans = Mortgages")
}

test "the memo says when a tag has reversed a figure's sign" {
  expect review_memo(sample.workpaper)
    .contains("€0.6 billion, read as −600,000,000 EUR, with its sign reversed")
}
