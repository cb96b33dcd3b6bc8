const known: List<SegmentName> = [
  "Retail", "Retail banking", "Commercial", "Core", "Non-core", "US", "C&I", "Österreich",
  "Розница", "Consumer loans", "Region 1", "AA", "AA−",
]

fn named(text: Str, concept: Str = "") -> Text {
  Names(known).found_in(text, concept).map(it => segment_label(it)).join(", ")
}

expect named("") == ""
expect named("The GROUP, commercial and Retail’s fees") == "Group, Commercial, Retail"

test "names match as whole words" {
  expect named("Retailers, groups, Region 12, Österreicher, US$m") == ""
  expect named("US, Region 1, österreich¹, РОЗНИЦА, c & i")
    == "US, Region 1, Österreich, Розница, C&I"
}

test "the longest name wins, however it's typeset" {
  expect named("Retail\u{a0} Banking and Retail") == "Retail banking, Retail"
  expect named("Non–core and core") == "Non-core, Core"
  expect named("AA- or AA") == "AA−, AA"
}

test "words within the concept's name don't count, though the same word does elsewhere" {
  expect named(each("Commercial paper", "commercial-paper sales"), concept: "Commercial paper")
    == ""
  expect named("Commercial sold commercial paper", concept: "Commercial paper") == "Commercial"
  expect named("Retail banking fees", concept: "Banking fees") == "Retail"
  expect named("Group relief", concept: "Group relief") == ""
  expect named("Consumer loans", concept: "Consumer loans") == ""
  expect named("Consumer loans", concept: "Loans") == "Consumer loans"
}
