import ../reading/spots { spots_in }
import ../rules/sums { Breakdown, Part, Sum }
import ./suggestions { suggest }
import ./workpapers { Workpaper }

// It names a segment.
const bank_title = "Commercial Bank results for the year ended 31 December 2026"

// Gives the concept and the segment that each figure is offered. The group's is blank.
fn offered(body: Str) -> List<Text> {
  paper = Workpaper {
    draft: "{bank_title}\n{body}",
    sums: [Sum { total: "Fees", parts: [Part { concept: "Commercial paper" }] }],
    breakdowns: [Breakdown { whole: none, parts: ["Retail", "Commercial"] }],
  }

  spots = spots_in(paper.draft)
  spots.values().filter(spot => not spot.number.is_label).map(spot => {
    entry = suggest(spot, spots, paper)
    "{entry.concept}/{entry.segment}"
  })
}

test "neither the title nor a concept's name gives a segment" {
  expect offered("Fees were €9 million. Commercial paper was €5 million.")
    == ["Fees/", "Commercial paper/"]
  expect offered("€m\t2026\nFees\t9") == ["Fees/"]
  expect offered("Commercial paper\nCommercial paper was €5 million.") == ["Commercial paper/"]
}

test "prose takes the last segment that its sentence names before it, or else its section's" {
  expect offered(
    "Retail\nFees were €7 million, Commercial fees were €2 million, and Group fees were €9 million."
  ) == ["Fees/Retail", "Fees/Commercial", "Fees/"]
  expect offered("Retail did well. Fees were €2 million in Commercial.") == ["Fees/"]
}

test "a section's heading gives a segment only if it names just one" {
  (heading, segment) = each(
    ("Retail and Commercial", ""),
    ("Group and Retail", ""),
    ("Retail banking", "Retail"),
    ("Retail: what retail did", "Retail"),
    ("Retail\nOutlook", ""),
    (bank_title, "Commercial"),
  )
  expect offered("{heading}\nFees were €9 million.") == ["Fees/{segment}"]
}

test "a column's heading comes before the section's" {
  (heading, segment) = each(
    ("Commercial", "Commercial"),
    ("Total Commercial 2026", "Commercial"),
    ("Group", ""),
    ("Total", ""),
    ("TOTAL €m", ""),
    ("Total, year ended 31 Dec 2026 (US$ million)", ""),
    ("Total assets", "Retail"),
    ("Share of total", "Retail"),
    ("2026", "Retail"),
    ("Commercial and Group", "Retail"),
  )
  expect offered("Retail\n€m\t{heading}\nFees\t9") == ["Fees/{segment}"]
}

expect offered("€m\tCommercial\nCommercial paper\t9") == ["Commercial paper/Commercial"]

test "a row that's labelled as a segment comes first, and is offered no concept" {
  total = each("Total", "group", "TOTAL*")
  expect offered("Retail\n€m\tCommercial\n{total}\t6\nretail*\t1\nRetail fees\t2\nTotal fees\t3")
    == ["/", "/Retail", "Retail fees/Commercial", "Total fees/Commercial"]
}

test "Total is a concept in a table that has no segment's row" {
  expect offered("€m\t2026\nRetail\t1\nTotal\t1\nRetail\n€m\t2026\nFees\t2\nTotal\t2")
    == ["/Retail", "/", "Fees/Retail", "Total/Retail"]
}
