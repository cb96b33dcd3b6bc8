import ../rules/amounts
import ../rules/examples { year_end }

const costs = Tag { concept: "Staff costs", basis: year_end, scale: :millions }

fn read_as(draft: Str, tag: Tag) -> Text {
  var paper = Workpaper { draft }
  paper.tag(0, tag)
  fact = paper.read_facts()[0]
  "{amounts.plain(fact.figure.amount())} {fact.subject.basis.currency}"
}

expect read_as("(1,249.6)", costs) == "-1249600000 EUR"
expect read_as("(1,249.6)", Tag { ..costs, is_reversed: true }) == "1249600000 EUR"

test "what's written in a number wins over its tag" {
  expect read_as("US$1.2 billion", costs) == "1200000000 USD"
  expect read_as("14.2%", costs) == "14.2 %"
}

test "a concept keeps its first spelling" {
  var paper = Workpaper { draft: "1 2" }
  paper.tag(0, costs)
  paper.tag(2, Tag { ..costs, concept: " staff\u{a0} COSTS " })
  expect paper.concepts() == ["Staff costs"]
}

test "a concept's only tag can respell it" {
  var paper = Workpaper { draft: "1" }
  paper.tag(0, costs)
  paper.tag(0, Tag { ..costs, concept: "Staff Costs" })
  expect paper.concepts() == ["Staff Costs"]
}

test "a concept is the same one, whether Word or Excel typed its apostrophe" {
  var paper = Workpaper { draft: "5 7" }
  paper.tag(0, Tag { ..costs, concept: "Shareholders’ equity" })
  paper.tag(2, Tag { ..costs, concept: "Shareholders' equity" })
  expect paper.checks().map(check => check.verdict()) == [:conflict]
}

test "names that differ only in how they're typeset are one concept, and no others are" {
  alike: List<List<Text>> = [
    ["'", "’", "‘", "ʼ"],
    ["-", "–", "—", "\u{2010}", "\u{2011}", "−"],
    [
      " ",
      "  ",
      "\t",
      "\u{a0}",
      "\u{2002}",
      "\u{2003}",
      "\u{2007}",
      "\u{2009}",
      "\u{200a}",
      "\u{202f}",
    ],
    ["\"", "“", "”"],
    ["/"],
    [""],
  ]

  var paper = Workpaper { draft: "" }
  for mark in alike.flat_map(marks => marks) {
    paper.tag(paper.tags.size, Tag { ..costs, concept: "Non{mark}bank" })
  }

  expect paper.concepts().sorted() == alike.map(marks => "Non{marks[0]}bank").sorted()
}

test "a segment keeps its first spelling, and a blank or “group” is the whole group" {
  var paper = Workpaper { draft: "1 2" }
  paper.tag(0, Tag { ..costs, segment: "Asia–Pacific  retail" })
  paper.tag(2, Tag { ..costs, segment: " asia-pacific\u{a0}RETAIL " })
  expect paper.segments() == ["Asia–Pacific retail"]
  expect paper.checks().map(check => check.title()) == ["Staff costs in Asia–Pacific retail"]
  expect segment_named(each("", " \u{2009}", "Group", " gROUP\u{a0}")) is none
}
