import json
import ../reading/spots { spots_in }
import ../rules/examples { year_end }
import ../rules/sums { Breakdown }
import ../testing/papers { seen_by_ines }
import ./names { segment_named }
import ./revisions { revise }
import ./tags { Tag }
import ./workpapers { Workpaper }

// Tags the first and last figures as the same thing, and writes a note on their conflict.
fn noted(draft: Str) -> Workpaper {
  var paper = Workpaper { draft }
  starts = spots_in(draft).keys()
  for at in [starts[0], starts[starts.size - 1]] {
    paper.tag(at, Tag { concept: "Fees", basis: year_end, scale: :ones })
  }

  check = paper.checks()[0]
  paper.notes[check.id()] = Note(check, seen_by_ines())
  paper
}

fn needs_note(paper: Workpaper) -> Bool { is_open(paper.checks()[0], paper.notes) }

test "a note stops counting when a dash's column makes it more precise" {
  paper = noted("Fees were €2.\nTax\t3\nFees\t-")
  expect not needs_note(revise(paper, paper.draft.replace("3", "4")).paper)
  expect needs_note(revise(paper, paper.draft.replace("3", "3.0")).paper)
}

test "a note stops counting when a tag's scale or sign changes" {
  var paper = noted("5 and 7")
  tag = copy paper.tags[0]
  paper.tag(0, each(Tag { ..tag, scale: :millions }, Tag { ..tag, is_reversed: true }))
  expect needs_note(paper)
}

test "a note on the group's figures doesn't count for a segment's" {
  var paper = noted("5 and 7")
  for at in paper.tags.keys() {
    paper.tag(at, Tag { ..copy paper.tags[at], segment: "Retail" })
  }

  expect needs_note(paper)
}

test "a note on the longest figure still counts once it's been saved" {
  paper = noted("({"9".repeat(5000)}) trillion and 7")
  expect not needs_note(json.decode<Workpaper>(json.encode(paper)))
}

test "a note on a breakdown stops counting when a figure moves from one part to the next" {
  var paper = Workpaper {
    draft: "9 1 1 1",
    breakdowns: [Breakdown { whole: none, parts: ["A", "B"] }],
  }

  fees = Tag { concept: "Fees", basis: year_end, scale: :ones }
  for i, name in ["", "A", "A", "B"] {
    paper.tag(2 * i, Tag { ..fees, segment: segment_named(name) })
  }

  check = paper.checks()[0]
  paper.notes[check.id()] = Note(check, seen_by_ines())
  expect not needs_note(paper)
  paper.tag(4, Tag { ..fees, segment: "B" })
  expect needs_note(paper)
}
