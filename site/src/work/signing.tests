import ./notes { Note }
import ./revisions { revise }
import ./sample

fn remark() -> Remark { Remark { reviewer: "Ines", text: "Seen.", at: Clock.now() } }

fn with_notes() -> Workpaper {
  var paper = sample.workpaper
  for check in paper.checks()[..3] { paper.notes[check.id()] = Note(check, remark()) }

  paper
}

fn can_sign(take paper: Workpaper) -> Bool {
  checks = paper.checks()
  sign(edit paper, checks, remark())
}

test "a sign-off needs some tags, and a note on each check that didn't pass" {
  expect not can_sign(Workpaper { draft: "Fees were €5m." })
  expect not can_sign(sample.workpaper)
  expect can_sign(with_notes())
}

test "a note outlasts a change elsewhere, but not one to its own figures" {
  expect can_sign(revise(with_notes(), "Proof\n{sample.draft}").paper)
  expect not can_sign(revise(with_notes(), sample.draft.replace("103,433", "103,434")).paper)
}

test "any change makes a sign-off lapse, and saving it doesn't" {
  var paper = with_notes()
  (checks, said) = (paper.checks(), remark())
  expect sign(edit paper, checks, said)
  expect standing_of(json.decode<Workpaper>(json.encode(paper))) == :signed(said)

  match each(0..4) {
    0 => paper.draft.add(".")
    1 => paper.tags.retain((_, tag) => not tag.is_reversed)
    2 => _ = paper.sums.pop()
    else => paper.notes.clear()
  }

  expect standing_of(paper) == :lapsed(said)
}
