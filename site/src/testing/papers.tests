// Makes workpapers and reads them back, for tests that need no page.
import ../reading/spots { spots_in }
import ../rules/checks { Check }
import ../work/notes { Remark }
import ../work/suggestions { suggest }
import ../work/workpapers { Workpaper }

// Takes the form's offers as an analyst does who only presses Enter. The tables go first. A figure
// that's offered no concept is tagged as Fees, and one that's asked about keeps the sign it's read
// with.
pub fn tagged_as_offered(take paper: Workpaper) -> Workpaper {
  spots = spots_in(paper.draft)
  for spot in spots.values().sorted_by(it => it.setting is :prose(_)) {
    if spot.number.is_label { continue }

    var entry = suggest(spot, spots, paper)
    if entry.concept.is_empty() { entry.concept = "Fees" }
    entry.is_reversed = false
    if entry.tag() is some(tag) { paper.tag(spot.number.at, tag) }
  }

  paper
}

pub fn periods_in(paper: Workpaper) -> List<Text> {
  paper.read_facts().map(fact => fact.subject.basis.period())
}

pub fn checks_in(paper: Workpaper) -> List<Text> {
  paper.checks().map(check => "{check.verdict().sign} {about(check)}")
}

fn about(check: Check) -> Text {
  subject = check.id().subject
  kind = if check is :repeated(_) { "" } else { " added up" }
  "{subject.name()}{kind}, {subject.basis.period()}"
}

pub fn seen_by_ines() -> Remark { Remark { reviewer: "Ines", text: "Seen.", at: Clock.now() } }
