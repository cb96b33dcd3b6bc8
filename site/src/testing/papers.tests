// Makes workpapers and reads them back, for tests that need no page.
import ../reading/pastes { tidy }
import ../reading/spots { spots_in }
import ../rules/checks { Check }
import ../work/notes { Remark }
import ../work/revisions { revise }
import ../work/suggestions { suggest }
import ../work/workpapers { Workpaper }
import ./drafts { title }

// Takes the form's offers as an analyst does who only presses Enter. The tables go first. A figure
// that's offered no concept is tagged as Fees, and one that's asked about keeps the sign it's read
// with.
pub fn tagged_as_offered(take paper: Workpaper) -> Workpaper {
  spots = spots_in(paper.draft)
  for spot in spots.values().sorted_by(it => it.setting is :prose(_)) {
    if spot.number.is_label { continue }

    var entry = suggest(spot, spots, paper)
    if entry.concept.is_empty() { entry.concept = "Fees" }
    entry.is_reversed = false
    if entry.tag() is some(tag) { paper.tag(spot.number.at, tag) }
  }

  paper
}

pub fn periods_in(paper: Workpaper) -> List<Text> {
  paper.read_facts().map(fact => fact.subject.basis.period())
}

pub fn checks_in(paper: Workpaper) -> List<Text> {
  paper.checks().map(check => "{check.verdict().sign} {about(check)}")
}

fn about(check: Check) -> Text {
  subject = check.id().subject
  kind = if check is :repeated(_) { "" } else { " added up" }
  "{subject.name()}{kind}, {subject.basis.period()}"
}

pub fn seen_by_ines() -> Remark { Remark { reviewer: "Ines", text: "Seen.", at: Clock.now() } }

// Says what each figure in a table's cells is offered, once the paste has been mended.
pub fn offers_in(pasted: Str) -> List<Text> {
  draft = tidy("{title}\n{pasted}")
  spots = spots_in(draft)
  spots.values().filter(spot => spot.setting is :cell(_)).map(spot => {
    entry = suggest(spot, spots, Workpaper { draft })
    "{entry.concept}: {spot.number.numeral.digits} {entry.scale.name} {entry.date?.year else 0}"
  })
}

// The paste's table is headed "$m ".
pub fn expect_tags_go_with_units(pasted: Str) {
  paper = tagged_as_offered(Workpaper { draft: tidy("{title}\n{pasted}") })
  expect revise(paper, paper.draft.replace("$m ", "$bn")).paper.tags.is_empty()
}
