// Takes the form's offers as an analyst does who only presses Enter.
import ../reading/spots { spots_in }
import ../rules/checks { Check }
import ./suggestions { suggest }
import ./workpapers { Workpaper }

pub const title = "Results for the year ended 31 December 2026"

// The tables go first. A figure that's offered no concept is tagged as Fees, and one that's asked
// about keeps the sign that was read.
pub fn tagged_as_offered(take paper: Workpaper) -> Workpaper {
  spots = spots_in(paper.draft)
  for spot in spots.values().sorted_by(it => it.setting is :prose(_)) {
    if spot.number.is_label { continue }

    var entry = suggest(spot, spots, paper)
    if entry.concept.is_empty() { entry.concept = "Fees" }
    entry.is_reversed = false
    if entry.tag() is some(tag) { paper.tag(spot.number.at, tag) }
  }

  paper
}

pub fn periods_in(paper: Workpaper) -> List<Text> {
  paper.read_facts().map(fact => fact.subject.basis.period())
}

pub fn checks_in(paper: Workpaper) -> List<Text> {
  paper.checks().map(check => "{check.verdict().sign} {about(check)}")
}

fn about(check: Check) -> Text {
  subject = check.id().subject
  kind = if check is :repeated(_) { "" } else { " added up" }
  "{subject.name()}{kind}, {subject.basis.period()}"
}

// A table that's written with bars, and the same table with tabs.
pub fn with_bars_or_tabs(grid: Str) -> List<Text> {
  rows = grid.lines().filter(line => not line.starts_with("|-"))
  ["{grid}", rows.map(row => row[1..row.size - 1].replace("|", "\t")).join("\n")]
}
