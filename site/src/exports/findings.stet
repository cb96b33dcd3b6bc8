// What both exports report of a workpaper: its facts, its checks, and the work that has no check.
import ../reading/documents { lay_out, unreadable_in }
import ../reading/spots { find_spots }
import ../rules/checks {
  Check, all_checks, idle_breakdowns, idle_sums, partless_sums, verdicts_by_figure,
}
import ../rules/comparisons { Verdict }
import ../rules/facts { Fact }
import ../rules/sums { Breakdown, Sum }
import ../work/workpapers { Workpaper }

// `verdicts` goes by where a fact starts, and lacks those that weren't checked.
pub data Findings {
  facts: List<Fact>,
  checks: List<Check>,
  verdicts: Map<Int, Verdict>,
  gaps: Gaps,
}

// None of this blocks a sign-off, so each export has to own up to it.
pub data Gaps {
  untagged: List<Untagged>,
  unreadable: List<Text>,
  idle_sums: List<Sum>,
  partless_sums: List<Sum>,
  idle_breakdowns: List<Breakdown>,
}

pub data Untagged { printed: Text, place: Text }

pub fn findings_of(paper: Workpaper) -> Findings {
  blocks = lay_out(paper.draft)
  spots = find_spots(blocks)
  facts = paper.facts(spots)
  checks = all_checks(facts, paper.formulas())
  gaps = Gaps {
    untagged: paper.untagged(spots)
      .map(at => Untagged { printed: spots[at].number.text, place: spots[at].place() }),
    unreadable: unreadable_in(blocks),
    idle_sums: idle_sums(paper.sums, facts),
    partless_sums: partless_sums(paper.sums, facts, checks),
    idle_breakdowns: idle_breakdowns(paper.breakdowns, checks),
  }

  verdicts = verdicts_by_figure(checks)
  Findings { facts, checks, verdicts, gaps }
}
