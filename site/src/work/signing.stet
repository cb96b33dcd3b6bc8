// A reviewer's sign-off on the whole workpaper.
import big
import codec
import json { Json }
import sha256
import ../rules/amounts { Amount }
import ../rules/checks { Check, CheckId, all_checks, every_contradiction_is_listed }
import ../rules/facts { Fact, Subject }
import ../rules/figures { rounds_to }
import ../rules/ranges { Exact }
import ../rules/sums { Breakdown, Sum }
import ./notes { Notes, Remark, is_open }
import ./tags { Tag }
import ./workpapers { SignOff, Workpaper }

pub type Standing = unsigned | signed(Remark) | lapsed(Remark)

// Returns false if there's nothing to sign, or if one of the workpaper's checks is still open.
pub fn sign(edit paper: Workpaper, remark: Remark) -> Bool {
  claim result == is_fit_to_sign(old paper)
  claim if result { paper.sign_off?.remark == remark } else { identical(paper, old paper) }
  claim if result { covers(paper.sign_off, (old paper).read_facts()) }
  claim identical(paper, Workpaper { ..old paper, sign_off: paper.sign_off })

  facts = paper.read_facts()
  if not can_sign(paper, facts) { return false }
  paper.sign_off = SignOff {
    remark,
    fingerprint: fingerprint(paper),
    facts_fingerprint: fingerprint_facts(facts),
  }

  true
}

spec fn is_fit_to_sign(paper: Workpaper) -> Bool {
  paper.read_facts().size > 0 and are_settled(paper.checks(), paper.notes)
}

spec fn are_settled(checks: [Check], notes: Notes) -> Bool {
  every check in checks {
    check.verdict() is :exact | :rounding
      or (notes.get(check.id()) is some(note) and note.is_current(check))
  }
}

fn can_sign(paper: Workpaper, facts: [Fact]) -> Bool {
  claim result == (facts.size > 0 and are_settled(all_checks(facts, paper.formulas()), paper.notes))

  not facts.is_empty()
    and not all_checks(facts, paper.formulas()).any(it => is_open(it, paper.notes))
}

// A sign-off lapses when anything that it covered changes: the draft, a tag, a sum, a breakdown
// or a note. The facts and checks are made again too, since the page that signed it may have read
// it differently.
pub fn standing_of(paper: Workpaper) -> Standing {
  claim (result is :unsigned) == (paper.sign_off is none)
  claim if result is :signed(remark) { is_fit_to_sign(paper) and paper.sign_off?.remark == remark }
  claim if result is :signed(_) { covers(paper.sign_off, paper.read_facts()) }

  sign_off = paper.sign_off else return :unsigned
  if sign_off.fingerprint == fingerprint(paper) and stands_for(paper, paper.read_facts()) {
    :signed(sign_off.remark)
  } else {
    :lapsed(sign_off.remark)
  }
}

// Whether the sign-off of a workpaper that hasn't changed stands, if it's read as these facts.
fn stands_for(paper: Workpaper, facts: [Fact]) -> Bool {
  covers(paper.sign_off, facts) and can_sign(paper, facts)
}

fn covers(sign_off: SignOff?, facts: [Fact]) -> Bool {
  sign_off is some(it) and it.facts_fingerprint == fingerprint_facts(facts)
}

// The harm to rule out is that a report goes out signed, with two figures that contradict each
// other and no word about it from a reviewer.
pub proof fn no_contradiction_is_signed_in_silence(paper: Workpaper, a: Fact, b: Fact) {
  require standing_of(paper) is :signed(_)
  require paper.read_facts().has(a) and paper.read_facts().has(b) and a.subject == b.subject
  claim paper.notes.has(CheckId { subject: a.subject, sum: none })
    or any amount: Exact { rounds_to(amount, a.figure) and rounds_to(amount, b.figure) }

  every_contradiction_is_listed(paper.checks(), paper.read_facts(), paper.formulas(), a, b)
}

// All of a workpaper but its sign-off. If it has no breakdowns, this is written just as it was
// before there were any, so the sign-offs from then still stand.
data Covered {
  draft: Text,
  tags: Map<Int, Tag>,
  sums: List<Sum>,
  notes: Notes,
  breakdowns: List<Breakdown>?,
}

Covered is Json

fn fingerprint(paper: Workpaper) -> Text {
  Workpaper { draft, tags, sums, breakdowns, notes, sign_off: _ } = paper
  covered = Covered {
    draft,
    tags,
    sums,
    notes,
    breakdowns: if breakdowns.is_empty() { none } else { breakdowns },
  }

  codec.hex(sha256.sha256(json.encode(covered)))
}

// What a reviewer vouches for in a fact. Changing this type makes every saved sign-off lapse.
data Vouched { at: Int, subject: Subject, steps: big.Integer, half_step: Amount }
Vouched is Json

fn fingerprint_facts(facts: [Fact]) -> Text {
  vouched = facts.map(fact => Vouched {
    at: fact.at,
    subject: fact.subject,
    steps: fact.figure.steps,
    half_step: fact.figure.half_step,
  })

  codec.hex(sha256.sha256(json.encode(vouched)))
}
