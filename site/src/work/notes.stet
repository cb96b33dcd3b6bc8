// What a reviewer has said about one check.
import big
import time
import ../rules/amounts { Amount, Scale }
import ../rules/checks { Check, CheckId }
import ../rules/facts { Fact, Segment }

pub data Remark { reviewer: Text, text: Text, at: Moment }

pub fn Remark.attributed(self) -> Text { "{@reviewer} on {time.date(@at)} (UTC): {@text}" }

// A note keeps the figures that its reviewer saw, and only counts while they stay the same.
pub data Note { remark: Remark, evidence: List<Seen> }
pub type Notes = Map<CheckId, Note>

// The same print may be read differently, since a dash takes its precision from its column.
// `reading` is none in a note that was saved before readings were kept.
pub data Seen {
  concept: Text,
  printed: Text,
  scale: Scale,
  is_reversed: Bool,
  reading: Reading? = none,
  segment: Segment = none,
}

pub data Reading { steps: big.Integer, half_step: Amount }

pub fn Note.new(check: Check, remark: Remark) -> Note {
  Note { remark, evidence: check.facts().map(seen_of) }
}

pub fn Note.is_current(self, check: Check) -> Bool {
  facts = check.facts()
  if facts.size != @evidence.size { return false }
  for i, seen in @evidence {
    if not seen.matches(facts[i]) { return false }
  }

  true
}

// A check has one note, so this is how it keeps what was said in a second.
pub fn Note.quoting(self, other: Note) -> Note {
  text = "{@remark.text}\n\nBefore two concepts were made one, {other.remark.attributed()}"
  Note { ..self, remark: Remark { ..@remark, text } }
}

fn seen_of(fact: Fact) -> Seen {
  Seen {
    concept: fact.subject.concept,
    printed: fact.printed,
    scale: fact.scale,
    is_reversed: fact.is_reversed,
    reading: Reading { steps: fact.figure.steps, half_step: fact.figure.half_step },
    segment: fact.subject.segment,
  }
}

fn Seen.matches(self, fact: Fact) -> Bool {
  now = seen_of(fact)
  self == now or self == Seen { ..now, reading: none }
}

// A note counts if, and only if, its check has the figures that it had, wherever they've moved to.
pub proof fn note_counts_while_figures_stay(noted: Check, now: Check, remark: Remark) {
  claim Note(noted, remark).is_current(now) == are_alike(noted.facts(), now.facts())
}

spec fn are_alike(before: [Fact], after: [Fact]) -> Bool {
  before.size == after.size and every i in 0..before.size {
    (a, b) = (before[i], after[i])
    a.figure == b.figure
      and a.subject.concept == b.subject.concept
      and a.subject.segment == b.subject.segment
      and a.printed == b.printed
      and a.scale == b.scale
      and a.is_reversed == b.is_reversed
  }
}

// A check that didn't pass is open until a reviewer has written a note on it as it now stands.
pub fn is_open(check: Check, notes: Notes) -> Bool {
  if check.verdict() is :exact | :rounding { return false }
  note = notes.get(check.id()) else return true
  not note.is_current(check)
}
