// Finds the segments that a heading or a sentence names.
import unicode
import ../rules/facts { Segment, SegmentName, segment_label }
import ./names { key_of }

data Name { segment: Segment, tokens: List<Text> }

// Some tokens of a text, from `start` up to `end`.
data Run { start: Int, end: Int }

// The known segments and the group, with the longest name first.
pub type Names { all: List<Name> }

pub fn Names.new(known: [SegmentName]) -> Names {
  segments = known.map(name => some(name)) + [none]
  names = segments.map(segment => Name { segment, tokens: tokens_of(segment_label(segment)) })
  Names { all: names.sorted_by(name => -name.tokens.sum(token => token.size)) }
}

// Returns the segments in the order that the text names them. No word is in two names.
pub fn Names.found_in(self, text: Str, concept: Str) -> List<Segment> {
  tokens = tokens_of(text)
  var found = List<(Run, Segment)>()
  for name in @all {
    for run in runs_of(name.tokens, tokens) {
      if not found.any(it => it.0.overlaps(run))
          and not runs_of_concept(concept, tokens)
            .any(it => it.overlaps(run) and not run.outgrows(it)) {
        found.push((run, name.segment))
      }
    }
  }

  found.sorted_by(it => it.0.start).map(it => it.1)
}

fn Run.overlaps(self, other: Run) -> Bool { @start < other.end and other.start < @end }

// The segment "Consumer loans" isn't within the concept "Loans", but around it.
fn Run.outgrows(self, other: Run) -> Bool {
  self != other and @start <= other.start and other.end <= @end
}

fn runs_of(name: [Text], tokens: [Text]) -> List<Run> {
  var runs = List<Run>()
  for end in max(1, name.size)..=tokens.size {
    if not name.is_empty() and tokens[end - name.size..end] == name {
      runs.push(Run { start: end - name.size, end })
    }
  }

  runs
}

// A concept is offered whatever marks come between its words, so it's found here in the same way.
fn runs_of_concept(concept: Str, tokens: [Text]) -> List<Run> {
  places = List.filled_by(tokens.size, i => i).filter(i => is_word(tokens[i]))
  runs_of(tokens_of(concept).filter(token => is_word(token)), places.map(i => tokens[i]))
    .map(run => Run { start: places[run.start], end: places[run.end - 1] + 1 })
}

// A token is a word in any alphabet, or a mark such as "&".
fn tokens_of(text: Str) -> List<Text> {
  var spaced = ""
  for c in key_of(text).chars {
    if is_in_word(c) { spaced.push_char(c) } else { spaced.add(" {c} ") }
  }

  spaced.words().list().map(token => "{token}")
}

fn is_word(token: Str) -> Bool { token.chars.all(c => is_in_word(c)) }

// "US$" is one word, which doesn't name a segment called US.
fn is_in_word(c: Char) -> Bool { c == '$' or unicode.is_word_char(c) }
