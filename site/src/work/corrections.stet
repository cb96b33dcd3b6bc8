// Rewrites one number in the draft, and nothing else.
import ../reading/labels { words_in }
import ../reading/numbers { Number, find_numbers }
import ../reading/spots { Spot, spots_in }
import ../rules/facts { Fact, SegmentName }
import ./cell_units { keeps_units, year_over }
import ./periods { is_bare_9m, periods_given }
import ./revisions {
  Revision, carry, follow_tags, keep_their_units, keeps_period, keeps_segment, keeps_sign,
}
import ./suggestions { segments_given }
import ./tags { Tag }
import ./workpapers { Workpaper }

// It's none if the text isn't a number, if it would run into what's beside it, or if the draft no
// longer has the old one.
pub fn correct(paper: Workpaper, number: Number, text: Str) -> Revision? {
  claim if result is some(it) {
    it.accounts_for(paper, it.paper.draft)
      and it.paper.draft.bytes
        == paper.draft.bytes[..number.at]
          + text.bytes
          + paper.draft.bytes[number.at + number.text.size..]
      and spots_in(it.paper.draft).get(number.at) is some(spot)
      and spot.number.text == text
  }

  // Every other fact stays as it was. Only correcting a label, such as a column's year, drops any,
  // or else a change in a table's units or year, in the segment that the draft gives for it, or in
  // the period that a 9M does.
  claim if result is some(it) {
    keeps_other_facts(it, paper, number.at, spots_in(paper.draft), spots_in(it.paper.draft))
  }

  claim if result is some(it)
      and number.is_figure()
      and not counts_months(number, paper.draft)
      and not changes_legend(
        paper.tags,
        number.at,
        text.size - number.text.size,
        spots_in(paper.draft),
        spots_in(it.paper.draft),
      ) {
    every at, tag in paper.tags {
      it.carried.has(at)
        or at == number.at
        or not spots_in(paper.draft).has(at)
        or not keeps_segment(
          tag,
          segments_given(spots_in(paper.draft), paper).get(at),
          segments_given(spots_in(it.paper.draft), paper)
            .get(if at > number.at { at + text.size - number.text.size } else { at }),
        )
        or redated_by_9m(
          paper,
          it.paper.draft,
          number.at,
          text.size - number.text.size,
          spots_in(paper.draft),
          spots_in(it.paper.draft),
        ).has(at)
    }
  }

  claim if result is some(it) {
    keep_their_units(it.carried, paper, spots_in(paper.draft), spots_in(it.paper.draft))
  }

  // No tag stays with a period that a 9M has stopped giving it.
  claim if result is some(it) {
    every at, _ in it.carried {
      not redated_by_9m(
        paper,
        it.paper.draft,
        number.at,
        text.size - number.text.size,
        spots_in(paper.draft),
        spots_in(it.paper.draft),
      ).has(at)
    }
  }

  if find_numbers(text, is_cell: true) is not [:number(_)] { return none }
  before = spots_in(paper.draft)
  if (try before.get(number.at)).number != number { return none }

  draft = "{paper.draft[..number.at]}{text}{paper.draft[number.at + number.text.size..]}"
  after = spots_in(draft)
  if (try after.get(number.at)).number.text != text { return none }

  var places = try places_after(number.at, text.size - number.text.size, before, after)
  if not keeps_sign(before[number.at], after[number.at]) { _ = places.swap_remove(number.at) }

  // A label says what the figures near it mean, so their tags have to suit what it now says.
  is_label = not number.is_figure()
    or counts_months(number, paper.draft)
    or changes_legend(paper.tags, number.at, text.size - number.text.size, before, after)
  if is_label {
    followed = follow_tags(paper, draft, before, after)
    places.retain((at, to) => followed.get(at) == to)
  }

  // Any number may be part of a segment's name, as the 1 is in "Region 1".
  (old_segments, new_segments) = (segments_given(before, paper), segments_given(after, paper))
  redated = redated_by_9m(paper, draft, number.at, text.size - number.text.size, before, after)
  keep_suited(edit places, paper.tags, redated, old_segments, new_segments)

  prove every a, to in places {
    every b, other in places { a == b or to != other }
  }

  prove every at, to in places {
    before.get(at) is some(was)
      and after.get(to) is some(now)
      and (at == number.at or is_read_alike(was.number, now.number))
  }

  prove if not is_label {
    every at, tag in paper.tags {
      places.has(at)
        or at == number.at
        or not before.has(at)
        or redated.has(at)
        or not keeps_segment(
          tag,
          old_segments.get(at),
          new_segments.get(if at > number.at { at + text.size - number.text.size } else { at }),
        )
    }
  }

  revision = carry(paper, draft, before, after, places)
  prove every at, _ in revision.dropped {
    if paper.tags.has(at) and places.get(at) is some(to) { not revision.paper.tags.has(to) }
  }

  prove every at, _ in paper.tags {
    at == number.at or not places.has(at) or revision.carried.has(at)
  }

  revision
}

// Keeps the places of the tags whose period and segment still suit them.
fn keep_suited(
  edit places: Map<Int, Int>,
  tags: Map<Int, Tag>,
  redated: Set<Int>,
  was: Map<Int, SegmentName>,
  now: Map<Int, SegmentName>,
) {
  claim every at, to in places { (old places).get(at) == to and not redated.has(at) }
  claim every at, tag in tags {
    if (old places).get(at) is some(to) {
      places.has(at) == (not redated.has(at) and keeps_segment(tag, was.get(at), now.get(to)))
    }
  }

  places.retain((at, to) => {
    tags.get(at) is some(tag)
      and not redated.has(at)
      and keeps_segment(tag, was.get(at), now.get(to))
  })
}

// The 6 in "6 months" is offered as a figure, but it also labels the period of those near it.
fn counts_months(number: Number, draft: Str) -> Bool {
  after = draft[number.at + number.text.size..].first_bytes(12)
  words_in(after.lower_ascii()).first() == "months"
}

// So does a figure whose correction gives a tagged one other units or another year, as when a row's
// "2205" becomes "2025".
fn changes_legend(
  tags: Map<Int, Tag>,
  corrected: Int,
  growth: Int,
  before: Map<Int, Spot>,
  after: Map<Int, Spot>,
) -> Bool {
  tags.any((at, tag) => {
    before.get(at) is some(was)
      and after.get(if at > corrected { at + growth } else { at }) is some(now)
      and (not keeps_units(tag, was, now) or year_over(was) != year_over(now))
  })
}

// A bare "9M" is offered as a figure too. Returns where the tags are that lose their period, if the
// corrected number was one or has become one.
fn redated_by_9m(
  paper: Workpaper,
  draft: Str,
  corrected: Int,
  growth: Int,
  before: Map<Int, Spot>,
  after: Map<Int, Spot>,
) -> Set<Int> {
  claim every at, tag in paper.tags {
    result.has(at)
      == ((is_bare_9m(corrected, paper.draft, before) or is_bare_9m(corrected, draft, after))
        and not keeps_period(
          tag,
          periods_given(paper.draft, before).get(at),
          periods_given(draft, after).get(if at > corrected { at + growth } else { at }),
        ))
  }

  if not is_bare_9m(corrected, paper.draft, before) and not is_bare_9m(corrected, draft, after) {
    return Set()
  }

  (was, now) = (periods_given(paper.draft, before), periods_given(draft, after))
  Set.of(paper.tags.keys().filter(at => {
    not keeps_period(
      paper.tags[at],
      was.get(at),
      now.get(if at > corrected { at + growth } else { at }),
    )
  }))
}

spec fn keeps_other_facts(
  revision: Revision,
  paper: Workpaper,
  corrected: Int,
  before: Map<Int, Spot>,
  after: Map<Int, Spot>,
) -> Bool {
  every at, tag in paper.tags {
    if at != corrected and revision.carried.get(at) is some(to) {
      before.get(at) is some(was) and after.get(to) is some(now) and reads_alike(tag, was, now)
    }
  }
}

spec fn reads_alike(tag: Tag, was: Spot, now: Spot) -> Bool {
  opaque

  if tag.fact(was) returns a {
    if tag.fact(now) returns b { says_the_same(a, b) }
  }
}

proof fn same_number_same_fact(tag: Tag, was: Spot, now: Spot) {
  about reads_alike(tag, was, now)
  claim if is_read_alike(was.number, now.number) { reads_alike(tag, was, now) }
}

// A dash has no digits of its own, so it stays zero while its precision follows its column's.
spec fn says_the_same(a: Fact, b: Fact) -> Bool {
  a.subject == b.subject
    and a.printed == b.printed
    and a.scale == b.scale
    and a.figure.steps.value() == b.figure.steps.value()
    and (a.figure.half_step == b.figure.half_step
      or every c in a.printed.bytes { not c.is_digit() })
}

// Where each number is once the corrected one has grown. It's none if another is read differently.
fn places_after(
  corrected: Int,
  growth: Int,
  before: Map<Int, Spot>,
  after: Map<Int, Spot>,
) -> Map<Int, Int>? {
  claim if result is some(places) {
    (every at, to in places {
      to == if at > corrected { at + growth } else { at }
    })
      and (every at, to in places { before.has(at) and (at <= corrected or to > corrected) })
      and every at, was in before {
        places.get(at) is some(to)
          and after.get(to) is some(now)
          and (at == corrected or is_read_alike(was.number, now.number))
      }
  }

  var places = Map<Int, Int>()
  for at, was in before {
    to = if at > corrected { at + growth } else { at }
    now = try after.get(to)
    if at > corrected >= to { return none }
    if at != corrected and not is_read_alike(was.number, now.number) { return none }
    places[at] = to
  }

  places
}

fn is_read_alike(a: Number, b: Number) -> Bool {
  a.text == b.text
    and a.scale == b.scale
    and a.currency == b.currency
    and a.numeral.is_negative == b.numeral.is_negative
    and a.numeral.digits == b.numeral.digits
    and (a.numeral.decimals == b.numeral.decimals or not a.text.bytes.any(c => c.is_digit()))
}
