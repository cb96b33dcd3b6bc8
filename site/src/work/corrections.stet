// Rewrites one number in the draft, and nothing else.
import ../reading/labels { words_in }
import ../reading/numbers { Number, find_numbers }
import ../reading/spots { Spot, spots_in }
import ../rules/facts { Fact, SegmentName }
import ./cell_units { keeps_units, year_over }
import ./periods { is_bare_9m, periods_given }
import ./revisions {
  Revision, carry, follow_tags, keep_their_units, keeps_period, keeps_segment, keeps_sign,
}
import ./suggestions { segments_given }
import ./tags { Tag }
import ./workpapers { Workpaper }

// It's none if the text isn't a number, if it would run into what's beside it, or if the draft no
// longer has the old one.
pub fn correct(paper: Workpaper, number: Number, text: Str) -> Revision? {
  claim if result is some(it) {
    it.accounts_for(paper, it.paper.draft)
      and it.paper.draft.bytes
        == paper.draft.bytes[..number.at]
          + text.bytes
          + paper.draft.bytes[number.at + number.text.size..]
      and spots_in(it.paper.draft).get(number.at) is some(spot)
      and spot.number.text == text
  }

  claim if result is some(it) {
    keeps_other_facts(it, paper, number.at, spots_in(paper.draft), spots_in(it.paper.draft))
  }

  claim if result is some(it) {
    keep_their_units(it.carried, paper, spots_in(paper.draft), spots_in(it.paper.draft))
  }

  // Unless the number describes others, one of those loses its tag only with its segment, or with
  // a period that a "9M" gave. No tag stays with such a period.
  claim if result is some(it) {
    Rewrite.of(paper, number, text) is some(rewrite)
      and rewrite.draft == it.paper.draft
      and drops_with_reason(it.carried, paper, rewrite, rewrite.redated_by_9m(paper))
  }

  rewrite = try Rewrite.of(paper, number, text)
  var places = try rewrite.places()
  drop_unsuited(edit places, paper, rewrite)
  prove every a, to in places {
    every b, other in places { a == b or to != other }
  }

  prove every at, to in places {
    rewrite.before.get(at) is some(was)
      and rewrite.after.get(to) is some(now)
      and (at == number.at or is_read_alike(was.number, now.number))
  }

  revision = carry(paper, rewrite.draft, rewrite.before, rewrite.after, places)
  prove every at, _ in revision.dropped {
    if paper.tags.has(at) and places.get(at) is some(to) { not revision.paper.tags.has(to) }
  }

  prove every at, _ in paper.tags {
    at == number.at or not places.has(at) or revision.carried.has(at)
  }

  revision
}

// The rule for which tags a correction drops. `places` says where each number has gone. After
// this, `carry` drops the number's own tag too if it has gained or lost a scale or a currency.
fn drop_unsuited(edit places: Map<Int, Int>, paper: Workpaper, rewrite: Rewrite) {
  proved require every at, to in places { to == rewrite.ends_up(at) }
  proved require every at, _ in rewrite.before { places.has(at) }
  claim every at, to in places { (old places).get(at) == to }
  claim keep_their_units(places, paper, rewrite.before, rewrite.after)
  claim drops_with_reason(places, paper, rewrite, rewrite.redated_by_9m(paper))

  Rewrite { number, draft, before, after, .. } = rewrite

  // The number's own goes if its sign comes into doubt, or out of it.
  if not keeps_sign(before[number.at], after[number.at]) { _ = places.swap_remove(number.at) }

  // If the number says what others mean, each tag goes that a new version would drop.
  if rewrite.describes_others(paper) {
    followed = follow_tags(paper, draft, before, after)
    places.retain((at, to) => followed.get(at) == to)
  }

  // Any number may be part of a segment's name, as the 1 is in "Region 1".
  (was, now) = (segments_given(before, paper), segments_given(after, paper))
  drop_resegmented(edit places, paper.tags, was, now)

  // A bare "9M" may well be an amount, so only the tags whose period it changes go with it.
  redated = rewrite.redated_by_9m(paper)
  places.retain((at, _) => not redated.has(at))
}

fn drop_resegmented(
  edit places: Map<Int, Int>,
  tags: Map<Int, Tag>,
  was: Map<Int, SegmentName>,
  now: Map<Int, SegmentName>,
) {
  claim every at, to in places { (old places).get(at) == to }
  claim every at, tag in tags {
    if (old places).get(at) is some(to) {
      places.has(at) == keeps_segment(tag, was.get(at), now.get(to))
    }
  }

  places.retain(
    (at, to) => tags.get(at) is some(tag) and keeps_segment(tag, was.get(at), now.get(to))
  )
}

// `draft` has `text` in place of `number`. The maps have the numbers of the old draft and the new.
data Rewrite {
  number: Number,
  text: Text,
  draft: Text,
  before: Map<Int, Spot>,
  after: Map<Int, Spot>,
}

fn Rewrite.of(paper: Workpaper, number: Number, text: Str) -> Rewrite? {
  claim if result is some(it) {
    it.number == number
      and it.text == text
      and identical(it.before, spots_in(paper.draft))
      and identical(it.after, spots_in(it.draft))
  }

  if find_numbers(text, is_cell: true) is not [:number(_)] { return none }
  before = spots_in(paper.draft)
  if (try before.get(number.at)).number != number { return none }

  draft = "{paper.draft[..number.at]}{text}{paper.draft[number.at + number.text.size..]}"
  after = spots_in(draft)
  if (try after.get(number.at)).number.text != text { return none }
  Rewrite { number, text, draft, before, after }
}

fn Rewrite.moved(self, at: Int) -> Int {
  if at > @number.at { at + @text.size - @number.text.size } else { at }
}

// Where each number has gone. It's none if one besides the corrected one is read differently.
fn Rewrite.places(self) -> Map<Int, Int>? {
  claim if result is some(places) {
    (every at, to in places { to == @ends_up(at) })
      and (every at, to in places { @before.has(at) and (at <= @number.at or to > @number.at) })
      and every at, was in @before {
        places.get(at) is some(to)
          and @after.get(to) is some(now)
          and (at == @number.at or is_read_alike(was.number, now.number))
      }
  }

  var places = Map<Int, Int>()
  for at, was in @before {
    to = @moved(at)
    now = try @after.get(to)
    if at > @number.at >= to { return none }
    if at != @number.at and not is_read_alike(was.number, now.number) { return none }
    places[at] = to
  }

  places
}

fn is_read_alike(a: Number, b: Number) -> Bool {
  a.text == b.text
    and a.scale == b.scale
    and a.currency == b.currency
    and a.numeral.is_negative == b.numeral.is_negative
    and a.numeral.digits == b.numeral.digits
    and (a.numeral.decimals == b.numeral.decimals or not a.text.bytes.any(c => c.is_digit()))
}

// A label such as a column's year says what others mean, and so do two kinds of figure.
fn Rewrite.describes_others(self, paper: Workpaper) -> Bool {
  not @number.is_figure() or counts_months(@number, paper.draft) or @changes_legend(paper.tags)
}

// The 6 in "6 months" gives the period of those near it.
fn counts_months(number: Number, draft: Str) -> Bool {
  after = draft[number.at + number.text.size..].first_bytes(12)
  words_in(after.lower_ascii()).first() == "months"
}

// Whether a tagged figure comes to have other units or another year, as it does when its row's
// "2205" becomes "2025".
fn Rewrite.changes_legend(self, tags: Map<Int, Tag>) -> Bool {
  tags.any((at, tag) => {
    @before.get(at) is some(was)
      and @after.get(@moved(at)) is some(now)
      and (not keeps_units(tag, was, now) or year_over(was) != year_over(now))
  })
}

// Where the tags are that lose their period, if the number was a bare "9M" or has become one.
fn Rewrite.redated_by_9m(self, paper: Workpaper) -> Set<Int> {
  claim every at, tag in paper.tags {
    result.has(at)
      == ((is_bare_9m(@number.at, paper.draft, @before) or is_bare_9m(@number.at, @draft, @after))
        and not keeps_period(
          tag,
          periods_given(paper.draft, @before).get(at),
          periods_given(@draft, @after).get(@ends_up(at)),
        ))
  }

  if not is_bare_9m(@number.at, paper.draft, @before)
      and not is_bare_9m(@number.at, @draft, @after) {
    return Set()
  }

  (was, now) = (periods_given(paper.draft, @before), periods_given(@draft, @after))
  Set.of(
    paper.tags.keys()
      .filter(at => not keeps_period(paper.tags[at], was.get(at), now.get(@moved(at))))
  )
}

// The rest of this file is what the claims mean, and none of it runs.

spec fn Rewrite.ends_up(self, at: Int) -> Int {
  if at <= @number.at { at } else { at - @number.text.size + @text.size }
}

spec fn drops_with_reason(
  kept: Map<Int, Int>,
  paper: Workpaper,
  rewrite: Rewrite,
  redated: Set<Int>,
) -> Bool {
  Rewrite { number, before, after, .. } = rewrite
  (every at, _ in kept { not redated.has(at) })
    and if number.is_figure()
        and not counts_months(number, paper.draft)
        and not rewrite.changes_legend(paper.tags) {
          every at, tag in paper.tags {
            kept.has(at)
              or at == number.at
              or not before.has(at)
              or redated.has(at)
              or not keeps_segment(
                tag,
                segments_given(before, paper).get(at),
                segments_given(after, paper).get(rewrite.ends_up(at)),
              )
          }
        }
}

// Each other tag that's kept gives the fact that it did.
spec fn keeps_other_facts(
  revision: Revision,
  paper: Workpaper,
  corrected: Int,
  before: Map<Int, Spot>,
  after: Map<Int, Spot>,
) -> Bool {
  every at, tag in paper.tags {
    if at != corrected and revision.carried.get(at) is some(to) {
      before.get(at) is some(was) and after.get(to) is some(now) and reads_alike(tag, was, now)
    }
  }
}

spec fn reads_alike(tag: Tag, was: Spot, now: Spot) -> Bool {
  opaque

  if tag.fact(was) returns a {
    if tag.fact(now) returns b { says_the_same(a, b) }
  }
}

proof fn same_number_same_fact(tag: Tag, was: Spot, now: Spot) {
  about reads_alike(tag, was, now)
  claim if is_read_alike(was.number, now.number) { reads_alike(tag, was, now) }
}

// A dash has no digits of its own, so it stays zero while its precision follows its column's.
spec fn says_the_same(a: Fact, b: Fact) -> Bool {
  a.subject == b.subject
    and a.printed == b.printed
    and a.scale == b.scale
    and a.figure.steps.value() == b.figure.steps.value()
    and (a.figure.half_step == b.figure.half_step
      or every c in a.printed.bytes { not c.is_digit() })
}
