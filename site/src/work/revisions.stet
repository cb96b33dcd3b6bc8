// Carries tags over to a new version of the draft. A tag follows the words around its number, and
// is dropped if they've changed, since a missing tag gets noticed and a misplaced one doesn't.
import ../reading/numbers { Number, find_numbers }
import ../reading/spots { Spot, spots_in }
import ../reading/units { could_be_in, sharing_sign }
import ../rules/facts { Segment }
import ./cell_units { Meaning, dated_by_row, keeps_units, meaning_of, year_over }
import ./periods { Period, period_given, period_of_report }
import ./suggestions { segments_given }
import ./tags { Tag, stated_scale }
import ./workpapers { Workpaper }

// Both maps are keyed by where a tag was. `carried` says where it is now, and `dropped` describes
// one that couldn't be carried over.
pub data Revision { paper: Workpaper, carried: Map<Int, Int>, dropped: Map<Int, Text> }

pub fn revise(paper: Workpaper, draft: Str) -> Revision {
  claim result.accounts_for(paper, draft) and result.lands_on(spots_in(draft))
  claim keep_their_units(result.carried, paper, spots_in(paper.draft), spots_in(draft))

  (before, after) = (spots_in(paper.draft), spots_in(draft))
  carry(paper, draft, before, after, follow_tags(paper, draft, before, after))
}

// Says where each tagged number has gone, if its tag still has the right sign, units, period and
// segment there.
pub fn follow_tags(
  paper: Workpaper,
  draft: Str,
  before: Map<Int, Spot>,
  after: Map<Int, Spot>,
) -> Map<Int, Int> {
  claim keep_their_units(result, paper, before, after)

  (earlier, later) = (before.values(), after.values())
  (old_report, new_report) =
    (period_of_report(paper.draft, earlier), period_of_report(draft, later))

  (old_segments, new_segments) = (segments_given(before, paper), segments_given(after, paper))

  var places = match_up(earlier, later)
  places.retain((at, to) => {
    tag = paper.tags.get(at) else return false
    keeps_sign(before[at], after[to])
      and keeps_units(tag, before[at], after[to])
      and keeps_segment(tag, old_segments.get(at), new_segments.get(to))
      and keeps_period(
        tag,
        period_given(before[at], old_report),
        period_given(after[to], new_report),
      )
      and (year_over(before[at]) == year_over(after[to])
        or keeps_period(
          tag,
          period_given(dated_by_row(before[at]), old_report),
          period_given(dated_by_row(after[to]), new_report),
        ))
  })

  places
}

// No tag goes on to a figure whose table is found to give it other units.
pub spec fn keep_their_units(
  places: Map<Int, Int>,
  paper: Workpaper,
  before: Map<Int, Spot>,
  after: Map<Int, Spot>,
) -> Bool {
  every at, to in places {
    if paper.tags.get(at) is some(tag)
        and before.get(at) is some(was)
        and after.get(to) is some(now) {
      keeps_units(tag, was, now)
    }
  }
}

// Each tag is either carried, unchanged, to a place of its own, or listed as dropped. No tag is
// made up, and the sums, notes and sign-off are left alone.
pub spec fn Revision.accounts_for(self, earlier: Workpaper, draft: Str) -> Bool {
  (every at, tag in earlier.tags {
    if @carried.get(at) is some(to) {
      @paper.tags.get(to) == tag and not @dropped.has(at)
    } else {
      @dropped.has(at)
    }
  })
    and (every a, to in @carried {
      every b, other in @carried { a == b or to != other }
    })
    and @paper.tags.size == @carried.size
    and @carried.size + @dropped.size == earlier.tags.size
    and @paper.draft == draft
    and identical(@paper, Workpaper { ..earlier, draft: @paper.draft, tags: @paper.tags })
}

pub spec fn Revision.lands_on(self, spots: Map<Int, Spot>) -> Bool {
  every at, _ in @paper.tags { spots.has(at) }
}

// Carries each tag to the position that's proposed for it, if the number there can take it.
pub fn carry(
  paper: Workpaper,
  draft: Str,
  before: Map<Int, Spot>,
  after: Map<Int, Spot>,
  proposed: Map<Int, Int>,
) -> Revision {
  claim result.accounts_for(paper, draft) and result.lands_on(after)
  claim every at, to in result.carried { proposed.get(at) == to }

  // Nothing is dropped without a reason.
  claim every at, _ in result.dropped {
    if proposed.get(at) is some(to) and before.get(at) is some(was) and after.get(to) is some(now) {
      result.paper.tags.has(to)
        or (paper.tags.get(at) is some(tag) and not can_follow(tag, was.number, now.number))
    }
  }

  claim every to, _ in result.paper.tags {
    any _, it in result.carried { it == to }
  }

  var tags = Map<Int, Tag>(), carried = Map<Int, Int>(), dropped = Map<Int, Text>()
  for at, tag in paper.tags {
    invariant every from: Int {
      (carried.has(from) or dropped.has(from)) == (paper.tags.has(from) and not _rest.has(from))
    }

    invariant every from, to in carried {
      tags.has(to) and tags.get(to) == paper.tags.get(from) and not dropped.has(from)
    }

    invariant every a, to in carried {
      every b, other in carried { a == b or to != other }
    }

    invariant tags.size == carried.size
      and carried.size + dropped.size + _rest.size() == paper.tags.size
    invariant every to, _ in tags {
      after.has(to) and any _, it in carried { it == to }
    }

    if proposed.get(at) is some(to)
        and not tags.has(to)
        and before.get(at) is some(was)
        and after.get(to) is some(now)
        and can_follow(tag, was.number, now.number) {
      tags[to] = tag
      carried[at] = to
    } else {
      dropped[at] = "{tag.name()}, {before.get(at)?.number.text else "on no number"}"
    }
  }

  Revision { paper: Workpaper { ..copy paper, draft, tags }, carried, dropped }
}

// Describes the dropped tags in the order that the draft had them.
pub fn Revision.losses(self) -> List<Text> { @dropped.keys().sorted().map(at => @dropped[at]) }

// If "€1.2 billion" becomes "1,249", its tag mustn't go on reading it in billions. If "$5" becomes
// "¥5", it mustn't go on reading it in dollars.
fn can_follow(tag: Tag, before: Number, after: Number) -> Bool {
  claim if before.text == after.text
      and before.scale == after.scale
      and before.currency == after.currency {
    result
  }

  (before.scale is none) == (after.scale is none)
    and (before.currency is none) == (after.currency is none)
    and (after.currency is not none
      or could_be_in(after.text, tag.basis.currency)
      or sharing_sign(before.text) == sharing_sign(after.text))
}

// A tag keeps the analyst's choice of a doubtful sign as whether to reverse what was read. So it
// suits only another doubtful figure that's read with the same sign.
pub fn keeps_sign(was: Spot, now: Spot) -> Bool {
  if not was.has_doubtful_sign() { return not now.has_doubtful_sign() }
  now.has_doubtful_sign() and was.number.numeral.is_negative == now.number.numeral.is_negative
}

// A tag stays while the draft gives the same segment for its number, or comes to give the tag's
// own.
pub fn keeps_segment(tag: Tag, was: Segment, now: Segment) -> Bool {
  now == was or now == tag.segment
}

// So it is for its period.
pub fn keeps_period(tag: Tag, was: Period?, now: Period?) -> Bool {
  now == was or now == Period { span: tag.basis.span, date: tag.basis.date }
}

type Wording =
  | in_cell(label: Text, heading: Text, meaning: Meaning)
  | in_prose(lead: Text, rest: Text)

fn wording_of(spot: Spot) -> Wording {
  match spot.setting {
    :cell(cell) => :in_cell(
      label: cell.label,
      heading: cell.legend.heading,
      meaning: meaning_of(spot, cell.legend),
    )
    :prose(sentence) => :in_prose(
      lead: without_figures(sentence.lead, spot.number),
      rest: without_figures(sentence.rest.strip_suffix(".") else sentence.rest, spot.number),
    )
  }
}

// A figure may borrow the units that it lacks, as in "€1.2 to 1.5 billion", so those are kept.
fn without_figures(text: Str, borrower: Number) -> Text {
  var words = ""
  for piece in find_numbers(text) {
    match piece {
      :words(written) => words.add(written)
      :number(number) if number.is_label => words.add(number.text)
      :number(number) => {
        words.add("#")
        if stated_scale(borrower) is none { words.add(number.scale?.word else "") }
        if borrower.currency is none { words.add(number.currency else "") }
      }
      :unreadable(_) => words.add("#")
    }
  }

  words
}

// A number may change within its section, or its section may change around it, but not both.
fn match_up(before: [Spot], after: [Spot]) -> Map<Int, Int> {
  var successors = pair_by(before, after, spot => spot.section)
  taken = Set.of(successors.values().filter_map(it => it))
  unmatched = before.filter(spot => not successors.has(spot.number.at))
  free = after.filter(spot => not taken.has(spot.number.at))
  for at, to in pair_by(unmatched, free, spot => spot.number.text) { successors[at] = to }

  var pairs = Map<Int, Int>()
  for at, successor in successors {
    if successor is some(to) { pairs[at] = to }
  }

  pairs
}

// Numbers that can't be told apart are paired in order, and only if there are as many as before.
// If an amount has gone from one of them to another, then either their lines have moved or a mix-up
// has been mended. Nothing says which, so those that changed have no successor.
fn pair_by(before: [Spot], after: [Spot], key: fn(Spot) -> Text) -> Map<Int, Int?> {
  candidates = group_by(after, key)
  var pairs = Map<Int, Int?>()
  for alike, numbers in group_by(before, key) {
    successors = candidates.get(alike) else continue
    if successors.size != numbers.size { continue }

    changed =
      List.filled_by(numbers.size, i => i).filter(i => numbers[i].text != successors[i].text)
    old_amounts = Set.of(changed.map(i => numbers[i].text))
    for i, number in numbers { pairs[number.at] = some(successors[i].at) }
    if changed.any(i => old_amounts.has(successors[i].text)) {
      for i in changed { pairs[numbers[i].at] = none }
    }
  }

  pairs
}

fn group_by(spots: [Spot], key: fn(Spot) -> Text) -> Map<(Wording, Text), List<Number>> {
  var groups = Map<(Wording, Text), List<Number>>()
  for spot in spots {
    groups.get_or_insert((wording_of(spot), key(spot)), []).push(spot.number)
  }

  groups
}
