// Carries tags over to a new version of the draft. A tag follows the words around its number, and
// is dropped if they've changed, since a missing tag gets noticed and a misplaced one doesn't.
import ../reading/documents { lay_out }
import ../reading/numbers { Number, find_numbers }
import ../reading/spots { Spot, find_spots }
import ./suggestions { Entry, suggest }
import ./tags { Tag }
import ./workpapers { Workpaper }

// `dropped` describes each tag that couldn't be carried over.
pub data Revision { paper: Workpaper, dropped: List<Text> }

pub fn revise(paper: Workpaper, draft: Str) -> Revision {
  before = find_spots(lay_out(paper.draft)).values()
  successors = match_up(before, find_spots(lay_out(draft)).values())

  var tags = Map<Int, Tag>(), dropped = List<Text>()
  for spot in before {
    tag = paper.tags.get(spot.number.at) else continue
    if successors.get(spot.number.at) is some(number) and keeps_units(spot.number, number) {
      tags[number.at] = tag
    } else {
      dropped.push("{tag.concept}, {spot.number.text}")
    }
  }

  Revision { paper: Workpaper { ..copy paper, draft, tags }, dropped }
}

// Rewrites one number. It's none if the text isn't a number, or the draft no longer has the old
// one.
pub fn correct(paper: Workpaper, number: Number, text: Str) -> Revision? {
  if find_numbers(text) is not [:number(_)] { return none }
  if number.at > paper.draft.size or not paper.draft.bytes[number.at..].starts_with(number.text) {
    return none
  }

  revise(paper, "{paper.draft[..number.at]}{text}{paper.draft[number.at + number.text.size..]}")
}

// If "€1.2 billion" becomes "1,249", its tag mustn't go on reading it in billions.
fn keeps_units(before: Number, after: Number) -> Bool {
  (before.scale is none) == (after.scale is none)
    and (before.currency is none) == (after.currency is none)
}

type Wording =
  | in_cell(label: Text, heading: Text, meaning: Entry)
  | in_prose(lead: Text, after: Text)

fn wording_of(spot: Spot) -> Wording {
  match spot.setting {
    :cell(cell) => :in_cell(
      label: cell.label,
      heading: cell.heading,
      meaning: suggest(spot, Workpaper { draft: "" }),
    )
    :prose(sentence) => :in_prose(
      lead: without_figures(sentence.lead),
      after: sentence.after.strip_suffix(".") else sentence.after,
    )
  }
}

fn without_figures(text: Str) -> Text {
  var words = ""
  for piece in find_numbers(text) {
    match piece {
      :words(written) => words.add(written)
      :number(number) if number.is_label => words.add(number.text)
      else => words.add("#")
    }
  }

  words
}

// A number may change within its section, or its section may change around it, but not both.
fn match_up(before: [Spot], after: [Spot]) -> Map<Int, Number> {
  var successors = pair_by(before, after, spot => spot.section)
  taken = Set.of(successors.values().map(number => number.at))
  unmatched = before.filter(spot => not successors.has(spot.number.at))
  free = after.filter(spot => not taken.has(spot.number.at))
  for at, number in pair_by(unmatched, free, spot => spot.number.text) { successors[at] = number }

  successors
}

// Numbers that can't be told apart are paired in order, and only if there are as many as before.
fn pair_by(before: [Spot], after: [Spot], key: fn(Spot) -> Text) -> Map<Int, Number> {
  candidates = group_by(after, key)
  var pairs = Map<Int, Number>()
  for alike, numbers in group_by(before, key) {
    successors = candidates.get(alike) else continue
    if successors.size != numbers.size { continue }
    for i, number in numbers { pairs[number.at] = successors[i] }
  }

  pairs
}

fn group_by(spots: [Spot], key: fn(Spot) -> Text) -> Map<(Wording, Text), List<Number>> {
  var groups = Map<(Wording, Text), List<Number>>()
  for spot in spots {
    groups.get_or_insert((wording_of(spot), key(spot)), []).push(spot.number)
  }

  groups
}
