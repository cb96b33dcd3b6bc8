// Makes a breakdown from the names that the analyst has typed.
import ../rules/facts { SegmentName }
import ../rules/sums { Breakdown }
import ./names { segment_named }

pub table Refusal | message: Str {
  too_few         | "Give two or more parts. Enter or a comma ends each name."
  group_as_part   | "The group can’t be a part."
  whole_as_part   | "A whole can’t be one of its own parts."
  repeated        | "A segment can’t be a part twice."
}

pub fn breakdown_of(whole: Str, parts: [Text], known: [SegmentName]) -> Breakdown {
  claim if succeeds { result.parts.size == parts.size }

  segment = segment_named(whole, known: known)
  var names = List<SegmentName>(), spellings: List<SegmentName> = known
  if segment is some(name) { spellings.push(name) }
  for typed in parts {
    name = segment_named(typed, known: spellings) else fail Refusal.group_as_part
    if segment == name { fail Refusal.whole_as_part }
    if names.has(name) { fail Refusal.repeated }
    names.push(copy name)
    spellings.push(name)
  }

  if names.size < 2 { fail Refusal.too_few }
  Breakdown { whole: segment, parts: names }
}
