// Tells when two names of a concept, or of a segment, are the same one.
import unicode
import ../rules/facts { Segment, SegmentName }

// Names that differ only in case, spacing, or the style of their quotes and dashes have one key.
pub fn key_of(name: Str) -> Text {
  var plain = ""
  for c in name.chars {
    plain.push_char(match c {
      '‘' | '’' | 'ʼ' => '\''
      '“' | '”' => '"'
      '\u{2010}'..='\u{2015}' | '−' => '-'
      '\u{2000}'..='\u{200a}' | '\u{202f}' => ' '
      else => c
    })
  }

  unicode.name_key(single_spaced(plain))
}

pub fn single_spaced(name: Str) -> Text { name.replace("\u{a0}", " ").words().list().join(" ") }

// A blank or "Group" is the whole group, and a known segment keeps its spelling.
pub fn segment_named(typed: Str, known: [SegmentName] = []) -> Segment {
  key = key_of(typed)
  if key is "" | "group" { return none }
  known.first_where(name => key_of(name) == key) else SegmentName(single_spaced(typed))
}

// The name that a row's label gives, without any "Less:" or asterisks.
pub fn name_of_row(label: Str) -> Text {
  name = (label.strip_prefix("Less:") else label).replace("*", "").trim()
  first = name.first_bytes(1)
  "{first.upper_ascii()}{name[first.size..]}"
}
