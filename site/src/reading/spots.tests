fn figures_in(draft: Str) -> List<Spot> {
  spots_in(draft).values().filter(spot => not spot.number.is_label)
}

test "a figure in prose has its own sentence" {
  spots = figures_in("Results\nA good year. Fees were €5m in 2026 and €4m before. Costs fell.")
  expect spots.map(spot => spot.place()) == ["Text, Results", "Text, Results"]
  expect spots[1].setting == :prose(Sentence {
    lead: "Fees were €5m in 2026 and ",
    after: " before",
    rest: " before",
    masked: Masked {
      lead: "Fees were     x in 2026 and ",
      before: " in 2026 and ",
      clause: " before",
    },
  })
}

test "a figure in a table has its row's label and its column's heading" {
  spot = figures_in("In millions:\n\t2026\t2025\nFees\t5\t4")[1]
  in_millions = Named { scales: [:millions] }
  expect spot.place() == "Table"
  expect spot.setting == :cell(Cell {
    column: (1, 2),
    label: "Fees",
    label_at: 24,
    legend: Legend {
      heading: "2025",
      readings: ["2025"],
      label_units: "Fees",
      caption: in_millions,
      dating: ["2025", " 2026 2025 In millions:"],
      places: legends.Places { above: in_millions, in_prose: in_millions },
    },
  })
}

// Says which row and column each figure of a table is in.
fn places(lines: [Str]) -> List<Text> {
  figures_in(lines.join("\n")).filter_map(spot => if spot.setting is :cell(cell) {
    some("{cell.label}, {cell.legend.heading}: {spot.number.text}")
  } else {
    none
  })
}

test "a blank in a table of aligned spaces doesn't move the figures after it" {
  expect places([
    "€m           Note    2026    2025",
    "Fees            4     312     298",
    "Tax                    50      40",
    "Disposals                      77",
  ])[3..] == ["Tax, 2026: 50", "Tax, 2025: 40", "Disposals, 2025: 77"]
}

type Alignment = left | right
type Indent = Int where 0 <= it <= 12
data Row { indent: Indent, cells: [u16?; 3] }

fn Alignment.pad(self, text: Str) -> Text {
  if self == :left { text.pad_end(12) } else { text.pad_start(12) }
}

test "however a table is lined up, each figure is under the heading that it's printed under" (
  rows: List<Row>,
  alignment: Alignment,
  has_corner: Bool,
  has_wide_labels: Bool,
) {
  // An accent takes two bytes, and only one place on the line.
  (label, width) = if has_wide_labels { ("Crédit à échéance élevée", 38) } else { ("Tax", 5) }
  years = ["2026", "2025", "2024"]
  corner = if has_corner { "€m" } else { "" }
  var lines: List<Text> = ["{corner.pad_end(width)}{years.map(it => alignment.pad(it)).join("")}"]
  var expected = List<Text>()
  for row in rows.filter(it => it.cells.any(cell => cell is not none)) {
    var line = "{" ".repeat(if has_wide_labels { row.indent } else { 0 })}{label}".pad_end(width)
    for i, cell in row.cells {
      text = cell.map(it => "({Int(it).with_commas()})") else ""
      line.add(alignment.pad(text))
      if cell is not none { expected.push("{label}, {years[i]}: {text}") }
    }

    lines.push(line)
  }

  expect places(lines.map(line => line[..])) == expected
}

test "a second table that's copied from the same sheet has its own headings" {
  expect places(["€m\t2026\t2025", "Fees\t1\t2", "\t\t", "$bn\t2024\t2023", "Loans\t5\t6"])
    == ["Fees, 2026: 1", "Fees, 2025: 2", "Loans, 2024: 5", "Loans, 2023: 6"]
}

test "a year with a currency after it is a heading" {
  expect places(["\t2026 £\t2025 £", "Fees\t1\t2"]) == ["Fees, 2026 £: 1", "Fees, 2025 £: 2"]
}

table Heading | corner: Str     | before: Str      | after: Str {
  bare        | ""              | ""               | ""
  in_corner   | "€m"            | ""               | ""
  dated       | "In millions"   | "As at 30 June " | ""
  with_sign   | ""              | ""               | " £"
  with_code   | ""              | ""               | " EUR"
  with_scale  | ""              | ""               | " €m"
  with_share  | ""              | ""               | " %"
  titled      | "Balance sheet" | ""               | ""
}

// These look a little like headings, and aren't.
const odd_rows: List<Text> = [
  "Staff\t2010\t1995",
  "Due\tMay 2028\tMay 2030",
  "Other\tn/a\t-",
  "Assets\t\t",
]

test "however tables follow each other, each figure is under its own table's heading" (
  tables: List<(Heading, Bool, u8)>,
) {
  var lines = List<Text>(), expected = List<Text>()
  for i, (heading, follows_blank, pick) in tables {
    [left, right] =
      [2026, 2025].map(year => "{heading.before}{year - i % 30}{heading.after}") else return

    // With no blank row above it, a row with a title and years can't be told from one of staff.
    if follows_blank or heading == :titled { lines.push("\t\t") }
    lines.push("{heading.corner}\t{left}\t{right}")
    lines.append(["Fees\t1\t2", odd_rows[Int(pick) % odd_rows.size], "\t\t", "Tax\t3\t4"])
    expected.append(["Fees, {left}: 1", "Fees, {right}: 2", "Tax, {left}: 3", "Tax, {right}: 4"])
  }

  found = places(lines.map(line => line[..]))
  expect found.filter(it => it.starts_with("Fees") or it.starts_with("Tax")) == expected
}

const scraps: List<Text> = [
  "9", "9m", "2026", "2,9", "1.5", "31 December", "€", "$", "EUR", "Rs.", " euros", "%", "(", ")",
  "−", "-", "²", "é", ". ", " ", "  ", "\u{a0}", "\t", "|", "\n",
]

test "hiding a draft's amounts leaves all else where it was" (picks: List<u8>) {
  draft = picks.map(it => scraps[Int(it) % scraps.size]).join("")
  masked = masked_draft(draft, spots_in(draft).values())
  expect masked.size == draft.size
  for i, c in masked.bytes { expect c == draft[i] or c is ' ' | 'x' }
}
