// Reads the exported spreadsheet back. It shares no list of columns with the code.
import csv

pub data SheetRow {
  concept: Text,
  segment: Text,
  period: Text,
  date: Text,
  currency: Text,
  amount: Text,
  nearest: Text,
  printed: Text,
  scale: Text,
  reversed: Text,
  place: Text,
  result: Text,
  notes: Text,
  sign_off: Text,
}

// Returns a row for each fact, and expects each column to be in its place, under its heading.
pub fn rows_in(file: Str) -> List<SheetRow> {
  lines = csv.rows(file, ',')
  expect lines[0] == [
    "Concept", "Segment", "Period", "Date", "Currency", "Amount", "To the nearest", "As printed",
    "Scale", "Sign reversed", "Place", "Result", "Reviewer's notes", "Sign-off",
  ]

  lines[1..].map(cells => {
    [
      concept,
      segment,
      period,
      date,
      currency,
      amount,
      nearest,
      printed,
      scale,
      reversed,
      place,
      result,
      notes,
      sign_off,
    ] = cells else panic("a row has a cell for each heading")
    SheetRow {
      concept,
      segment,
      period,
      date,
      currency,
      amount,
      nearest,
      printed,
      scale,
      reversed,
      place,
      result,
      notes,
      sign_off,
    }
  })
}

// As in "Fees/Retail".
pub fn SheetRow.name(self) -> Text { "{@concept}/{@segment}" }

// As in "-5000000 EUR".
pub fn SheetRow.money(self) -> Text { "{@amount} {@currency}" }
