// What this tab is looking at. None of it is saved.
import ./desk

pub table Panel | label: Str {
  checks        | "Checks"
  tag           | "Tag"
  sums          | "Sums"
  breakdowns    | "Breakdowns"
  sign_off      | "Sign-off"
}

pub type Sheet = draft | facts

pub var panel = Panel.checks
pub var sheet = Sheet.draft

// Where the selected number starts in the draft.
pub var at: Int? = none

live subject = desk.facts.first_where(fact => fact.at == @at)?.subject

// Where each appearance of the selected figure starts.
pub live appearances = desk.facts.filter(fact => fact.subject == @subject).map(fact => fact.at)

pub fn show_panel(chosen: Panel) { @panel = chosen }
pub fn show_sheet(chosen: Sheet) { @sheet = chosen }

// Selects a number, and brings it into view in the draft.
pub fn show(number: Int) {
  @sheet = :draft
  @at = number
  Window.scroll_into_view("number-{number}")
}

// Selects a number for tagging.
pub fn open(number: Int) {
  show(number)
  @panel = :tag
  if not desk.paper.tags.has(number) { Window.focus("concept") }
}

pub fn open_next_untagged() {
  here = @at else -1
  open(desk.untagged.first_where(number => number > here) else desk.untagged.first() else return)
}

// A position means nothing once the draft has been replaced.
pub fn start_over() {
  @at = none
  @sheet = :draft
  @panel = :checks
}
