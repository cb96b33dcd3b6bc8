// The open workpaper, which is saved in the browser, and all that's derived from it.
import storage
import extra/undo { History }
import ./reading/documents { lay_out, unreadable_in }
import ./reading/spots { find_spots }
import ./rules/checks { all_checks, verdicts_by_figure }
import ./work/sample
import ./work/signing { standing_of }
import ./work/workpapers { Workpaper }

var history = History<Workpaper>.new(max_steps: 100)

// Undo mustn't erase what was done in another tab.
live store = storage.slot("workpaper", sample.workpaper, on.outside_change: @history.clear())

pub live paper = @store.value
pub live draft = @paper.draft
pub live blocks = lay_out(@draft)
pub live numbers = find_spots(@blocks)
pub live unreadable = unreadable_in(@blocks)
pub live concepts = @paper.concepts()
pub live segments = @paper.segments()
pub live untagged = @paper.untagged(@numbers)
pub live facts = @paper.facts(@numbers)
pub live sums = @paper.sums
pub live breakdowns = @paper.breakdowns
live formulas = @paper.formulas()
pub live findings = all_checks(@facts, @formulas)
pub live verdicts = verdicts_by_figure(@findings)
pub live standing = standing_of(@paper)
pub live can_undo = @history.can_undo()
pub live can_redo = @history.can_redo()

pub fn change<R: Owned, E>(make_change: pure fn(edit Workpaper) -> R fails E) -> R fails E {
  (before, outcome) = @store.change(saved => {
    unchanged = copy saved
    (unchanged, make_change(edit saved))
  })

  if before != @paper { @history.record(before) }
  outcome
}

pub fn step_back() {
  var changed = copy @paper
  if @history.undo(edit changed) { @store.set(changed) }
}

pub fn step_forward() {
  var changed = copy @paper
  if @history.redo(edit changed) { @store.set(changed) }
}
