// The sheets that Undo and Redo can bring back. Each tab has its own.
import extra/undo
import ./rules/sheet { Sheet }

var steps = undo.History<Sheet>.new()

pub live can_undo = @steps.can_undo()
pub live can_redo = @steps.can_redo()

pub fn record(take before: Sheet) { @steps.record(before) }

pub fn step_back(take sheet: Sheet) -> Sheet? {
  if @steps.undo(edit sheet) { sheet } else { none }
}

pub fn step_forward(take sheet: Sheet) -> Sheet? {
  if @steps.redo(edit sheet) { sheet } else { none }
}

pub fn forget() { @steps.clear() }
