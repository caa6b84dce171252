// The edit that's under way in the open table.
import extra/data_table/cells { Cell }
import widgets/toasts
import ./draft
import ./entries { Entry, Mistake }
import ./plan { Plan }
import ./selection
import ./tables { not_editable }

pub var editing: Cell? = none

// What's in the open cell, which is none until something is typed there.
pub var typed: Text? = none

// Whether the cell was opened for editing, and not just typed over.
pub var is_opened = false

// Why the latest entry was refused.
pub var problem: Text? = none

pub fn set_typed(text: Str) { @typed = text }

pub fn complain(why: Str) { @problem = why }

// With no `first_key`, this opens the cell for editing, with what it has now.
pub fn begin(first_key: Str? = none) {
  @is_opened = first_key is none
  if @editing is not none { return }
  if selection.open_table.is_calculated() {
    @problem = not_editable
    return
  }

  (@editing, @typed, @problem) = (selection.cursor, first_key, none)

  // A row that's far out of sight isn't drawn, so it would have no field to take the next keys.
  selection.scroll_to_cursor()
}

pub fn cancel() { (@editing, @typed, @problem) = (none, none, none) }

pub fn take_back_typing() {
  if @is_opened { (@typed, @problem) = (none, none) } else { cancel() }
}

// An edit or a complaint is about one table of one plan, and mustn't outlast either.
task drop_stale_edit {
  restart on draft.plan, selection.open_table

  cancel()
}

// Makes a change to the plan, or else returns false and says why not.
pub fn attempt(change: fn(Plan) -> Plan fails Mistake) -> Bool {
  next = change(draft.plan) catch mistake {
    @problem = mistake.message
    return false
  }

  selection.settle()
  draft.change_to(next)
  cancel()
  true
}

pub fn enter(entries: [Entry]) {
  _ = attempt(plan => selection.open_table.entered(plan, entries))
}

// An entry that's refused stays open, so that it can be corrected.
pub fn keep() {
  cell = @editing else return
  text = @typed else return cancel()
  enter([Entry { line: cell.line, column: cell.column, text }])
}

// A refused entry can't stay once the person has moved on, or it would pass for part of the plan.
// That's said in a toast, since what they've moved on to may clear `problem`.
pub fn leave() {
  keep()
  if @editing is not none and @problem is some(why) {
    toasts.show("That entry wasn't kept. {why}", kind: :error, duration: 15s)
    cancel()
  }
}
