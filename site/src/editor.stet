// The edit that's under way in the open table, and the changes that the table makes to the plan.
import extra/data_table/cells { Cell }
import ./draft
import ./entries { Entry, Mistake }
import ./plan { Plan }
import ./selection
import ./tables { not_editable }
import ./typing { Typing }

// `is_opened` says that the cell was opened for editing, and not just typed over.
pub data Edit { cell: Cell, is_opened: Bool, typing: Typing }

pub var under_way: Edit? = none

// Why the latest change was refused, if no cell was open for it.
var complaint: Text? = none

// Every cell asks for this, and isn't drawn again for each key, as it would be for `under_way`.
pub live open_cell: Cell? = @under_way?.cell

pub live problem: Text? = if @under_way is some(open) { open.typing.refusal } else { @complaint }

pub fn complain(why: Str) {
  if edit @under_way is some(open) { open.typing.refusal = why } else { @complaint = why }
}

// Opens the chosen cell for editing, with what it has now.
pub fn open_for_editing() {
  if edit @under_way is some(open) {
    open.is_opened = true
  } else {
    begin(Edit { cell: selection.cursor, is_opened: true, typing: Typing {} })
  }
}

pub fn type_over(first_key: Str) {
  begin(Edit { cell: selection.cursor, is_opened: false, typing: Typing { text: first_key } })
}

fn begin(next: Edit) {
  if selection.open_table.is_calculated() { return complain(not_editable) }
  (@under_way, @complaint) = (next, none)

  // A row that's far out of sight isn't drawn, so it would have no field to take the next keys.
  selection.scroll_to_cursor()
}

// A refusal stays in sight while the entry is being corrected.
pub fn set_typed(text: Str) {
  if edit @under_way is some(open) { open.typing.text = text }
}

pub fn cancel() { (@under_way, @complaint) = (none, none) }

// A cell that was only typed over closes when that typing is taken back.
pub fn handle_undo_keys(event: KeyEvent) {
  if edit @under_way is some(open) { open.typing.handle_undo_keys(event) }
  if @under_way is some(open) and not (open.is_opened or open.typing.is_half_typed()) { cancel() }
}

// An edit or a complaint is about one table of one plan, and mustn't outlast either.
task drop_stale_edit {
  restart on draft.plan, selection.open_table

  cancel()
}

// Makes a change to the plan, or else returns false and says why not.
pub fn attempt(change: fn(Plan) -> Plan fails Mistake) -> Bool {
  next = change(draft.plan) catch mistake {
    complain(mistake.message)
    return false
  }

  selection.settle()
  draft.change_to(next)
  cancel()
  true
}

pub fn enter(entries: [Entry]) {
  _ = attempt(plan => selection.open_table.entered(plan, entries))
}

// An entry that's refused stays open, so that it can be corrected.
pub fn keep() {
  open = @under_way else return
  text = open.typing.text else return cancel()
  enter([Entry { line: open.cell.line, column: open.cell.column, text }])
}

pub fn leave() {
  keep()
  if edit @under_way is some(refused) { refused.typing.abandon() }
  @under_way = none
}
