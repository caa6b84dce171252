// The edit that's under way in the open table, and the keys that drive it.
import extra/data_table/cells { Cell, Move, move_for }
import extra/data_table/clipboard_text
import widgets/shortcuts
import widgets/toasts
import ./draft
import ./entries { Entry, Mistake, spread }
import ./plan { Plan }
import ./selection
import ./tables { after_tab, not_editable }
import ./undo_keys

const lines_per_page = 10

pub var editing: Cell? = none

// What's in the open cell, which is none until something is typed there.
pub var typed: Text? = none

// Whether the cell was opened for editing, and not just typed over.
var is_opened = false

// Why the latest entry was refused.
pub var problem: Text? = none

// Tab moves among the cells, so an Escape that has no entry to drop lets the next one leave.
var can_tab_out = false

pub fn forget_escape() { @can_tab_out = false }

pub fn set_typed(text: Str) { @typed = text }

// With no `first_key`, this opens the cell for editing, with what it has now.
pub fn begin(first_key: Str? = none) {
  @is_opened = first_key is none
  if @editing is not none { return }
  if selection.open_table.is_calculated() {
    @problem = not_editable
    return
  }

  (@editing, @typed, @problem) = (selection.cursor, first_key, none)

  // A row that's far out of sight isn't drawn, so it would have no field to take the next keys.
  selection.scroll_to_cursor()
}

pub fn cancel() { (@editing, @typed, @problem) = (none, none, none) }

fn take_back_typing() {
  if @is_opened { (@typed, @problem) = (none, none) } else { cancel() }
}

// An edit or a complaint is about one table of one plan, and mustn't outlast either.
task drop_stale_edit {
  restart on draft.plan, selection.open_table

  cancel()
}

// Makes a change to the plan, or else returns false and says why not.
pub fn attempt(change: fn(Plan) -> Plan fails Mistake) -> Bool {
  next = change(draft.plan) catch mistake {
    @problem = mistake.message
    return false
  }

  selection.settle()
  draft.change_to(next)
  cancel()
  true
}

fn enter(entries: [Entry]) {
  _ = attempt(plan => selection.open_table.entered(plan, entries))
}

// An entry that's refused stays open, so that it can be corrected.
fn keep() {
  cell = @editing else return
  text = @typed else return cancel()
  enter([Entry { line: cell.line, column: cell.column, text }])
}

// A refused entry can't stay once the person has moved on, or it would pass for part of the plan.
// That's said in a toast, since what they've moved on to may clear `problem`.
pub fn leave() {
  keep()
  if @editing is not none and @problem is some(why) {
    toasts.show("That entry wasn't kept. {why}", kind: :error, duration: 15s)
    cancel()
  }
}

// Several cells go to the table even if one is open, since a tap before pasting may have opened it.
pub fn paste(event: TextEvent) {
  if event.text.is_empty() { return }
  values = clipboard_text.read(event.text)
  if event.in_text_field and values is [[text]] { return paste_in_field(event, text) }
  event.prevent_default()
  cancel()
  enter(spread(values, selection.block))
}

// A copied cell such as -5 is in quotes on the clipboard. The browser can paste any other itself.
fn paste_in_field(event: TextEvent, text: Str) {
  if text.trim() == event.text.trim() { return }
  (from, to) = event.selection else panic("a text field has a selection")
  event.prevent_default()
  cell = @editing else panic("only an open cell has a field")
  shown = @typed else selection.texts[cell.line][cell.column]
  before_caret = "{shown[..from]}{text}"
  @typed = "{before_caret}{shown[to..]}"
  Window.place_caret("cell-value", before_caret)
}

action copy_block() {
  restart if running

  block = selection.block
  texts: List<List<Text>> =
    selection.texts[block.top..=block.bottom].map(line => line[block.left..=block.right])
  if not await Clipboard.write(clipboard_text.write(texts)) {
    @problem = "This browser wouldn't copy those cells."
  }
}

fn move(direction: Move, extend: Bool = false) {
  selection.go_to(selection.cursor.after(direction, selection.last, lines_per_page), extend: extend)
  selection.scroll_to_cursor()
}

pub fn press(event: KeyEvent) {
  // Shift goes down by itself on the way to Shift+Tab.
  if event.key == "Shift" { return }
  is_idle_escape = event.key == "Escape" and @editing is none and not event.repeat

  if (shortcuts.keys_of(event) else "") is "tab" | "shift+tab" {
    press_tab(event)
  } else if @editing is none {
    press_in_table(event)
  } else {
    press_in_field(event)
  }

  @can_tab_out = is_idle_escape
}

// A Tab that isn't prevented takes the focus out of the table.
fn press_tab(event: KeyEvent) {
  if @can_tab_out { return }
  keep()
  if @editing is not none { return event.prevent_default() }
  next = after_tab(selection.cursor, selection.last, event.shift) else return
  event.prevent_default()
  selection.go_to(next)
  selection.scroll_to_cursor()
}

fn is_shortcut(event: KeyEvent, letter: Str) -> Bool {
  (shortcuts.keys_of(event) else "") == "mod+{letter}"
}

fn press_in_table(event: KeyEvent) {
  is_command = event.ctrl or event.meta
  if move_for(event.key, is_command, false) is some(direction) and not event.alt {
    move(direction, extend: event.shift)
  } else if event.key is "Enter" | "F2" {
    begin()
  } else if event.key is "Delete" | "Backspace" {
    enter(spread([[""]], selection.block))
  } else if is_shortcut(event, "c") {
    copy_block()
  } else if is_shortcut(event, "a") {
    selection.go_to(selection.last)
    selection.go_to(Cell { line: 0, column: 0 }, extend: true)
  } else if event.key == "Escape" {
    cancel()
  } else if event.key.char_count() == 1 and not is_command {
    begin(event.key)
  } else {
    return
  }

  event.prevent_default()
}

fn press_in_field(event: KeyEvent) {
  if @typed is not none and undo_keys.takes_back_typing(event) { return take_back_typing() }
  direction: Move = match event.key {
    "Enter" => if event.shift { :up } else { :down }
    "ArrowUp" => :up
    "ArrowDown" => :down
    "ArrowLeft" if not @is_opened => :back
    "ArrowRight" if not @is_opened => :forward
    "F2" => return begin()
    "Escape" => return cancel()
    else => return
  }

  event.prevent_default()
  keep()
  if @editing is none { move(direction) }
}
