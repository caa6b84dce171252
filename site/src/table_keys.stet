// What each key does in the open table, and in a cell that's open.
import extra/data_table/cells { Cell, Move, move_for }
import widgets/shortcuts
import ./editor
import ./entries { spread }
import ./selection
import ./table_clipboard
import ./tables { after_tab }

const lines_per_page = 10

// Tab moves among the cells, so an Escape that has no entry to drop lets the next one leave.
var can_tab_out = false

pub fn forget_escape() { @can_tab_out = false }

fn move(direction: Move, extend: Bool = false) {
  selection.go_to(selection.cursor.after(direction, selection.last, lines_per_page), extend: extend)
  selection.scroll_to_cursor()
}

pub fn press(event: KeyEvent) {
  // Shift goes down by itself on the way to Shift+Tab.
  if event.key == "Shift" { return }
  is_idle_escape = event.key == "Escape" and editor.open_cell is none and not event.repeat

  if (shortcuts.keys_of(event) else "") is "tab" | "shift+tab" {
    press_tab(event)
  } else if editor.under_way is some(open) {
    press_in_field(event, open.is_opened)
  } else {
    press_in_table(event)
  }

  @can_tab_out = is_idle_escape
}

// A Tab that isn't prevented takes the focus out of the table.
fn press_tab(event: KeyEvent) {
  if @can_tab_out { return }
  editor.keep()
  if editor.open_cell is not none { return event.prevent_default() }
  next = after_tab(selection.cursor, selection.last, event.shift) else return
  event.prevent_default()
  selection.go_to(next)
  selection.scroll_to_cursor()
}

fn is_shortcut(event: KeyEvent, letter: Str) -> Bool {
  (shortcuts.keys_of(event) else "") == "mod+{letter}"
}

fn press_in_table(event: KeyEvent) {
  is_command = event.ctrl or event.meta
  if move_for(event.key, is_command, false) is some(direction) and not event.alt {
    move(direction, extend: event.shift)
  } else if event.key is "Enter" | "F2" {
    editor.open_for_editing()
  } else if event.key is "Delete" | "Backspace" {
    editor.enter(spread([[""]], selection.block))
  } else if is_shortcut(event, "c") {
    table_clipboard.copy_block()
  } else if is_shortcut(event, "a") {
    selection.go_to(selection.last)
    selection.go_to(Cell { line: 0, column: 0 }, extend: true)
  } else if event.key == "Escape" {
    editor.cancel()
  } else if event.key.char_count() == 1 and not is_command {
    editor.type_over(event.key)
  } else {
    return
  }

  event.prevent_default()
}

fn press_in_field(event: KeyEvent, is_opened: Bool) {
  editor.handle_undo_keys(event)
  direction: Move = match event.key {
    "Enter" => if event.shift { :up } else { :down }
    "ArrowUp" => :up
    "ArrowDown" => :down
    "ArrowLeft" if not is_opened => :back
    "ArrowRight" if not is_opened => :forward
    "F2" => return editor.open_for_editing()
    "Escape" => return editor.cancel()
    else => return
  }

  event.prevent_default()
  editor.keep()
  if editor.open_cell is none { move(direction) }
}
