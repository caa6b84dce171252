// The keys for Undo and Redo. They never reach the browser, whose own undo has one list for all the
// page's fields, and so would take back a tick that's been kept.
import widgets/shortcuts
import ./draft

pub type Command = undo | redo

table command_for(keys: Str) -> Command? {
  "mod+z"                  => :undo
  "mod+shift+z" or "mod+y" => :redo
  else                     => none
}

// If the key is for Undo or Redo, this returns which, and lets it go no further.
pub fn intercept(event: KeyEvent) -> Command? {
  command = try command_for(try shortcuts.keys_of(event))
  event.prevent_default()
  event.stop_propagation()
  command
}

// Does what the buttons do.
pub fn press(event: KeyEvent) {
  match intercept(event) else return {
    :undo => draft.undo()
    :redo => draft.redo()
  }
}

// The browser's menus lead to its undo too.
pub fn refuse_browser_undo(event: TextEvent) {
  if event.input_type is "historyUndo" | "historyRedo" { event.prevent_default() }
}
