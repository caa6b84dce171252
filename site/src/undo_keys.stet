// The keys for Undo and Redo. They never reach the browser, whose own undo has one list for all the
// page's fields, and so would take back a tick that's been kept.
import widgets/shortcuts
import ./draft

type Command = undo | redo

table command_for(keys: Str) -> Command? {
  "mod+z"                  => :undo
  "mod+shift+z" or "mod+y" => :redo
  else                     => none
}

fn intercept(event: KeyEvent) -> Command? {
  command = try command_for(try shortcuts.keys_of(event))
  event.prevent_default()
  event.stop_propagation()
  command
}

// Does what the buttons do.
pub fn press(event: KeyEvent) {
  match intercept(event) else return {
    :undo => draft.undo()
    :redo => draft.redo()
  }
}

// For a field that's half typed, which keeps these keys from the plan. Returns whether it should
// take its typing back.
pub fn takes_back_typing(event: KeyEvent) -> Bool { intercept(event) == :undo }

// The browser's menus lead to its undo too.
pub fn refuse_browser_undo(event: TextEvent) {
  if event.input_type is "historyUndo" | "historyRedo" { event.prevent_default() }
}
