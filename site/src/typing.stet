// A cell, the tick's box and the box for a length each show their own value until a key is typed
// there. That text is half typed until it's kept or dropped, or the focus leaves it.
//
// They differ in when the text counts, and in what becomes of it if it's refused:
// - A cell's counts once it's kept. If it's refused, it stays to be corrected.
// - The tick's counts once it's kept. If it's refused, the box goes back to the tick in force.
// - A length counts from its first key. It's never refused, and Escape doesn't drop it.
import widgets/toasts
import ./undo_keys

// `text` is none while nothing is half typed. `refusal` says why the latest text wasn't kept.
pub data Typing { text: Text? = none, refusal: Text? = none }

pub fn Typing.is_half_typed(self) -> Bool { @text is not none }

pub fn Typing.drop(edit self) { self = Typing {} }

// While something is half typed, the keys for Undo and Redo don't reach the plan. Undo's takes back
// all the typing, and Redo's do nothing.
pub fn Typing.handle_undo_keys(edit self, event: KeyEvent) {
  if not @is_half_typed() { return }
  command = undo_keys.intercept(event)
  if command == :undo { @drop() }
}

// Refused text can't stay once the person has moved on, or it would pass for something that was
// kept. That's said in a toast, since what they've moved on to may take the field away.
pub fn Typing.abandon(edit self) {
  if @refusal is some(why) {
    toasts.show("That entry wasn't kept. {why}", kind: :error, duration: 15s)
  }

  @drop()
}
