// The tick of the control system's clock. It's kept in the browser, apart from the plan, so files
// and Undo know nothing of it.
import storage
import widgets/toasts
import ./units { Tick, longest_tick }

live slot = storage.slot("tick", Tick(1))

pub live in_force = @slot.value

// What's in the box while it's half typed. It counts only once it's kept, or the 100 on the way to
// 1001 would be taken for the tick.
pub var typed: Text? = none

// Why the latest entry was refused.
pub var problem: Text? = none

pub fn set_typed(text: Str) { (@typed, @problem) = (text, none) }

pub fn cancel() { (@typed, @problem) = (none, none) }

fn read_tick(text: Str) -> Tick? { Tick.of(try text.trim().to_int()) }

pub fn keep() {
  text = @typed.take() else return
  if read_tick(text) is some(tick) {
    @slot.set(tick)
  } else {
    @problem = "A tick is a whole number of milliseconds, from 1 to {longest_tick}. It's still {@in_force} ms."
  }
}

// A refusal is said in a toast, since what the person has moved on to may take the box away.
pub fn leave() {
  @problem = none
  keep()
  if @problem.take() is some(why) {
    toasts.show("That entry wasn't kept. {why}", kind: :error, duration: 15s)
  }
}
