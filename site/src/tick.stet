// The tick of the control system's clock. It's kept in the browser, apart from the plan, so files
// and Undo know nothing of it.
import storage
import ./units { Tick }

live slot = storage.slot("tick", Tick(1))

pub live in_force = @slot.value

pub fn change_to(next: Tick) { @slot.set(next) }
