// The plan that's being worked on, and what follows from it. It's kept in the browser.
import storage
import extra/undo { History }
import ./examples
import ./formats { Saved, read_plan }
import ./plan { Plan }
import ./report { Report }

var history = History<Plan>.new(200)

// Another tab's change clears the history, or Undo here would erase that work.
live slot = storage.slot(
  "plan",
  Saved(examples.tokamak()),
  from_text: decode_if_valid,
  area: :unsent,
  on.outside_change: @history.clear(),
)

pub live plan = @slot.value.to_plan() catch _ { panic("the slot only takes valid plans") }

pub live report = Report(@plan)
pub live is_unreadable = @slot.is_unreadable
pub live can_undo = @history.can_undo()
pub live can_redo = @history.can_redo()

fn decode_if_valid(text: Str) -> Saved? {
  Saved(read_plan(text) catch _ { return none })
}

pub fn change_to(next: Plan) {
  if next == @plan { return }
  @history.record(@plan)
  @slot.set(Saved(next))
}

pub fn undo() {
  var restored = copy @plan
  if @history.undo(edit restored) { @slot.set(Saved(restored)) }
}

pub fn redo() {
  var restored = copy @plan
  if @history.redo(edit restored) { @slot.set(Saved(restored)) }
}
