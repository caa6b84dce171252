// The plans that were last replaced, which are kept in the browser. Undo isn't enough for them,
// since it ends at a reload and is only in the tab that replaced one.
import json { Json }
import storage
import ./examples
import ./formats { Saved }
import ./plan { Plan }

// A site has about 5 MB of storage, and the largest plan takes a twentieth of that.
pub const capacity = 5

data Shelf { plans: List<Saved> = [] }
Shelf is Json

live slot = storage.slot("shelf", Shelf {}, area: :unsent)

// The latest is first, and any that isn't a valid plan is left out.
pub live plans = @slot.value.plans.filter_map(saved => some(saved.to_plan()) catch _ { none })

// A plan that New can make again isn't kept, so that it never pushes out someone's work.
pub fn keep(plan: Plan) {
  if plan == examples.tokamak() or plan == examples.blank() { return }
  saved = Saved(plan)
  @slot.change(shelf => {
    shelf.plans.retain(other => other != saved)
    shelf.plans.insert(0, saved)
    shelf.plans.truncate(capacity)
  })
}
