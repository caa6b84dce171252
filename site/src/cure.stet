// Finds the shortest stretch that brings an interval's voltages within their limits.
//
// Longer isn't always better. A neighbor's pull may be what holds a voltage down, and a stretch
// weakens that too, so the stretches that work can be a narrow window which bisection would miss.
// This search goes up from zero, and leaps only over ranges that are sure to fail.
import ./plan { Plan }
import ./units { Span }
import ./voltage { Load, load_on, load_predicts_stretch }

// Terms that nearly cancel make the leaps short, so the search is cut off before it stalls the
// page.
const max_steps = 5000

// `none_up_to` has the longest stretch that was ruled out.
pub type Cure = stretch(Span) | none_up_to(Int)

spec fn any_exceeds(loads: [Load], extra: Int) -> Bool {
  require extra >= 0

  any load in loads { load.exceeds(extra) }
}

fn search(loads: [Load], room: Span) -> Cure {
  claim if result is :stretch(found) {
    found <= room
      and not any_exceeds(loads, found)
      and every extra in 0..found { any_exceeds(loads, extra) }
  }

  claim if result is :none_up_to(longest) {
    longest <= room and every extra in 0..=longest { any_exceeds(loads, extra) }
  }

  var next = 0, leap = 0
  for _ in 0..max_steps {
    // Every stretch that's shorter than `next` has been ruled out.
    invariant every extra in 0..next { any_exceeds(loads, extra) }

    if next > room { break }
    last = min(next + leap, room)
    if loads.any(load => load.is_surely_over(next, last)) {
      next = last + 1
      leap = min(2 * leap + 1, room)
    } else if leap > 0 {
      leap /= 2
    } else if loads.any(load => load.is_over(next)) {
      next += 1
    } else {
      return :stretch(next)
    }
  }

  :none_up_to(next - 1)
}

// Whether these coils' supplies pass the interval's check, in a plan that's really been stretched.
spec fn is_cured_by(plan: Plan, coils: [Size], interval: Size, extra: Span) -> Bool {
  require interval < plan.interval_count() and extra <= plan.room()
  require every coil in coils { coil < plan.coils.size }

  every coil in coils {
    not load_on(plan.stretched(interval, extra), coil, interval).exceeds(0)
  }
}

pub fn shortest_cure(plan: Plan, coils: [Size], interval: Size) -> Cure {
  require interval < plan.interval_count() and coils.all(coil => coil < plan.coils.size)

  // A stretch that's offered never leaves the failure in place.
  claim if result is :stretch(found) {
    found <= plan.room() and is_cured_by(plan, coils, interval, found)
  }

  // It never costs a millisecond more than it has to.
  claim if result is :stretch(found) {
    every extra in 0..found { not is_cured_by(plan, coils, interval, extra) }
  }

  // Nobody is told that a stretch wouldn't work when it would.
  claim if result is :none_up_to(longest) {
    longest <= plan.room()
      and every extra in 0..=longest { not is_cured_by(plan, coils, interval, extra) }
  }

  // No plan is too large for the search, or keeps it going forever.
  claim never panics except ["deep recursion"]
  claim terminates

  loads = coils.map(coil => load_on(plan, coil, interval))
  prove every extra in 0..=plan.room() {
    every at, coil in coils {
      load_on(plan.stretched(interval, extra), coil, interval).exceeds(0)
        == loads[at].exceeds(extra)
    }
  } by {
    load_predicts_stretch(plan, coil, interval, extra)
  }

  search(loads, plan.room())
}
