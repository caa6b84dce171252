// Finds the shortest stretch that brings an interval's voltages within their limits.
//
// Longer isn't always better. A neighbor's pull may be what holds a voltage down, and a stretch
// weakens that too, so the stretches that work can be a narrow window which bisection would miss.
// This search goes up from zero, and leaps only over ranges that are sure to fail. For the
// same reason, a cure that's rounded up to a whole number of ticks has to be checked again.
import ./plan { Plan }
import ./units { Span, Tick }
import ./voltage { Load, load_on, load_predicts_stretch }

// Terms that nearly cancel make the leaps short, so the search is cut off before it stalls the
// page.
const max_steps = 5000

// `none_up_to` has the longest stretch that was ruled out. `off_tick` has a cure that isn't a whole
// number of ticks, and the longest stretch in whole ticks that was ruled out.
pub type Cure = stretch(Span) | none_up_to(Int) | off_tick(shortest: Span, longest: Int)

// The milliseconds between the stretches that were tried. The search goes on to whole ticks only
// once it has found a cure without them.
pub fn Cure.search_step(self, tick: Tick) -> Tick {
  if self is :none_up_to(_) { 1 } else { tick }
}

// Whether the search was cut off with room left for another step, so a longer stretch may cure.
pub fn Cure.stopped_early(self, room: Span, tick: Tick) -> Bool {
  match self {
    :stretch(_) => false
    :none_up_to(longest) | :off_tick(_, longest) => longest + @search_step(tick) <= room
  }
}

spec fn any_exceeds(loads: [Load], extra: Int) -> Bool {
  require extra >= 0

  any load in loads { load.exceeds(extra) }
}

// Whether every stretch of whole ticks that's shorter than `end` milliseconds fails.
spec fn all_exceed_before(loads: [Load], tick: Tick, end: Int) -> Bool {
  every extra in 0..end { extra % tick != 0 or any_exceeds(loads, extra) }
}

// Tries whole numbers of ticks, beginning with `first` of them.
fn search(loads: [Load], room: Span, tick: Tick, first: Span) -> Cure {
  proved require first <= room / tick + 1 and all_exceed_before(loads, tick, first * tick)
  claim result is not :off_tick(_, _)
  claim if result is :stretch(found) {
    found <= room
      and found % tick == 0
      and not any_exceeds(loads, found)
      and all_exceed_before(loads, tick, found)
  }

  claim if result is :none_up_to(longest) {
    longest <= room and longest % tick == 0 and all_exceed_before(loads, tick, longest + tick)
  }

  // It's never cut off before it has tried the first.
  claim if result is :none_up_to(longest) { longest >= first * tick or longest + tick > room }

  // These count ticks.
  most = room / tick
  var next: Int = first, leap = 0
  for step in 0..max_steps {
    // Every stretch that's shorter than `next` has been ruled out.
    invariant all_exceed_before(loads, tick, next * tick)
    invariant first <= next <= most + 1 and (next > first or (step == 0 and leap == 0))

    if next > most { break }
    last = min(next + leap, most)
    if loads.any(load => load.is_surely_over(next * tick, last * tick)) {
      next = last + 1
      leap = min(2 * leap + 1, most)
    } else if leap > 0 {
      leap /= 2
    } else if loads.any(load => load.is_over(next * tick)) {
      next += 1
    } else {
      return :stretch(next * tick)
    }
  }

  :none_up_to((next - 1) * tick)
}

// Whether these coils' supplies pass the interval's check, in a plan that's really been stretched.
spec fn is_cured_by(plan: Plan, coils: [Size], interval: Size, extra: Span) -> Bool {
  require interval < plan.interval_count() and extra <= plan.room()
  require every coil in coils { coil < plan.coils.size }

  every coil in coils {
    not load_on(plan.stretched(interval, extra), coil, interval).exceeds(0)
  }
}

pub fn shortest_cure(plan: Plan, coils: [Size], interval: Size, tick: Tick = 1) -> Cure {
  require interval < plan.interval_count() and coils.all(coil => coil < plan.coils.size)

  // A stretch that's offered never leaves the failure in place.
  claim if result is :stretch(found) {
    found <= plan.room() and is_cured_by(plan, coils, interval, found)
  }

  // It's a whole number of ticks, and never costs a tick more than it has to.
  claim if result is :stretch(found) {
    found % tick == 0 and every extra in 0..found {
      extra % tick != 0 or not is_cured_by(plan, coils, interval, extra)
    }
  }

  // Nobody is told that a stretch wouldn't work when it would.
  claim if result is :none_up_to(longest) {
    longest <= plan.room()
      and every extra in 0..=longest { not is_cured_by(plan, coils, interval, extra) }
  }

  // The tick is blamed only if there's a cure without it, and no whole number of ticks will do.
  claim if result is :off_tick(shortest, longest) {
    shortest <= plan.room()
      and shortest % tick != 0
      and is_cured_by(plan, coils, interval, shortest)
      and (every extra in 0..shortest { not is_cured_by(plan, coils, interval, extra) })
      and longest <= plan.room()
      and every extra in 0..=longest {
        extra % tick != 0 or not is_cured_by(plan, coils, interval, extra)
      }
  }

  // That cure was rounded up and tried, unless it then wouldn't fit.
  claim if result is :off_tick(shortest, longest) {
    longest % tick == 0 and (longest > shortest or longest + tick > plan.room())
  }

  // No plan is too large for the search, or keeps it going forever.
  claim never panics except ["deep recursion"]
  claim terminates

  loads = coils.map(coil => load_on(plan, coil, interval))
  prove every extra in 0..=plan.room() {
    every at, coil in coils {
      load_on(plan.stretched(interval, extra), coil, interval).exceeds(0)
        == loads[at].exceeds(extra)
    }
  } by {
    load_predicts_stretch(plan, coil, interval, extra)
  }

  exact = search(loads, plan.room(), 1, 0)
  :stretch(shortest) = exact else return exact
  rounded = search(loads, plan.room(), tick, shortest.ceil_div(tick))
  if rounded is :none_up_to(longest) { :off_tick(shortest, longest) } else { rounded }
}
