// Whether a coil's current is within its range. Exactly at a limit passes, and a blank is no limit.
import ./plan { Coil, Plan }
import ./ramps { End, Ramp, ramp_of }

// Whether the coil's supply can carry `amps` ÷ `divisor`.
pub spec fn can_carry(coil: Coil, amps: Int, divisor: Int) -> Bool {
  (if coil.min_current is some(lowest) { lowest.units * divisor <= amps } else { true })
    and (if coil.max_current is some(highest) { amps <= highest.units * divisor } else { true })
}

// A blank is only outside its range if a typed current on its ramp is, so it's never a failure.
pub fn is_typed_outside(plan: Plan, coil: Size, row: Size) -> Bool {
  require coil < plan.coils.size and row < plan.rows.size
  claim result
    == (plan.rows[row].currents[coil] is some(typed)
      and not can_carry(plan.coils[coil], typed.units, 1))

  current = plan.rows[row].currents[coil] else return false
  (plan.coils[coil].min_current is some(lowest) and current < lowest)
    or (plan.coils[coil].max_current is some(highest) and current > highest)
}

// This goes by the exact current, and not by a blank's figure, which is rounded to the amp.
pub fn is_outside_at(coil: Coil, ramp: Ramp, end: End) -> Bool {
  claim result == not can_carry(coil, ramp.amps_by_span(end), ramp.span())
  claim never panics

  amps_by_span = ramp.from.units * ramp.span() + ramp.rise() * ramp.elapsed(end)
  (coil.min_current is some(lowest) and amps_by_span < lowest.units * ramp.span())
    or (coil.max_current is some(highest) and amps_by_span > highest.units * ramp.span())
}

// Whether the current is within its range, `done` ÷ `whole` of the way through the interval.
pub spec fn can_carry_along(coil: Coil, ramp: Ramp, done: Int, whole: Int) -> Bool {
  amps = ramp.amps_by_span(:start) * (whole - done) + ramp.amps_by_span(:finish) * done
  can_carry(coil, amps, ramp.span() * whole)
}

// A ramp runs between typed currents, or from the zero that every range includes.
pub proof fn typed_currents_bound_the_ramp(
  plan: Plan,
  coil: Size,
  interval: Size,
  done: Int,
  whole: Int,
) {
  require coil < plan.coils.size and interval < plan.interval_count() and 0 <= done <= whole
  require every row in 0..plan.rows.size { not is_typed_outside(plan, coil, row) }
  claim can_carry_along(plan.coils[coil], ramp_of(plan, coil, interval), done, whole)

  (rated, ramp) = (plan.coils[coil], ramp_of(plan, coil, interval))
  prove can_carry(rated, ramp.from.units, 1) and can_carry(rated, ramp.to.units, 1)

  // So both ends of the interval are within the range, even if they're blank.
  prove can_carry(rated, ramp.amps_by_span(:start), ramp.span())
    and can_carry(rated, ramp.amps_by_span(:finish), ramp.span())
}
