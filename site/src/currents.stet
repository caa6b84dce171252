// Whether a coil's current is within its range. Exactly at a limit passes, and a blank is no limit.
import ./plan { Coil }
import ./ramps { End, Ramp }

// Whether the coil's supply can carry `amps` ÷ `divisor`.
pub spec fn can_carry(coil: Coil, amps: Int, divisor: Int) -> Bool {
  (if coil.min_current is some(lowest) { lowest.units * divisor <= amps } else { true })
    and (if coil.max_current is some(highest) { amps <= highest.units * divisor } else { true })
}

// This goes by the exact current, and not by a blank's figure, which is rounded to the amp.
pub fn is_outside_at(coil: Coil, ramp: Ramp, end: End) -> Bool {
  claim result == not can_carry(coil, ramp.amps_by_span(end), ramp.span())
  claim never panics

  amps_by_span = ramp.from.units * ramp.span() + ramp.rise() * ramp.elapsed(end)
  (coil.min_current is some(lowest) and amps_by_span < lowest.units * ramp.span())
    or (coil.max_current is some(highest) and amps_by_span > highest.units * ramp.span())
}
