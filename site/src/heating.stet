// A coil's heating is R times the integral of I² since the first row. Nothing cools during a shot.
import ./plan { Coil }
import ./ramps { End, Ramp }

// In thirds of a nanojoule, in which the heat of a whole ramp is a whole number.
pub type Heat = i128

const heat_per_joule = 3_000_000_000

// A straight ramp from a to b has a mean I² of (a² + ab + b²) ÷ 3.
fn thrice_mean_square(a: i128, b: i128) -> i128 {
  claim result >= 0

  a * a + a * b + b * b
}

// The heat from the beginning of a ramp to one end of the interval. It's rounded only partway
// along.
fn heat_until(coil: Coil, ramp: Ramp, end: End) -> Heat {
  (span, elapsed) = (i128(ramp.span()), i128(ramp.elapsed(end)))
  if elapsed == span {
    return thrice_mean_square(ramp.from.units, ramp.to.units) * span * coil.resistance.units
  }

  // Both currents are multiplied by the span, which makes them whole numbers.
  from = span * ramp.from.units
  reached = from + elapsed * ramp.rise()
  thrice_mean_square(from, reached) * elapsed / (span * span) * coil.resistance.units
}

// The heat of one interval. Being a difference, its rounding cancels along the ramp.
pub fn heat_during(coil: Coil, ramp: Ramp) -> Heat {
  spec a = ramp.from.units
  spec b = ramp.to.units
  claim if ramp.span() == ramp.during {
    result == coil.resistance.units * ramp.during * (a * a + a * b + b * b)
  }

  heat_until(coil, ramp, :finish) - heat_until(coil, ramp, :start)
}

pub fn is_too_hot(coil: Coil, heat: Heat) -> Bool {
  heat > i128(coil.max_heat.units) * heat_per_joule
}

pub fn kilojoules(heat: Heat) -> F64 { F64(heat) / F64(heat_per_joule * 1000) }

// This is why the page never offers a stretch as a cure for heating.
pub proof fn longer_ramp_is_no_cooler(coil: Coil, was: Ramp, now: Ramp, extra: Size) {
  require now.is_stretch_of(was, extra) and was.after == 0
  claim heat_until(coil, now, :finish) >= heat_until(coil, was, :finish)
}
