// A coil's heating is R times the integral of I² since the first row. Nothing cools during a shot.
import ./plan { Coil, Plan }
import ./ramps { End, Ramp, ramp_of, ramps_join, stretch_shortens_no_ramp }
import ./units { Span, longest_span, most_amps, most_microhms }

part proofs/heating

// In thirds of a nanojoule, in which the heat of a whole ramp is a whole number.
pub type Heat = i128

const heat_per_joule = 3_000_000_000

// The most that the units allow, from which it's proved that no heat overflows.
const most_heat_per_microhm: Heat = i128(3) * most_amps * most_amps * longest_span
pub const most_ramp_heat: Heat = most_heat_per_microhm * most_microhms

// This is ∫ R·(a + b·t ÷ span)² dt, from the beginning of a ramp to one end of the interval. It's
// multiplied by span², to make it a whole number.
spec fn heat_integral(coil: Coil, ramp: Ramp, end: End) -> Int {
  (a, b) = (ramp.from.units, ramp.to.units - ramp.from.units)
  (span, t) = (ramp.span(), ramp.elapsed(end))
  coil.resistance.units
    * (3 * a * a * span * span * t + 3 * a * b * span * t * t + b * b * t * t * t)
}

// A straight ramp from a to b has a mean I² of (a² + ab + b²) ÷ 3.
fn thrice_mean_square(a: i128, b: i128) -> i128 {
  claim result >= 0

  a * a + a * b + b * b
}

// The heat from the beginning of a ramp to one end of the interval. Partway along it's rounded up,
// so that it's over a limit just when the exact heat is.
fn heat_until(coil: Coil, ramp: Ramp, end: End) -> Heat {
  spec scale = ramp.span() * ramp.span()
  claim (result - 1) * scale < heat_integral(coil, ramp, end) <= result * scale
  claim 0 <= result <= most_ramp_heat
  claim never panics

  (span, elapsed) = (i128(ramp.span()), i128(ramp.elapsed(end)))
  resistance = coil.resistance.units
  if elapsed == 0 { return 0 }
  if elapsed == span {
    return thrice_mean_square(ramp.from.units, ramp.to.units) * span * resistance
  }

  // Both currents are multiplied by the span, which makes them whole numbers.
  from = span * ramp.from.units
  reached = from + elapsed * ramp.rise()
  (scaled, square) = (thrice_mean_square(from, reached) * elapsed, span * span)
  proof partial_heat_is_bounded(from, reached, elapsed, span)
  scale_rounding_up(scaled, resistance, square)
}

// This is value × factor ÷ divisor. It divides first, since the product could overflow.
fn scale_rounding_up(value: i128, factor: Int, divisor: i128) -> i128 {
  require value >= 0 and 0 <= factor <= most_microhms and 1 <= divisor <= Int.max_value()
  require value / divisor < most_heat_per_microhm
  claim (result - 1) * divisor < value * factor <= result * divisor
  claim 0 <= result <= most_ramp_heat
  claim never panics

  (whole, rest) = (value / divisor, (value % divisor * factor + divisor - 1) / divisor)
  whole * factor + rest
}

// The heat of one interval. Being a difference, its rounding cancels along the ramp.
pub fn heat_during(coil: Coil, ramp: Ramp) -> Heat {
  spec a = ramp.from.units
  spec b = ramp.to.units
  claim if ramp.span() == ramp.during {
    result == coil.resistance.units * ramp.during * (a * a + a * b + b * b)
  }

  // Among blanks, it's less than a third of a nanojoule from the integral over the interval.
  spec scale = ramp.span() * ramp.span()
  claim (result - 1) * scale
    < heat_integral(coil, ramp, :finish) - heat_integral(coil, ramp, :start)
    < (result + 1) * scale

  // No interval cools a coil.
  claim 0 <= result <= most_ramp_heat
  claim never panics

  proof integral_grows(coil, ramp)
  heat_until(coil, ramp, :finish) - heat_until(coil, ramp, :start)
}

pub fn is_too_hot(coil: Coil, heat: Heat) -> Bool {
  heat > i128(coil.max_heat.units) * heat_per_joule
}

// The heat of every interval before this row.
pub spec fn heat_by(plan: Plan, coil: Size, row: Size) -> Int {
  require coil < plan.coils.size and row < plan.rows.size
  claim 0 <= result <= row * most_ramp_heat

  if row == 0 { return 0 }
  heat_by(plan, coil, row - 1) + heat_during(plan.coils[coil], ramp_of(plan, coil, row - 1))
}

// The heat of the ramps that have ended by this row, which needs no rounding.
spec fn heat_of_ended_ramps(plan: Plan, coil: Size, row: Size) -> Int {
  require coil < plan.coils.size and row < plan.rows.size

  if row == 0 { return 0 }
  ramp = ramp_of(plan, coil, row - 1)
  heat_of_ended_ramps(plan, coil, row - 1)
    + (if ramp.after == 0 { whole_heat(plan.coils[coil], ramp) } else { 0 })
}

spec fn whole_heat(coil: Coil, ramp: Ramp) -> Int {
  (a, b) = (ramp.from.units, ramp.to.units)
  coil.resistance.units * ramp.span() * (a * a + a * b + b * b)
}

// Whether the coil's exact heat is over its limit at the interval's end.
pub spec fn is_overheated(plan: Plan, coil: Size, interval: Size) -> Bool {
  opaque

  require coil < plan.coils.size and interval < plan.interval_count()

  ramp = ramp_of(plan, coil, interval)
  left = plan.coils[coil].max_heat.units * 3_000_000_000 - heat_of_ended_ramps(plan, coil, interval)
  heat_integral(plan.coils[coil], ramp, :finish) > left * (ramp.span() * ramp.span())
}

// However many intervals are added up, their rounding never changes a verdict.
pub proof fn heat_verdict_is_exact(plan: Plan, coil: Size, interval: Size) {
  require coil < plan.coils.size and interval < plan.interval_count()
  claim is_overheated(plan, coil, interval)
    == (heat_by(plan, coil, interval + 1) > plan.coils[coil].max_heat.units * heat_per_joule)

  rounding_cancels(plan, coil, interval)
  ramp = ramp_of(plan, coil, interval)
  rounding_up_keeps_order(
    heat_integral(plan.coils[coil], ramp, :finish),
    ramp.span() * ramp.span(),
    heat_until(plan.coils[coil], ramp, :finish),
    plan.coils[coil].max_heat.units * heat_per_joule - heat_of_ended_ramps(plan, coil, interval),
  )
}

pub proof fn stays_overheated(plan: Plan, coil: Size, earlier: Size, later: Size) {
  require coil < plan.coils.size and earlier <= later < plan.interval_count()
  claim if is_overheated(plan, coil, earlier) { is_overheated(plan, coil, later) }

  if earlier < later {
    stays_overheated(plan, coil, earlier, later - 1)
    heat_verdict_is_exact(plan, coil, later - 1)
    heat_verdict_is_exact(plan, coil, later)
  }
}

pub fn kilojoules(heat: Heat) -> F64 { F64(heat) / F64(heat_per_joule * 1000) }

// This is why the page never offers a stretch as a cure for heating.
pub proof fn no_stretch_cools(plan: Plan, coil: Size, interval: Size, extra: Span) {
  require coil < plan.coils.size and interval < plan.interval_count() and extra <= plan.room()

  spec longer = plan.stretched(interval, extra)
  spec count = plan.interval_count()
  claim heat_by(longer, coil, count) >= heat_by(plan, coil, count)
  claim if is_overheated(plan, coil, count - 1) { is_overheated(longer, coil, count - 1) }

  ended_ramps_are_no_cooler(plan, coil, interval, extra, count)
  total_is_of_whole_ramps(plan, coil)
  total_is_of_whole_ramps(longer, coil)
  heat_verdict_is_exact(plan, coil, count - 1)
}
