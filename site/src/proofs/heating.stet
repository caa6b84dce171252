part of heating

proof fn mean_square_is_bounded(a: Int, b: Int, most: Int) {
  require -most <= a <= most and -most <= b <= most
  claim 0 <= a * a + a * b + b * b <= 3 * most * most
}

proof fn partial_heat_is_bounded(a: Int, b: Int, elapsed: Int, span: Int) {
  require 0 < elapsed < span <= longest_span
  require -most_amps * span <= a <= most_amps * span and -most_amps * span <= b <= most_amps * span
  claim (a * a + a * b + b * b) * elapsed >= 0
  claim (a * a + a * b + b * b) * elapsed / (span * span) < most_heat_per_microhm

  mean_square_is_bounded(a, b, most_amps * span)
  mul_monotonic(elapsed, longest_span - 1, a * a + a * b + b * b)
}

proof fn integral_grows(coil: Coil, ramp: Ramp) {
  claim heat_integral(coil, ramp, :start) <= heat_integral(coil, ramp, :finish)

  (a, b) = (ramp.amps_by_span(:start), ramp.amps_by_span(:finish))

  // The difference is the heat of a straight ramp between the currents at the interval's two ends.
  prove heat_integral(coil, ramp, :finish) - heat_integral(coil, ramp, :start)
    == coil.resistance.units * ramp.during * (a * a + a * b + b * b)
  ramp_never_cools(coil.resistance.units, ramp.during, a, b)
}

proof fn ramp_never_cools(resistance: Int, time: Int, a: Int, b: Int) {
  require resistance >= 0 and time >= 0
  claim resistance * time * (a * a + a * b + b * b) >= 0
}

// Each interval takes off just what the one before it added, so only the last rounding is left.
proof fn rounding_cancels(plan: Plan, coil: Size, interval: Size) {
  require coil < plan.coils.size and interval < plan.interval_count()
  claim heat_by(plan, coil, interval + 1)
    == heat_of_ended_ramps(plan, coil, interval)
      + heat_until(plan.coils[coil], ramp_of(plan, coil, interval), :finish)

  (own, below) = (plan.coils[coil], ramp_of(plan, coil, interval))
  if interval == 0 {
    prove below.before == 0
  } else {
    rounding_cancels(plan, coil, interval - 1)
    above = ramp_of(plan, coil, interval - 1)

    // The lower ramp takes up where the upper one left off.
    ramps_join(plan, coil, interval)
    heats_join(own, above, below)
  }
}

proof fn heats_join(coil: Coil, above: Ramp, below: Ramp) {
  require below.follows(above)
  claim heat_until(coil, above, :finish)
    == heat_until(coil, below, :start)
      + (if above.after == 0 { whole_heat(coil, above) } else { 0 })

  // Where the ramp goes on, both round the same integral.
  if above.after > 0 {
    (exact, scale) = (heat_integral(coil, above, :finish), above.span() * above.span())
    prove heat_integral(coil, below, :start) == exact
    (reached, resumed) = (heat_until(coil, above, :finish), heat_until(coil, below, :start))
    rounding_up_keeps_order(exact, scale, reached, resumed)
    rounding_up_keeps_order(exact, scale, resumed, reached)
  }
}

proof fn rounding_up_keeps_order(exact: Int, scale: Int, rounded: Int, limit: Int) {
  require scale >= 1 and (rounded - 1) * scale < exact <= rounded * scale
  claim (rounded > limit) == (exact > limit * scale)
}

// Every ramp has ended by the last row.
proof fn total_is_of_whole_ramps(plan: Plan, coil: Size) {
  require coil < plan.coils.size

  spec count = plan.interval_count()
  claim heat_by(plan, coil, count) == heat_of_ended_ramps(plan, coil, count)

  rounding_cancels(plan, coil, count - 1)
  last = ramp_of(plan, coil, count - 1)
  prove last.after == 0
  prove heat_until(plan.coils[coil], last, :finish) == whole_heat(plan.coils[coil], last)
}

proof fn ended_ramps_are_no_cooler(plan: Plan, coil: Size, interval: Size, extra: Span, row: Size) {
  require coil < plan.coils.size and interval < plan.interval_count() and extra <= plan.room()
  require row < plan.rows.size

  spec longer = plan.stretched(interval, extra)
  claim heat_of_ended_ramps(longer, coil, row) >= heat_of_ended_ramps(plan, coil, row)

  if row > 0 {
    ended_ramps_are_no_cooler(plan, coil, interval, extra, row - 1)
    stretch_shortens_no_ramp(plan, coil, interval, extra, row - 1)
    whole_heat_grows(plan.coils[coil], ramp_of(plan, coil, row - 1), ramp_of(longer, coil, row - 1))
  }
}

proof fn whole_heat_grows(coil: Coil, was: Ramp, now: Ramp) {
  require (now.from, now.to) == (was.from, was.to) and now.span() >= was.span()
  claim whole_heat(coil, now) >= whole_heat(coil, was)

  ramp_never_cools(coil.resistance.units, now.span() - was.span(), was.from.units, was.to.units)
}
