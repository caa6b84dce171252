part of heating

proof fn mean_square_is_bounded(a: Int, b: Int, most: Int) {
  require -most <= a <= most and -most <= b <= most
  claim 0 <= a * a + a * b + b * b <= 3 * most * most
}

proof fn partial_heat_is_bounded(a: Int, b: Int, elapsed: Int, span: Int) {
  require 0 < elapsed < span <= longest_ramp
  require -most_amps * span <= a <= most_amps * span and -most_amps * span <= b <= most_amps * span
  claim (a * a + a * b + b * b) * elapsed >= 0
  claim (a * a + a * b + b * b) * elapsed / (span * span) < most_heat_per_microhm

  mean_square_is_bounded(a, b, most_amps * span)
  (mean, square) = (a * a + a * b + b * b, span * span)
  mul_monotonic(elapsed, longest_ramp - 1, mean)
  prove 0 <= mean * elapsed < most_heat_per_microhm * square
}

// The difference is the heat of a straight ramp between the currents at the interval's two ends.
proof fn integral_grows(coil: Coil, ramp: Ramp) {
  claim heat_integral(coil, ramp, :start) <= heat_integral(coil, ramp, :finish)

  (a, b) = (ramp.amps_by_span(:start), ramp.amps_by_span(:finish))
  prove heat_integral(coil, ramp, :finish) - heat_integral(coil, ramp, :start)
    == coil.resistance.units * ramp.during * (a * a + a * b + b * b)
  ramp_never_cools(coil.resistance.units, ramp.during, a, b)
}

proof fn ramp_never_cools(resistance: Int, time: Int, a: Int, b: Int) {
  require resistance >= 0 and time >= 0
  claim resistance * time * (a * a + a * b + b * b) >= 0

  prove a * a + a * b + b * b >= 0

  mul_nonnegative(resistance * time, a * a + a * b + b * b)
}
