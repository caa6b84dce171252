// The physics again, as a textbook has it, in floats and SI units. It shares no code with the page,
// so that the tests can compare the two. Times are in milliseconds.
import ./plan { Plan }

pub fn amps(plan: Plan, coil: Size, time: F64) -> F64 {
  var last = (F64(plan.rows[0].time), F64(plan.rows[0].currents[coil] else 0) * 1000.0)
  for row in plan.rows[1..] {
    next = (F64(row.time), F64(row.currents[coil] else continue) * 1000.0)
    if time <= next.0 {
      return last.1 + (next.1 - last.1) * (time - last.0) / (next.0 - last.0)
    }

    last = next
  }

  last.1
}

pub fn is_current_outside(plan: Plan, coil: Size, time: F64) -> Bool {
  kiloamps = amps(plan, coil, time) / 1000.0
  (plan.coils[coil].min_current is some(lowest) and kiloamps < F64(lowest) - 1e-9)
    or (plan.coils[coil].max_current is some(highest) and kiloamps > F64(highest) + 1e-9)
}

// `along` is 0 at the start of the interval, and 1 at its end.
pub fn volts(plan: Plan, coil: Size, interval: Size, along: F64) -> F64 {
  (from, to) = (F64(plan.rows[interval].time), F64(plan.rows[interval + 1].time))
  ohms = F64(plan.coils[coil].resistance) / 1000.0
  var total = ohms * amps(plan, coil, from + (to - from) * along)
  for other, coupling in plan.coils[coil].couplings {
    amps_a_second = (amps(plan, other, to) - amps(plan, other, from)) / ((to - from) / 1000.0)
    total += F64(coupling) / 1000.0 * amps_a_second
  }

  total
}

pub fn voltage_limits(plan: Plan, coil: Size) -> (F64, F64) {
  highest = F64(plan.coils[coil].max_voltage)
  (if plan.coils[coil].min_voltage is some(lowest) { F64(lowest) } else { -highest }, highest)
}

// It's negative for a voltage that's within the range.
pub fn volts_outside(plan: Plan, coil: Size, interval: Size, along: F64) -> F64 {
  (lowest, highest) = voltage_limits(plan, coil)
  needed = volts(plan, coil, interval, along)
  max(lowest - needed, needed - highest)
}

pub fn is_over(plan: Plan, coil: Size, interval: Size) -> Bool {
  [0.0, 0.25, 0.5, 0.75, 1.0].any(along => volts_outside(plan, coil, interval, along) > 1e-9)
}

// The voltage at the end that's furthest outside the range, or else furthest from zero.
pub fn peak(plan: Plan, coil: Size, interval: Size) -> F64 {
  ends = [0.0, 1.0].sorted_by(
    along => (
      max(volts_outside(plan, coil, interval, along), 0.0).ordered_bits(),
      volts(plan, coil, interval, along).abs().ordered_bits(),
    )
  )
  volts(plan, coil, interval, ends[1])
}

// The heat of one interval, by Simpson's rule, which is exact for a parabola.
pub fn kilojoules_in(plan: Plan, coil: Size, interval: Size) -> F64 {
  (from, to) = (F64(plan.rows[interval].time), F64(plan.rows[interval + 1].time))
  var total = 0.0
  for (time, weight) in [(from, 1.0), ((from + to) / 2.0, 4.0), (to, 1.0)] {
    current = amps(plan, coil, time)
    total += current * current * weight / 6.0 * (to - from) / 1000.0
  }

  total * F64(plan.coils[coil].resistance) / 1e6
}

// The heat up to the end of an interval.
pub fn kilojoules(plan: Plan, coil: Size, interval: Size) -> F64 {
  var total = 0.0
  for earlier in 0..=interval { total += kilojoules_in(plan, coil, earlier) }
  total
}

// The interval in which a coil first gets too hot.
pub fn overheats_in(plan: Plan, coil: Size) -> Size? {
  var total = 0.0
  for interval in 0..plan.interval_count() {
    total += kilojoules_in(plan, coil, interval)
    if total > F64(plan.coils[coil].max_heat) { return interval }
  }

  none
}

pub fn is_near(a: F64, b: F64) -> Bool { (a - b).abs() < 1e-6 }
