// The lines that the charts draw, over time in milliseconds.
import ./heating { kilojoules }
import ./plan { Coil, Plan }
import ./ranges { voltage_range }
import ./report { Limit, Reading, Report }
import ./units { Thousandths }

pub table Quantity | title: Str         | unit: Str         | limit: Limit? {
  current          | "Current"          | "kA"              | none
  voltage          | "Supply voltage"   | "% of each limit" | Limit.voltage
  heat             | "Accumulated heat" | "% of each limit" | Limit.heat
}

pub fn Quantity.has_flag_for(self, limit: Limit) -> Bool {
  if self is :current { limit is :current } else { limit == @limit }
}

pub fn Quantity.limit_lines(self, coil: Coil) -> List<F64> {
  match self {
    :current => {
      limits: List<Thousandths?> = [coil.min_current, coil.max_current]
      limits.filter_map(limit => limit.map(kiloamps => F64(kiloamps)))
    }
    :voltage => [
      if coil.lowest_voltage() == 0 { 0.0 } else { -100.0 },
      if coil.max_voltage == 0 { 0.0 } else { 100.0 },
    ]
    :heat => [100.0]
  }
}

// Heat is a cubic in time, so each interval is drawn in pieces, unless they'd be too small to see.
fn heat_pieces(plan: Plan) -> Int { (200 / plan.interval_count()).clamp(1, 8) }

// `along` is 0 at the start of the interval, and 1 at its end.
pub fn Quantity.level(self, coil: Coil, reading: Reading, along: F64) -> F64 {
  last = F64(reading.ramp.current(:finish))
  current = between(F64(reading.ramp.current(:start)), last, along)
  match self {
    :current => current
    :voltage => percent_of_limit(coil, between(reading.start_volts, reading.finish_volts, along))
    :heat => {
      seconds_left = (1.0 - along) * F64(reading.ramp.during) / 1000.0
      kilowatts = F64(coil.resistance) * (current * current + current * last + last * last) / 3.0
      100.0 * (kilojoules(reading.heat) - kilowatts * seconds_left) / F64(coil.max_heat)
    }
  }
}

// Nothing is a share of 0, so a voltage beyond that limit is drawn on the scale of the other.
fn percent_of_limit(coil: Coil, volts: F64) -> F64 {
  range = voltage_range(coil)
  own_side = range.limit_for(volts)
  100.0 * volts / (if own_side > 0.0 { own_side } else { range.larger_limit() })
}

// Between unequal limits, a voltage's line changes its scale where it passes through zero.
fn bend_in(coil: Coil, reading: Reading) -> F64? {
  (start, finish) = (reading.start_volts, reading.finish_volts)
  if start * finish >= 0.0 or voltage_range(coil).is_symmetric() { return none }
  start / (start - finish)
}

fn between(from: F64, to: F64, along: F64) -> F64 { from + (to - from) * along }

pub fn time_at(plan: Plan, interval: Size, along: F64) -> F64 {
  between(F64(plan.rows[interval].time), F64(plan.rows[interval + 1].time), along)
}

// Each interval has both of its ends, since a voltage jumps where two ramps meet.
pub fn Quantity.points(self, plan: Plan, report: Report, coil: Size) -> List<(F64, F64)> {
  pieces = if self is :heat { heat_pieces(plan) } else { 1 }
  var points = List<(F64, F64)>()
  for interval, line in report.readings {
    for piece in 0..=pieces {
      along = F64(piece) / F64(pieces)
      points.push((time_at(plan, interval, along), @level(plan.coils[coil], line[coil], along)))
      if self is :voltage and piece == 0 and bend_in(plan.coils[coil], line[coil]) is some(bend) {
        points.push((time_at(plan, interval, bend), 0.0))
      }
    }
  }

  points
}
