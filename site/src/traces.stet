// The lines that the charts draw, over time in milliseconds.
import ./heating { kilojoules }
import ./plan { Coil, Plan }
import ./report { Limit, Reading, Report }

pub table Quantity | title: Str         | unit: Str         | limit: Limit? {
  current          | "Current"          | "kA"              | none
  voltage          | "Supply voltage"   | "% of each limit" | Limit.voltage
  heat             | "Accumulated heat" | "% of each limit" | Limit.heat
}

pub fn Quantity.limit_lines(self) -> List<F64> {
  match self {
    :current => []
    :voltage => [-100.0, 100.0]
    :heat => [100.0]
  }
}

// Heat is a cubic in time, so each interval is drawn in pieces, unless they'd be too small to see.
fn heat_pieces(plan: Plan) -> Int { (200 / plan.interval_count()).clamp(1, 8) }

// `along` is 0 at the start of the interval, and 1 at its end.
pub fn Quantity.level(self, coil: Coil, reading: Reading, along: F64) -> F64 {
  last = F64(reading.ramp.current(:finish))
  current = between(F64(reading.ramp.current(:start)), last, along)
  match self {
    :current => current
    :voltage =>
      100.0 * between(reading.start_volts, reading.finish_volts, along) / F64(coil.max_voltage)
    :heat => {
      seconds_left = (1.0 - along) * F64(reading.ramp.during) / 1000.0
      kilowatts = F64(coil.resistance) * (current * current + current * last + last * last) / 3.0
      100.0 * (kilojoules(reading.heat) - kilowatts * seconds_left) / F64(coil.max_heat)
    }
  }
}

fn between(from: F64, to: F64, along: F64) -> F64 { from + (to - from) * along }

pub fn time_at(plan: Plan, interval: Size, along: F64) -> F64 {
  between(F64(plan.rows[interval].time), F64(plan.rows[interval + 1].time), along)
}

// Each interval has both of its ends, since a voltage jumps where two ramps meet.
pub fn Quantity.points(self, plan: Plan, report: Report, coil: Size) -> List<(F64, F64)> {
  pieces = if self is :heat { heat_pieces(plan) } else { 1 }
  var points = List<(F64, F64)>()
  for interval, line in report.readings {
    for piece in 0..=pieces {
      along = F64(piece) / F64(pieces)
      points.push((time_at(plan, interval, along), @level(plan.coils[coil], line[coil], along)))
    }
  }

  points
}
