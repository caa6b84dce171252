// A voltage or a heat beside the range that's allowed, and how that's written.
import ./demand { Demand }
import ./figures { exact, percent }
import ./heating { kilojoules }
import ./plan { Coil }
import ./ranges { Range, heat_range, voltage_range }
import ./report { Limit, Reading }

pub data Gauge { value: F64, range: Range, limit: Limit, is_over: Bool }

pub fn gauge_for(coil: Coil, reading: Reading, limit: Limit) -> Gauge {
  require limit is not :current

  match limit {
    :voltage => Gauge {
      value: reading.peak(),
      range: voltage_range(coil),
      limit,
      is_over: reading.is_over_voltage,
    }
    :heat => Gauge {
      value: kilojoules(reading.heat),
      range: heat_range(coil),
      limit,
      is_over: reading.is_too_hot,
    }
    :current => panic("a current may have no limit, so it has no gauge")
  }
}

pub fn gauge_at(coil: Coil, demand: Demand) -> Gauge {
  Gauge {
    value: demand.volts(),
    range: voltage_range(coil),
    limit: :voltage,
    is_over: demand.is_over(),
  }
}

pub fn Gauge.figure(self) -> Text { @range.figure(@value) }

pub fn Gauge.rating(self) -> Text {
  // No heat is negative, so its range goes by the top alone.
  bounds = if @limit is :heat { exact(@range.highest) } else { @range.text() }
  "{bounds} {@limit.unit}"
}

// There's no percentage of a limit of 0.
pub fn Gauge.standing(self) -> Text {
  most = @range.limit_for(@value)
  if most == 0.0 { return "Allowed: {@rating()}" }
  "{percent(@value, most, @is_over)} of {@rating()}"
}

// This is 0 at zero, and 1 at the limit on the value's own side or beyond it.
pub fn Gauge.fullness(self) -> F64 {
  most = @range.limit_for(@value)
  if @value.abs() >= most { 1.0 } else { @value.abs() / most }
}
