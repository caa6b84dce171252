// Names and figures that several parts of the page show, and have to agree on.
import ./demand { Demand }
import ./figures { exact, percent }
import ./heating { kilojoules }
import ./plan { Coil, Plan }
import ./ranges { Range, heat_range, voltage_range }
import ./report { Check, Limit, Reading, Report }

pub fn interval_name(plan: Plan, interval: Size) -> Text {
  "{plan.rows[interval].time} → {plan.rows[interval + 1].time}"
}

// A current goes by its row's time, and the other checks by their interval.
pub fn when(plan: Plan, check: Check) -> Text {
  if check.limit is :current { return "at {plan.rows[check.row()].time} ms" }
  "{interval_name(plan, check.interval)} ms"
}

// The current on a check's row, which for a blank is rounded to the amp.
pub fn current_figure(check: Check, reading: Reading) -> Text {
  exact(reading.ramp.current(check.end_in(reading)))
}

pub fn current_rating(coil: Coil) -> Text {
  match (coil.min_current, coil.max_current) {
    (none, none) => "no limit"
    (some(lowest), none) => "≥ {exact(lowest)} kA"
    (none, some(highest)) => "≤ {exact(highest)} kA"
    (some(lowest), some(highest)) if lowest == highest => "0 kA"
    (some(lowest), some(highest)) => "{Range { lowest, highest }.text()} kA"
  }
}

fn failure_name(plan: Plan, failure: Check) -> Text {
  name = plan.coils[failure.coil].name
  match failure.limit {
    :current => "{name}'s current {when(plan, failure)}"
    :voltage => "{name}'s voltage in {when(plan, failure)}"
    :heat => "{name}'s heat"
  }
}

// Names the first few failures, and counts the rest.
fn first_few(failures: [Check], name: fn(Check) -> Text) -> Text {
  names = failures[..min(failures.size, 4)].map(name)
  rest = failures.size - names.size
  if rest == 0 { names.join(", ") } else { "{names.join(", ")} and {rest} more" }
}

pub fn failure_names(plan: Plan, failures: [Check]) -> Text {
  first_few(failures, failure => failure_name(plan, failure))
}

// Gives each its figure before a stretch and after it.
pub fn worsened_names(before: Report, after: Report, failures: [Check]) -> Text {
  first_few(failures, failure => {
    range = before.range_of(failure)
    from = range.size_figure(before.value_of(failure))
    to = range.size_figure(after.value_of(failure))
    unit = if failure.limit is :voltage { "V" } else { "kJ" }
    "{failure_name(before.plan, failure)} ({from} → {to} {unit})"
  })
}

// A value beside the range that's allowed.
pub data Gauge { value: F64, range: Range, limit: Limit, is_over: Bool }

pub fn gauge_for(coil: Coil, reading: Reading, limit: Limit) -> Gauge {
  require limit is not :current

  match limit {
    :voltage => Gauge {
      value: reading.peak(),
      range: voltage_range(coil),
      limit,
      is_over: reading.is_over_voltage,
    }
    else => Gauge {
      value: kilojoules(reading.heat),
      range: heat_range(coil),
      limit,
      is_over: reading.is_too_hot,
    }
  }
}

pub fn gauge_at(coil: Coil, demand: Demand) -> Gauge {
  Gauge {
    value: demand.volts(),
    range: voltage_range(coil),
    limit: :voltage,
    is_over: demand.is_over(),
  }
}

pub fn Gauge.figure(self) -> Text { @range.figure(@value) }

pub fn Gauge.rating(self) -> Text {
  if @limit is :voltage { "{@range.text()} V" } else { "{exact(@range.highest)} kJ" }
}

// There's no percentage of a limit of 0.
pub fn Gauge.standing(self) -> Text {
  most = @range.limit_for(@value)
  if most == 0.0 { return "Allowed: {@rating()}" }
  "{percent(@value, most, @is_over)} of {@rating()}"
}

// This is 0 at zero, and 1 at the limit on the value's own side or beyond it.
pub fn Gauge.fullness(self) -> F64 {
  most = @range.limit_for(@value)
  if @value.abs() >= most { 1.0 } else { @value.abs() / most }
}
