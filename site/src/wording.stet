// Names and figures that several parts of the page show, and have to agree on.
import ./demand { Demand }
import ./figures { against, exact, percent }
import ./heating { kilojoules }
import ./plan { Coil, Plan }
import ./report { Check, Limit, Reading, Report }
import ./units { Thousandths }

pub fn interval_name(plan: Plan, interval: Size) -> Text {
  "{plan.rows[interval].time} → {plan.rows[interval + 1].time}"
}

fn failure_name(plan: Plan, failure: Check) -> Text {
  name = plan.coils[failure.coil].name
  match failure.limit {
    :voltage => "{name}'s voltage in {interval_name(plan, failure.interval)} ms"
    :heat => "{name}'s heat"
  }
}

// Names the first few failures, and counts the rest.
fn first_few(failures: [Check], name: fn(Check) -> Text) -> Text {
  names = failures[..min(failures.size, 4)].map(name)
  rest = failures.size - names.size
  if rest == 0 { names.join(", ") } else { "{names.join(", ")} and {rest} more" }
}

pub fn failure_names(plan: Plan, failures: [Check]) -> Text {
  first_few(failures, failure => failure_name(plan, failure))
}

// Gives each its size before a stretch and after it.
pub fn worsened_names(before: Report, after: Report, failures: [Check]) -> Text {
  first_few(failures, failure => {
    limit = before.limit_of(failure)
    (from, to) = (against(before.size_of(failure), limit), against(after.size_of(failure), limit))
    unit = if failure.limit is :voltage { "V" } else { "kJ" }
    "{failure_name(before.plan, failure)} ({from} → {to} {unit})"
  })
}

// A value beside the most that's allowed.
pub data Gauge { value: F64, most: Thousandths, limit: Limit, is_over: Bool }

pub fn gauge_for(coil: Coil, reading: Reading, limit: Limit) -> Gauge {
  match limit {
    :voltage => Gauge {
      value: reading.peak(),
      most: coil.max_voltage,
      limit,
      is_over: reading.is_over_voltage,
    }
    :heat => Gauge {
      value: kilojoules(reading.heat),
      most: coil.max_heat,
      limit,
      is_over: reading.is_too_hot,
    }
  }
}

pub fn gauge_at(coil: Coil, demand: Demand) -> Gauge {
  Gauge {
    value: demand.volts(),
    most: coil.max_voltage,
    limit: :voltage,
    is_over: demand.is_over(),
  }
}

pub fn Gauge.figure(self) -> Text { against(@value, F64(@most)) }

pub fn Gauge.rating(self) -> Text {
  most = exact(@most)
  if @limit is :voltage { "±{most} V" } else { "{most} kJ" }
}

pub fn Gauge.percent(self) -> Text { percent(@value, F64(@most), @is_over) }

// This is 1 at the limit.
pub fn Gauge.share(self) -> F64 { @value / F64(@most) }
