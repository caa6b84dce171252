// Names and figures that several parts of the page show, and have to agree on.
import ./figures { exact }
import ./plan { Coil, Plan }
import ./ranges { Range }
import ./report { Check, Reading, Report }

pub fn interval_name(plan: Plan, interval: Size) -> Text {
  "{plan.rows[interval].time} → {plan.rows[interval + 1].time}"
}

// A current goes by its row's time, and the other checks by their interval.
pub fn when(plan: Plan, check: Check) -> Text {
  if check.limit is :current { return "at {plan.rows[check.row()].time} ms" }
  "{interval_name(plan, check.interval)} ms"
}

// The current on a check's row, which for a blank is rounded to the amp.
pub fn current_figure(check: Check, reading: Reading) -> Text {
  exact(reading.ramp.current(check.end_in(reading)))
}

pub fn current_rating(coil: Coil) -> Text {
  match (coil.min_current, coil.max_current) {
    (none, none) => "no limit"
    (some(lowest), none) => "≥ {exact(lowest)} kA"
    (none, some(highest)) => "≤ {exact(highest)} kA"
    (some(lowest), some(highest)) if lowest == highest => "0 kA"
    (some(lowest), some(highest)) => "{Range { lowest, highest }.text()} kA"
  }
}

fn failure_name(plan: Plan, failure: Check) -> Text {
  name = plan.coils[failure.coil].name
  match failure.limit {
    :current => "{name}'s current {when(plan, failure)}"
    :voltage => "{name}'s voltage in {when(plan, failure)}"
    :heat => "{name}'s heat"
  }
}

// Names the first few failures, and counts the rest.
fn first_few(failures: [Check], name: fn(Check) -> Text) -> Text {
  names = failures[..min(failures.size, 4)].map(name)
  rest = failures.size - names.size
  if rest == 0 { names.join(", ") } else { "{names.join(", ")} and {rest} more" }
}

pub fn failure_names(plan: Plan, failures: [Check]) -> Text {
  first_few(failures, failure => failure_name(plan, failure))
}

// Gives each its figure before a stretch and after it.
pub fn worsened_names(before: Report, after: Report, failures: [Check]) -> Text {
  first_few(failures, failure => {
    (was, now) = (before.gauge_of(failure), after.gauge_of(failure))
    (from, to) = (was.range.size_figure(was.value), was.range.size_figure(now.value))
    "{failure_name(before.plan, failure)} ({from} → {to} {failure.limit.unit})"
  })
}
