// Checks a whole plan: every coil in every interval.
import ./currents { can_carry_along, is_typed_outside, typed_currents_bound_the_ramp }
import ./demand { ends_bound_the_line, is_within_along }
import ./gauge { Gauge, gauge_for }
import ./heating {
  Heat, heat_by, heat_during, heat_verdict_is_exact, is_overheated, is_too_hot, kilojoules,
  stays_overheated,
}
import ./plan { Plan }
import ./ramps { End, Ramp, ramp_of, ramps_in }
import ./units { Thousandths }
import ./voltage { Load, load_on, worse_of }

// One coil in one interval. `heat` is all that it has gathered by the interval's end.
pub data Reading {
  ramp: Ramp,
  start_volts: F64,
  finish_volts: F64,
  worse_end: End,
  is_over_voltage: Bool,
  heat: Heat,
  is_too_hot: Bool,
}

// The voltage at the worse end, with its sign.
pub fn Reading.peak(self) -> F64 {
  if @worse_end is :start { @start_volts } else { @finish_volts }
}

pub table Limit | unit: Str {
  current       | "kA"
  voltage       | "V"
  heat          | "kJ"
}

// One limit of one coil, in one interval. A current is checked on the row that ends its interval.
// No interval leads up to the first row, so that has a check of its own, which goes with
// interval 0.
pub data Check { interval: Size, coil: Size, limit: Limit, is_first_row: Bool = false }
  where not is_first_row or (interval == 0 and limit is :current)

pub fn Check.of_current(row: Size, coil: Size) -> Check {
  claim result.row() == row and result.coil == coil and result.limit is :current

  Check { interval: max(row - 1, 0), coil, limit: :current, is_first_row: row == 0 }
}

// The row of currents that has the check's mark.
pub fn Check.row(self) -> Int {
  if @is_first_row { 0 } else { @interval + 1 }
}

// The end of its interval that the check's figure is for, given its coil's reading there.
pub fn Check.end_in(self, reading: Reading) -> End {
  match @limit {
    :current => if @is_first_row { :start } else { :finish }
    :voltage => reading.worse_end
    :heat => :finish
  }
}

// A check of the same coil in the same interval, which is this one if the limit is its own.
pub fn Check.with_limit(self, limit: Limit) -> Check {
  if limit == @limit { self } else { Check { interval: @interval, coil: @coil, limit } }
}

// `readings` has a list for each interval, with a place for each coil. Only this file can make a
// report, so it's always true of its plan.
pub type Report {
  pub readonly plan: Plan,
  pub readonly readings: List<List<Reading>>,
  pub readonly failures: List<Check>,
}
  claim @readings.size == @plan.interval_count() and @readings.size == @plan.rows.size - 1
  claim every interval, line in @readings { are_marked(@plan, interval, line) }
  // Each failure is listed once, in order, and nothing else is.
  claim every check: Check { @failures.has(check) == is_failure(@plan, check) }
  claim are_in_order(@failures)

spec fn is_marked(plan: Plan, coil: Size, interval: Size, reading: Reading) -> Bool {
  require coil < plan.coils.size and interval < plan.interval_count()

  load = load_on(plan, coil, interval)
  reading.ramp == ramp_of(plan, coil, interval)
    and identical(reading.start_volts, load.start.volts())
    and identical(reading.finish_volts, load.finish.volts())
    and reading.worse_end
      == worse_of(load.exact_level(:start), load.exact_level(:finish), load.range)
    and load.at(reading.worse_end).exceeds(0) == load.exceeds(0)
    and reading.is_over_voltage == load.exceeds(0)
    and reading.heat == heat_by(plan, coil, interval + 1)
    and reading.is_too_hot == is_too_hot(plan.coils[coil], reading.heat)
    and reading.is_too_hot == is_overheated(plan, coil, interval)
}

spec fn are_marked(plan: Plan, interval: Size, readings: [Reading]) -> Bool {
  require interval < plan.interval_count()

  readings.size == plan.coils.size
    and every coil, reading in readings { is_marked(plan, coil, interval, reading) }
}

fn read_coil(plan: Plan, index: Size, interval: Size, ramps: [Ramp], gathered: Heat) -> Reading {
  require index < plan.coils.size and interval < plan.interval_count()
  proved require ramps == ramps_in(plan, interval) and gathered == heat_by(plan, index, interval)
  claim is_marked(plan, index, interval, result)
  claim result.heat == gathered + heat_during(plan.coils[index], ramp_of(plan, index, interval))
  claim never panics except ["deep recursion"]

  coil = plan.coils[index]
  load = Load(coil, index, ramps)
  (start, finish) = (load.level(:start), load.level(:finish))
  heat = gathered + heat_during(coil, ramps[index])
  proof heat_verdict_is_exact(plan, index, interval)
  prove identical(load, load_on(plan, index, interval))
  prove heat == heat_by(plan, index, interval + 1)
  prove identical(start, load_on(plan, index, interval).exact_level(:start))
  prove identical(finish, load_on(plan, index, interval).exact_level(:finish))
  Reading {
    ramp: ramps[index],
    start_volts: start.volts,
    finish_volts: finish.volts,
    worse_end: worse_of(start, finish, load.range),
    is_over_voltage: start.is_over or finish.is_over,
    heat,
    is_too_hot: is_too_hot(coil, heat),
  }
}

// `heats` has what each coil had gathered when the interval began.
fn read_interval(plan: Plan, interval: Size, heats: [Heat]) -> List<Reading> {
  require interval < plan.interval_count() and heats.size == plan.coils.size
  proved require every coil, heat in heats { heat == heat_by(plan, coil, interval) }
  claim are_marked(plan, interval, result)
  claim every coil, reading in result {
    reading.heat == heats[coil] + heat_during(plan.coils[coil], ramp_of(plan, coil, interval))
  }

  claim never panics except ["deep recursion"]

  ramps = ramps_in(plan, interval)
  List.filled_by(plan.coils.size, coil => read_coil(plan, coil, interval, ramps, heats[coil]))
}

// A coil stays too hot once it is, so that counts as one failure, in the interval where it happens.
pub spec fn is_failure(plan: Plan, check: Check) -> Bool {
  (interval, coil) = (check.interval, check.coil)
  interval < plan.interval_count() and coil < plan.coils.size and match check.limit {
    :current => is_typed_outside(plan, coil, if check.is_first_row { 0 } else { interval + 1 })
    :voltage => load_on(plan, coil, interval).exceeds(0)
    :heat => is_overheated(plan, coil, interval)
      and (interval == 0 or not is_overheated(plan, coil, interval - 1))
  }
}

pub spec fn Check.is_before(self, other: Check) -> Bool {
  if @is_first_row != other.is_first_row { return @is_first_row }
  if @interval != other.interval { return @interval < other.interval }
  if @coil != other.coil { return @coil < other.coil }
  (@limit, other.limit) is (:current, :voltage) | (:current, :heat) | (:voltage, :heat)
}

pub spec fn are_in_order(checks: [Check]) -> Bool {
  every later in 0..checks.size {
    every earlier in 0..later { checks[earlier].is_before(checks[later]) }
  }
}

fn has_failed(plan: Plan, readings: [List<Reading>], check: Check) -> Bool {
  (interval, coil) = (check.interval, check.coil)
  if interval >= plan.interval_count() or coil >= plan.coils.size { return false }
  reading = readings[interval][coil]
  match check.limit {
    :current => is_typed_outside(plan, coil, check.row())
    :voltage => reading.is_over_voltage
    :heat => reading.is_too_hot and (interval == 0 or not readings[interval - 1][coil].is_too_hot)
  }
}

// Whether these are the checks that come before this coil's in this interval, in order.
spec fn are_checks_before(checks: [Check], plan: Plan, interval: Int, coil: Int) -> Bool {
  are_in_order(checks) and every check: Check {
    is_earlier = check.is_first_row
      or check.interval < interval
      or (check.interval == interval and check.coil < coil)
    checks.has(check) == (is_earlier and check.coil < plan.coils.size)
  }
}

// Every check that a plan has to pass, in order of time.
fn all_checks(plan: Plan) -> List<Check> {
  claim every check: Check {
    if check.interval < plan.interval_count() and check.coil < plan.coils.size { result.has(check) }
  }

  claim are_in_order(result)

  var all = List.filled_by(plan.coils.size, coil => Check.of_current(0, coil))
  for interval in 0..plan.interval_count() {
    for coil in 0..plan.coils.size {
      invariant are_checks_before(all, plan, interval, coil)

      all.push(Check { interval, coil, limit: :current })
      all.push(Check { interval, coil, limit: :voltage })
      all.push(Check { interval, coil, limit: :heat })
    }
  }

  all
}

pub fn Report.new(plan: Plan) -> Report {
  // No supply is overloaded without the list saying so, and no false alarm is on it.
  claim every interval in 0..plan.interval_count() {
    every coil in 0..plan.coils.size {
      result.failures.has(Check { interval, coil, limit: :voltage })
        == load_on(plan, coil, interval).exceeds(0)
    }
  }

  claim identical(result.plan, plan)
  claim never panics except ["deep recursion"]

  var readings = List<List<Reading>>(), heats = List.filled(plan.coils.size, i128(0))
  for interval in 0..plan.interval_count() {
    invariant heats.size == plan.coils.size
    invariant every coil, heat in heats { heat == heat_by(plan, coil, interval) }

    line = read_interval(plan, interval, heats)
    heats = line.map(reading => reading.heat)
    readings.push(line)
  }

  failures = all_checks(plan).filter(check => has_failed(plan, readings, check))
  Report { plan, readings, failures }
}

// A supply's volts at the worse end of that interval, or a coil's kilojoules at the end of the
// shot, whichever interval it overheats in.
pub fn Report.gauge_of(self, check: Check) -> Gauge {
  require check.interval < @plan.interval_count() and check.coil < @plan.coils.size
  require check.limit is not :current
  claim if check.limit is :voltage {
    end = @readings[check.interval][check.coil].worse_end
    identical(result.value, load_on(@plan, check.coil, check.interval).at(end).volts())
  }

  claim if check.limit is :heat {
    identical(result.value, kilojoules(heat_by(@plan, check.coil, @plan.interval_count())))
  }

  interval = if check.limit is :heat { @readings.size - 1 } else { check.interval }
  gauge_for(@plan.coils[check.coil], @readings[interval][check.coil], check.limit)
}

// How large a failure is, which is how far it's outside its range on either side.
pub fn Report.size_of(self, check: Check) -> F64 {
  require check.interval < @plan.interval_count() and check.coil < @plan.coils.size
  require check.limit is not :current

  spec coil = @plan.coils[check.coil]
  spec value = @gauge_of(check).value
  claim if check.limit is :voltage {
    identical(result, max(F64(coil.lowest_voltage()) - value, value - F64(coil.max_voltage)))
  }

  claim if check.limit is :heat {
    identical(result, max(F64(Thousandths(0)) - value, value - F64(coil.max_heat)))
  }

  gauge = @gauge_of(check)
  gauge.range.excess(gauge.value)
}

// No coil gets too hot without a failure by then, and one that's still cool enough has had none.
pub proof fn overheating_is_a_failure(plan: Plan, coil: Size, until: Size) {
  require coil < plan.coils.size and until < plan.interval_count()
  claim is_overheated(plan, coil, until)
    == any interval in 0..=until { is_failure(plan, Check { interval, coil, limit: :heat }) }

  if until > 0 {
    overheating_is_a_failure(plan, coil, until - 1)
    stays_overheated(plan, coil, until - 1, until)
  }
}

// Nobody who's shown no failure finds a current or a voltage outside its range at any moment, here
// `done` ÷ `whole` of the way through an interval, blanks included.
pub proof fn no_failure_is_safe(report: Report, coil: Size, interval: Size, done: Int, whole: Int) {
  require report.failures.is_empty() and 0 <= done <= whole and whole >= 1
  require coil < report.plan.coils.size and interval < report.plan.interval_count()

  spec rated = report.plan.coils[coil]
  spec load = load_on(report.plan, coil, interval)
  claim can_carry_along(rated, ramp_of(report.plan, coil, interval), done, whole)
  claim is_within_along(
    load.start,
    load.finish,
    done,
    whole,
    rated.lowest_voltage().units * 1000,
    rated.max_voltage.units * 1000,
  )

  prove every row in 0..report.plan.rows.size { not is_typed_outside(report.plan, coil, row) } by {
    prove not report.failures.has(Check.of_current(row, coil))
  }

  typed_currents_bound_the_ramp(report.plan, coil, interval, done, whole)
  prove not report.failures.has(Check { interval, coil, limit: :voltage })
  ends_bound_the_line(load.start, load.finish, done, whole)
}
