// A blank follows the straight ramp between the typed currents on either side of it.
import ./plan { Plan }
import ./units { Kiloamps, Span, Thousandths, longest_span }

pub type End = start | finish

// A coil's ramp, as seen from one interval. Where there are blanks, the ramp is longer than the
// interval: it has run for `before` when the interval starts, and goes on for `after` beyond it.
pub data Ramp { from: Kiloamps, to: Kiloamps, before: Span, during: Span, after: Span }
  where during >= 1 and before + during + after <= longest_span

pub fn Ramp.span(self) -> Int { @before + @during + @after }

// In amps.
pub fn Ramp.rise(self) -> Int { @to.units - @from.units }

pub fn Ramp.elapsed(self, end: End) -> Int {
  if end is :start { @before } else { @before + @during }
}

// The exact current at one end of the interval, multiplied by the span to make it a whole number.
pub spec fn Ramp.amps_by_span(self, end: End) -> Int {
  @from.units * (@span() - @elapsed(end)) + @to.units * @elapsed(end)
}

pub fn Ramp.has_current(self, end: End) -> Bool {
  claim result == (@amps_by_span(end) != 0)

  @from.units * @span() + @rise() * @elapsed(end) != 0
}

// This is rounded to the amp, so it's only for showing. No limit is checked with it.
pub fn Ramp.current(self, end: End) -> Thousandths {
  claim -@span() <= 2 * (result.units * @span() - @amps_by_span(end)) <= @span()

  @from + Thousandths.units(@rise() * @elapsed(end)).div(@span(), :half_up)
}

// The nearest row at or before the interval where the coil's current is typed, or else the first.
pub fn first_row(plan: Plan, coil: Size, interval: Size) -> Size {
  require coil < plan.coils.size and interval < plan.interval_count()
  claim result <= interval
  claim result == 0 or plan.rows[result].currents[coil] is not none
  claim every row in result + 1..=interval { plan.rows[row].currents[coil] is none }

  for row in reverse 1..=interval {
    if plan.rows[row].currents[coil] is not none { return row }
  }

  0
}

// The nearest row after the interval where the coil's current is typed, or else the last.
pub fn last_row(plan: Plan, coil: Size, interval: Size) -> Size {
  require coil < plan.coils.size and interval < plan.interval_count()
  claim interval < result < plan.rows.size
  claim result == plan.rows.size - 1 or plan.rows[result].currents[coil] is not none
  claim every row in interval + 1..result { plan.rows[row].currents[coil] is none }

  for row in interval + 1..plan.rows.size {
    if plan.rows[row].currents[coil] is not none { return row }
  }

  plan.rows.size - 1
}

// A ramp has only blanks inside it, and at each end a typed current or the edge of the table.
spec fn has_ramp(plan: Plan, coil: Size, first: Size, last: Size) -> Bool {
  require coil < plan.coils.size and first < last < plan.rows.size

  (first == 0 or plan.rows[first].currents[coil] is not none)
    and (last == plan.rows.size - 1 or plan.rows[last].currents[coil] is not none)
    and every row in first + 1..last { plan.rows[row].currents[coil] is none }
}

pub fn ramp_of(plan: Plan, coil: Size, interval: Size) -> Ramp {
  require coil < plan.coils.size and interval < plan.interval_count()

  // It runs between the nearest typed currents, at their times. A coil starts at zero unless its
  // first row says otherwise, and holds its last typed current.
  claim any first in 0..=interval {
    any last in interval + 1..plan.rows.size {
      has_ramp(plan, coil, first, last)
        and result.from == (plan.rows[first].currents[coil] else 0)
        and result.to == (plan.rows[last].currents[coil] else result.from)
        and result.before == plan.rows[interval].time - plan.rows[first].time
        and result.after == plan.rows[last].time - plan.rows[interval + 1].time
        and result.span() == plan.rows[last].time - plan.rows[first].time
        and result.elapsed(:start) == plan.rows[interval].time - plan.rows[first].time
        and result.elapsed(:finish) == plan.rows[interval + 1].time - plan.rows[first].time
    }
  }

  // No typed current is skipped: the coil is at that current at that time.
  claim if plan.rows[interval].currents[coil] is some(typed) {
    result.from == typed and result.before == 0
  }

  claim if plan.rows[interval + 1].currents[coil] is some(typed) {
    result.to == typed and result.after == 0
  }

  claim result.during == plan.rows[interval + 1].time - plan.rows[interval].time
  claim never panics

  first = plan.rows[first_row(plan, coil, interval)]
  last = plan.rows[last_row(plan, coil, interval)]
  from = first.currents[coil] else 0
  Ramp {
    from,
    to: last.currents[coil] else from,
    before: plan.rows[interval].time - first.time,
    during: plan.length(interval),
    after: last.time - plan.rows[interval + 1].time,
  }
}

// Every coil's ramp in one interval.
pub fn ramps_in(plan: Plan, interval: Size) -> List<Ramp> {
  require interval < plan.interval_count()
  claim result.size == plan.coils.size
  claim every coil, ramp in result { ramp == ramp_of(plan, coil, interval) }

  List.filled_by(plan.coils.size, coil => ramp_of(plan, coil, interval))
}

// Either a new ramp begins at the current where the last one ended, or the same one goes on.
pub spec fn Ramp.follows(self, above: Ramp) -> Bool {
  if above.after == 0 {
    @before == 0 and @from == above.to
  } else {
    (@from, @to, @span()) == (above.from, above.to, above.span())
      and @before == above.elapsed(:finish)
  }
}

pub proof fn ramps_join(plan: Plan, coil: Size, row: Size) {
  require coil < plan.coils.size and 0 < row < plan.interval_count()

  spec above = ramp_of(plan, coil, row - 1)
  spec below = ramp_of(plan, coil, row)
  claim below.follows(above)

  // A current never jumps. That would take an endless voltage, which no interval's check would see.
  claim above.amps_by_span(:finish) * below.span() == below.amps_by_span(:start) * above.span()
}

pub spec fn Ramp.is_stretch_of(self, was: Ramp, extra: Int) -> Bool {
  @during == was.during + extra
    and (@from, @to, @before, @after) == (was.from, was.to, was.before, was.after)
}

// A stretch lengthens each ramp that crosses the interval, and changes nothing else about it.
pub proof fn stretch_lengthens_ramp(plan: Plan, coil: Size, interval: Size, extra: Span) {
  require coil < plan.coils.size and interval < plan.interval_count() and extra <= plan.room()

  spec was = ramp_of(plan, coil, interval)
  claim ramp_of(plan.stretched(interval, extra), coil, interval).is_stretch_of(was, extra)
}

// In every interval, stretched or not, a ramp keeps its two currents and takes at least as long.
pub proof fn stretch_shortens_no_ramp(
  plan: Plan,
  coil: Size,
  interval: Size,
  extra: Span,
  other: Size,
) {
  require coil < plan.coils.size and interval < plan.interval_count() and extra <= plan.room()
  require other < plan.interval_count()

  spec longer = plan.stretched(interval, extra)
  spec was = ramp_of(plan, coil, other)
  spec now = ramp_of(longer, coil, other)
  claim (now.from, now.to) == (was.from, was.to) and now.span() >= was.span()
  claim (now.after == 0) == (was.after == 0)

  // No blank is filled, so the ramp runs between the same two rows.
  prove first_row(longer, coil, other) == first_row(plan, coil, other)
  prove last_row(longer, coil, other) == last_row(plan, coil, other)
}
