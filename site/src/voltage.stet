// The circuit law: a supply gives R·I for its own coil, plus M·dI/dt for every coil, itself
// included.
import ./demand { Demand, Term, extra_predicts_stretch }
import ./plan { Coil, Plan, max_coils }
import ./ramps { End, Ramp, ramp_of, ramps_in, stretch_lengthens_ramp }
import ./ranges { Range, least_difference, voltage_range }
import ./units { Span }

// What one interval asks of one supply. In between, the slopes are constant and the current is a
// straight line, so the voltage is a straight line too, and its extremes are at these two ends.
pub data Load { start: Demand, finish: Demand, range: Range }

// The voltage at one end as a figure, and its exact verdict.
pub data Level { volts: F64, is_over: Bool }

// The terms are one for each coil, and then the part of R·I that isn't steady.
fn demand_at(coil: Coil, own: Ramp, ramps: [Ramp], end: End) -> Demand {
  require coil.couplings.size == ramps.size and ramps.size <= max_coils

  // No coil is left out, however weak its coupling.
  claim result.terms.size == ramps.size + 1
  claim every other, ramp in ramps {
    result.terms[other].flux == coil.couplings[other].units * (ramp.to.units - ramp.from.units)
      and result.terms[other].span == ramp.span()
  }

  // The rest is R·I, for the current that's on the straight ramp at this end of the interval.
  claim result.terms[ramps.size].span == own.span()
  claim result.steady * own.span() + result.terms[ramps.size].flux
    == coil.resistance.units * own.amps_by_span(end)
  claim result.lowest == coil.lowest_voltage().units * 1000
  claim result.highest == coil.max_voltage.units * 1000
  claim never panics

  var terms = List.filled_by(ramps.size, other => Term {
    flux: i128(coil.couplings[other].units) * ramps[other].rise(),
    span: ramps[other].span(),
  })

  // The current is counted from the end of its ramp that's on this side of the interval, so that a
  // stretch changes nothing but the span.
  (anchor, offset) = if end is :start { (own.from, Int(own.before)) } else { (own.to, -own.after) }
  resistance = coil.resistance.units
  terms.push(Term { flux: i128(resistance) * own.rise() * offset, span: own.span() })
  Demand {
    steady: resistance * anchor.units,
    terms,
    lowest: coil.lowest_voltage().units * 1000,
    highest: coil.max_voltage.units * 1000,
  }
}

// `ramps` has every coil's ramp in the interval, and `own` is this coil's place among them.
pub fn Load.new(coil: Coil, own: Size, ramps: [Ramp]) -> Load {
  require own < ramps.size <= max_coils and coil.couplings.size == ramps.size

  Load {
    start: demand_at(coil, ramps[own], ramps, :start),
    finish: demand_at(coil, ramps[own], ramps, :finish),
    range: voltage_range(coil),
  }
}

pub fn load_on(plan: Plan, coil: Size, interval: Size) -> Load {
  require coil < plan.coils.size and interval < plan.interval_count()

  // Both ends are worked out, each with this coil's own ramp.
  spec own = ramp_of(plan, coil, interval)
  claim result.start == demand_at(plan.coils[coil], own, ramps_in(plan, interval), :start)
  claim result.finish == demand_at(plan.coils[coil], own, ramps_in(plan, interval), :finish)

  Load(plan.coils[coil], coil, ramps_in(plan, interval))
}

pub spec fn Load.exceeds(self, extra: Int) -> Bool {
  require extra >= 0

  @start.exceeds(extra) or @finish.exceeds(extra)
}

pub fn Load.is_over(self, extra: Span = 0) -> Bool {
  claim result == @exceeds(extra)

  @start.is_over(extra) or @finish.is_over(extra)
}

// True only if every stretch in the range is over the limit. False means that it couldn't tell.
pub fn Load.is_surely_over(self, least: Span, most: Span) -> Bool {
  require least <= most
  claim if result {
    every extra in least..=most { @exceeds(extra) }
  }

  @start.is_surely_over(least, most) or @finish.is_surely_over(least, most)
}

pub fn Load.at(self, end: End) -> read Demand {
  if end is :start { @start } else { @finish }
}

pub spec fn Load.exact_level(self, end: End) -> Level {
  Level { volts: @at(end).volts(), is_over: @at(end).exceeds(0) }
}

pub fn Load.level(self, end: End, extra: Span = 0) -> Level {
  claim identical(result.volts, @at(end).volts(extra))
  claim result.is_over == @at(end).exceeds(extra)

  Level { volts: @at(end).volts(extra), is_over: @at(end).is_over(extra) }
}

// The end that's furthest outside the range. If that doesn't decide, it's the one that's furthest
// from zero, and then the finish.
pub fn worse_of(start: Level, finish: Level, range: Range) -> End {
  if start.is_over != finish.is_over {
    return if start.is_over { :start } else { :finish }
  }

  lead = range.excess(start.volts) - range.excess(finish.volts)
  if start.is_over and lead.abs() > least_difference {
    return if lead > 0.0 { :start } else { :finish }
  }

  if start.volts.abs() > finish.volts.abs() { :start } else { :finish }
}

pub fn Load.worse_end(self, extra: Span = 0) -> End {
  // A failure is never explained by an end that passes.
  claim @at(result).exceeds(extra) == @exceeds(extra)

  worse_of(@level(:start, extra), @level(:finish, extra), @range)
}

// The voltage at the worse end, with its sign.
pub fn Load.peak(self, extra: Span = 0) -> F64 { @at(@worse_end(extra)).volts(extra) }

// The voltage that one end tends to as the interval grows without end, which is all resistance.
pub fn Load.steady(self, end: End) -> F64 { F64(@at(end).steady) / 1e6 }

// The volts that one coil's changing current induces, which are the same at both ends.
pub fn Load.induced_by(self, coil: Size) -> F64 { @start.terms[coil].volts() }

pub fn Load.resistive(self, end: End) -> F64 {
  claim never panics

  demand = @at(end)
  F64(demand.steady) / 1e6 + demand.terms[demand.terms.size - 1].volts()
}

// What a load says of a stretch is what the stretched plan's own check will say.
pub proof fn load_predicts_stretch(plan: Plan, coil: Size, interval: Size, extra: Span) {
  require coil < plan.coils.size and interval < plan.interval_count() and extra <= plan.room()

  spec was = load_on(plan, coil, interval)
  spec now = load_on(plan.stretched(interval, extra), coil, interval)
  claim now.exceeds(0) == was.exceeds(extra)

  prove every other in 0..plan.coils.size {
    ramp_of(plan.stretched(interval, extra), other, interval)
      .is_stretch_of(ramp_of(plan, other, interval), extra)
  } by {
    // Every coil's ramp crosses the interval, so each gets longer by the same amount.
    stretch_lengthens_ramp(plan, other, interval, extra)
  }

  extra_predicts_stretch(was.start, now.start, extra)
  extra_predicts_stretch(was.finish, now.finish, extra)
}
