// The voltage that's asked of a supply at one moment, and whether that's outside its range.
//
// It's a sum of fractions, since each coil's ramp has a length of its own. Engineers design right
// up to a limit, so the verdict is exact. Everything here takes an `extra`, and answers as if the
// interval were that many milliseconds longer.
import big
import ./plan { max_coils }
import ./units { Span, longest_span, most_amps, most_microhms }

// Both come from R·I, which can be larger than any pull. They show that no voltage overflows.
const most_microvolts = most_microhms * most_amps
const most_flux: i128 = i128(2) * most_microvolts * longest_span

type Microvolts = Int where -most_microvolts <= it <= most_microvolts

// How many parts a microvolt is cut into. With the most, even the weakest pull over the longest
// span isn't rounded to zero.
const most_parts = 1_000_000_000
const most_flux_parts = most_flux * most_parts

type Parts = Int where 1 <= it <= most_parts

// A flux in microvolt-milliseconds, spread over the span of a ramp, which makes microvolts.
pub data Term { flux: i128, span: Span } where span >= 1 and -most_flux <= flux <= most_flux

// The voltage is `steady` plus the terms.
pub data Demand { steady: Microvolts, terms: List<Term>, lowest: Microvolts, highest: Microvolts }
  where 1 <= terms.size <= max_coils + 1

// With its first `count` terms, the voltage is exactly `numerator` ÷ `denominator`.
spec fn Demand.denominator(self, count: Int, extra: Int) -> Int {
  require 0 <= count <= @terms.size and extra >= 0
  claim result >= 1

  if count == 0 { return 1 }
  @denominator(count - 1, extra) * (@terms[count - 1].span + extra)
}

spec fn Demand.numerator(self, count: Int, extra: Int) -> Int {
  require 0 <= count <= @terms.size and extra >= 0

  if count == 0 { return @steady }
  term = @terms[count - 1]
  @numerator(count - 1, extra) * (term.span + extra) + term.flux * @denominator(count - 1, extra)
}

// A voltage that's exactly at either limit is allowed.
pub spec fn Demand.exceeds(self, extra: Int) -> Bool {
  require extra >= 0

  denominator = @denominator(@terms.size, extra)
  not (@lowest * denominator <= @numerator(@terms.size, extra) <= @highest * denominator)
}

spec fn Demand.is_between(self, count: Int, extra: Int, low: Int, high: Int, parts: Int) -> Bool {
  require 0 <= count <= @terms.size and extra >= 0

  denominator = @denominator(count, extra)
  low * denominator <= @numerator(count, extra) * parts <= high * denominator
}

// A term only shrinks as the interval grows, so its extremes are at the two ends of the range.
fn Term.bounds(self, least: Span, most: Span, parts: Parts) -> (i128, i128) {
  require least <= most
  claim every extra in least..=most {
    result.0 * (@span + extra) <= @flux * parts <= result.1 * (@span + extra)
  }

  claim result.0.abs() <= most_flux_parts + 1 and result.1.abs() <= most_flux_parts + 1

  flux = @flux * parts
  if flux == 0 {
    (0, 0)
  } else if flux > 0 {
    (flux / (@span + most), flux / (@span + least) + 1)
  } else {
    (flux / (@span + least) - 1, flux / (@span + most))
  }
}

// Whole parts that the voltage stays between, for every stretch from `least` to `most`.
fn Demand.bounds(self, least: Span, most: Span, parts: Parts) -> (i128, i128) {
  require least <= most
  claim every extra in least..=most { @is_between(@terms.size, extra, result.0, result.1, parts) }
  claim never panics

  var low = i128(@steady) * parts, high = i128(@steady) * parts
  for done, term in @terms {
    invariant every extra in least..=most { @is_between(done, extra, low, high, parts) }
    invariant max(low.abs(), high.abs())
      <= most_microvolts * most_parts + done * (most_flux_parts + 1)

    (term_low, term_high) = term.bounds(least, most, parts)
    low += term_low
    high += term_high
  }

  (low, high)
}

// True only if every stretch in the range is over the limit. False means that it couldn't tell.
pub fn Demand.is_surely_over(self, least: Span, most: Span) -> Bool {
  require least <= most
  claim if result {
    every extra in least..=most { @exceeds(extra) }
  }

  // With no current against a limit of 0, any pull is over it however faint a stretch makes it.
  // Elsewhere microvolts will do, and they're twice as quick.
  parts = if @steady == 0 and (@lowest == 0 or @highest == 0) { most_parts } else { 1 }
  (low, high) = @bounds(least, most, parts)
  low > i128(@highest) * parts or high < i128(@lowest) * parts
}

pub fn Demand.is_over(self, extra: Span = 0) -> Bool {
  claim result == @exceeds(extra)

  (low, high) = @bounds(extra, extra, 1)
  if @lowest <= low and high <= @highest { return false }
  low > @highest or high < @lowest or @is_over_by_fractions(extra)
}

// This is slow, and is only needed within a few microvolts of the limit.
fn Demand.is_over_by_fractions(self, extra: Span) -> Bool {
  claim result == @exceeds(extra)

  // The only recursion is in `big`, which multiplies very long numbers by halves.
  claim never panics except ["deep recursion"]

  var top = big.Integer.from_int(@steady), bottom = big.Integer.from_int(1)
  for done, term in @terms {
    invariant top.value() == @numerator(done, extra)
    invariant bottom.value() == @denominator(done, extra)

    top = top.mul_int(term.span + extra).add(big.Integer.from_i128(term.flux).mul(bottom))
    bottom = bottom.mul_int(term.span + extra)
  }

  top.compare(bottom.mul_int(@lowest)) < 0 or top.compare(bottom.mul_int(@highest)) > 0
}

// The floats below are for figures and drawings. They never decide a verdict.
pub fn Term.volts(self, extra: Span = 0) -> F64 { F64(@flux) / F64(@span + extra) / 1e6 }

pub fn Demand.volts(self, extra: Span = 0) -> F64 {
  F64(@steady) / 1e6 + @terms.sum(term => term.volts(extra))
}

// Whether this is `was` with each span made longer by `extra`.
pub spec fn Demand.is_stretch_of(self, was: Demand, extra: Int) -> Bool {
  (@steady, @lowest, @highest, @terms.size) == (was.steady, was.lowest, was.highest, was.terms.size)
    and every at, term in was.terms {
      @terms[at].flux == term.flux and @terms[at].span == term.span + extra
    }
}

// Asking about an `extra` is the same as really lengthening the spans.
pub proof fn extra_predicts_stretch(was: Demand, now: Demand, extra: Int) {
  require extra >= 0 and now.is_stretch_of(was, extra)
  claim now.exceeds(0) == was.exceeds(extra)

  same_fraction(was, now, extra, was.terms.size)
}

proof fn same_fraction(was: Demand, now: Demand, extra: Int, count: Int) {
  require extra >= 0 and now.is_stretch_of(was, extra) and 0 <= count <= was.terms.size
  claim now.numerator(count, 0) == was.numerator(count, extra)
  claim now.denominator(count, 0) == was.denominator(count, extra)

  if count > 0 { same_fraction(was, now, extra, count - 1) }
}

// Whether the voltage that's `done` ÷ `whole` of the way along the straight line from `start` to
// `finish` is from `lowest` to `highest` microvolts.
pub spec fn is_within_along(
  start: Demand,
  finish: Demand,
  done: Int,
  whole: Int,
  lowest: Int,
  highest: Int,
) -> Bool {
  (from, from_under) =
    (start.numerator(start.terms.size, 0), start.denominator(start.terms.size, 0))
  (to, to_under) =
    (finish.numerator(finish.terms.size, 0), finish.denominator(finish.terms.size, 0))
  under = from_under * to_under * whole
  lowest * under <= from * to_under * (whole - done) + to * from_under * done <= highest * under
}

pub proof fn ends_bound_the_line(start: Demand, finish: Demand, done: Int, whole: Int) {
  require 0 <= done <= whole and (start.lowest, start.highest) == (finish.lowest, finish.highest)
  require not start.exceeds(0) and not finish.exceeds(0)
  claim is_within_along(start, finish, done, whole, start.lowest, start.highest)

  (from, from_under) =
    (start.numerator(start.terms.size, 0), start.denominator(start.terms.size, 0))
  (to, to_under) =
    (finish.numerator(finish.terms.size, 0), finish.denominator(finish.terms.size, 0))
  under = from_under * to_under

  // Over one denominator, both ends are within the range, and so is any mean of them.
  prove start.lowest * under <= from * to_under <= start.highest * under
    and start.lowest * under <= to * from_under <= start.highest * under
}
