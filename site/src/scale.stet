// Places values along one axis of a chart.

pub data Scale { low: F64, high: F64 }

// Has zero and every value, with a little room to spare.
pub fn Scale.around(values: [F64]) -> Scale {
  (low, high) = (min(values.min() else 0.0, 0.0), max(values.max() else 0.0, 0.0))
  margin = if low == high { 1.0 } else { 0.08 * (high - low) }
  Scale { low: low - margin, high: high + margin }
}

pub fn Scale.percent(self, value: F64) -> F64 { 100.0 * (value - @low) / (@high - @low) }

pub fn Scale.value_at(self, fraction: F64) -> F64 { @low + fraction * (@high - @low) }

// Round numbers that cut the axis into no more than about `parts` pieces.
pub fn Scale.graduations(self, parts: Int) -> List<F64> {
  least = (@high - @low) / F64(parts)
  power = F64(10).pow(least.log10().floor())
  step = power * ([1.0, 2.0, 5.0].first_where(factor => factor * power >= least) else 10.0)
  first = (@low / step).ceil()
  List.filled_by(parts + 1, index => (first + F64(index)) * step).filter(value => value <= @high)
}

expect Scale { low: -600.0, high: 1200.0 }.graduations(4) == [-500.0, 0.0, 500.0, 1000.0]
expect Scale.around([50.0, 100.0]) == Scale { low: -8.0, high: 108.0 }
expect Scale.around([0.0]).percent(0.0) == 50.0
