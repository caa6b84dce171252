// Why no stretch cures a supply's failure, once the search has found that none does.
import ./demand { Demand }
import ./ramps { End }
import ./units { Span }
import ./voltage { Load }

// `resistance` has the end at which R·I alone is too much. `one_way` is a ramp that's left with
// nothing but a pull that the supply can't give, and `hour` is a shot with too little time left.
pub type Obstacle = resistance(End) | one_way | hour

// The microvolts by which R·I is outside the range, once the interval has grown without end.
fn steady_excess(demand: Demand) -> Int {
  max(demand.lowest - demand.steady, demand.steady - demand.highest)
}

// Whether the voltage is beyond a limit of 0. The middle of the range is far enough from both
// limits for a float to tell which one is exceeded.
fn is_reversed(demand: Demand, extra: Span) -> Bool {
  is_low = demand.volts(extra) * 2e6 < F64(demand.lowest + demand.highest)
  (if is_low { demand.lowest } else { demand.highest }) == 0 and demand.is_over(extra)
}

// Whether the ramp needs a voltage that the supply can't reverse to, as it is or at its slowest.
pub fn needs_reversal(load: Load, room: Span) -> Bool {
  // A supply that works both ways is never said not to.
  claim if result {
    End.all.any(end => load.at(end).lowest == 0 or load.at(end).highest == 0)
  }

  End.all.any(end => is_reversed(load.at(end), 0) or is_reversed(load.at(end), room))
}

pub fn obstacle_to(load: Load, room: Span) -> Obstacle {
  // Resistance is blamed only if R·I alone is outside the range, or at a limit other than 0.
  claim if result is :resistance(end) {
    (steady, lowest, highest) = (load.at(end).steady, load.at(end).lowest, load.at(end).highest)
    steady < lowest or steady > highest or (steady != 0 and (steady == lowest or steady == highest))
  }

  // The page says nothing more of a one-way supply, so it mustn't be left without a reason.
  claim if result is :one_way { needs_reversal(load, room) }

  // Of two ends that are equally far outside, the larger is named.
  (start, finish) = (load.start, load.finish)
  is_start_worse =
    (steady_excess(start), start.steady.abs()) > (steady_excess(finish), finish.steady.abs())
  worse: End = if is_start_worse { :start } else { :finish }
  excess = steady_excess(load.at(worse))
  if excess > 0 { return :resistance(worse) }
  if End.all.any(end => load.at(end).steady == 0 and is_reversed(load.at(end), room)) {
    return :one_way
  }

  if excess == 0 and load.at(worse).steady != 0 { :resistance(worse) } else { :hour }
}
