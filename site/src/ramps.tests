import ./samples { pair, single }

fn amps(plan: Plan, coil: Size) -> List<Int> {
  var found: List<Int> = [ramp_of(plan, coil, 0).current(:start).units]
  for interval in 0..plan.interval_count() {
    found.push(ramp_of(plan, coil, interval).current(:finish).units)
  }

  found
}

test "a blank is placed on its ramp by time, and not by counting rows" {
  expect amps(pair(), 1) == [0, -2000, -8000, -8000]
  expect amps(single([(-10, 1), (0, none), (20, none), (80, 2)]), 0) == [1000, 1111, 1333, 2000]
}

test "a coil starts at zero, and holds its last typed current" {
  expect amps(single([(0, none), (10, none), (40, 8), (50, none)]), 0) == [0, 2000, 8000, 8000]
  expect amps(single([(0, none), (10, none)]), 0) == [0, 0]
}

test "a stretch moves a blank along with its ramp" {
  expect amps(pair().stretched(0, 200), 1) == [0, -4000, -8000, -8000]
}
