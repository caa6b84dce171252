import ./model { is_near }
import ./samples { pair, ramping, random_plan, rated, single }

test "a supply covers its resistance, its own ramp and its neighbor's" {
  // A rises at 100 kA/s, and B falls at 20 kA/s.
  load = load_on(pair(), 0, 0)
  expect (load.induced_by(0), load.induced_by(1)) == (200.0, -10.0)
  expect (load.resistive(:start), load.resistive(:finish)) == (0.0, 100.0)
  expect (load.start.volts(), load.finish.volts(), load.peak()) == (190.0, 290.0, 290.0)
}

test "a coil that holds its current still feels its neighbor" {
  expect load_on(pair(), 1, 2).peak() == -65.0
}

test "a ramp can fail at its end alone, or at its start alone" {
  rising = load_on(single([(0, 0), (100, 10)]), 0, 0)
  expect rising.is_over() and not rising.start.is_over()
  falling = load_on(single([(0, 120), (10_000, 20)]), 0, 0)
  expect falling.is_over() and not falling.finish.is_over()
  expect (falling.worse_end(), falling.peak()) == (End.start, 110.0)
}

test "a voltage that's exactly at the limit passes" {
  expect not load_on(single([(0, 0), (100, -10)], max_voltage: 110), 0, 0).is_over()
  expect load_on(single([(0, 0), (100, -10)], max_voltage: 109.999), 0, 0).is_over()
}

test "voltages and verdicts agree with the model, which looks between the ends too" (seed: u32) {
  plan = each(random_plan(seed), rated(random_plan(seed), seed))
  for coil in 0..plan.coils.size {
    for interval in 0..plan.interval_count() {
      load = load_on(plan, coil, interval)
      expect is_near(load.start.volts(), model.volts(plan, coil, interval, 0.0))
      expect is_near(load.finish.volts(), model.volts(plan, coil, interval, 1.0))
      expect is_near(load.peak(), model.peak(plan, coil, interval))
      expect load.is_over() == model.is_over(plan, coil, interval)
    }
  }
}

test "a stretch leaves R·I at a typed current as it was" {
  expect load_on(single([(0, 0), (100, 10)]), 0, 0).peak(100) == 60.0
}

test "the worse end is the one that's furthest outside, though the other is larger" {
  // The ends are at 250 and -50 V.
  expect load_on(ramping(30, 1, (-20, 280), 10, 0), 0, 0).worse_end() is :finish
  expect load_on(ramping(30, 1, (-20, 221), 10, 0), 0, 0).worse_end() is :finish
  expect load_on(ramping(30, 1, (-20, 219), 10, 0), 0, 0).worse_end() is :start
}

test "if both ends pass, or are equally far outside, it's the larger and then the finish" {
  expect load_on(ramping(30, 1, (-50, 280), 10, 0), 0, 0).worse_end() is :start
  expect load_on(ramping(30, 1, (-20.1, 220.1), 10, 0), 0, 0).worse_end() is :start
  expect load_on(ramping(10, 1, (-20, 20), 10, 0), 0, 0).worse_end() is :finish
}
