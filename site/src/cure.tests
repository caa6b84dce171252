import ./model
import ./plan { Coil, Row }
import ./samples { balanced, large_plan, largest, pair, ramping, random_plan, rated, single }

test "a cure allows for the resistance, and for a neighbor on a longer ramp" {
  // 100 + 20000 ÷ (100 + x) − 4000 ÷ (400 + x) is 250.6 at 25 ms, and 249.3 at 26 ms.
  expect shortest_cure(pair(), [0], 0) == :stretch(26)
}

test "a stretch that lands exactly on the limit is a cure" {
  expect shortest_cure(single([(0, 0), (100, 10)], max_voltage: 60), [0], 0) == :stretch(100)
}

test "nothing cures a ramp whose resistance alone reaches the limit" {
  plan = single([(0, 0), (100, 100)])
  expect shortest_cure(plan, [0], 0) == :none_up_to(plan.room())
}

test "a cure has to fit before the latest time" {
  plan = single([(0, 0), (100, 10), (3_599_901, none)], max_voltage: 60)
  expect shortest_cure(plan, [0], 0) == :none_up_to(99)
}

test "a cure is found even if only one length works" {
  // The start needs 200 − 200,000 ÷ T volts and the end −200,000 ÷ T, so T has to be 2,000.
  plan = single([(0, 200), (100, 0)])
  expect shortest_cure(plan, [0], 0) == :stretch(1900)
  expect load_on(plan.stretched(0, 1901), 0, 0).is_over()
}

test "a search that's cut off says only how far it got" {
  expect shortest_cure(balanced(), [0], 0) is :none_up_to(1000..=10_000)
}

test "the model agrees that a cure works, and that a millisecond less doesn't" (seed: u32) {
  plan = each(
    random_plan(seed),
    large_plan(seed, 40, 8),
    large_plan(seed, 4, 500),
    rated(random_plan(seed), seed),
  )
  interval = Int(seed) % plan.interval_count()
  coils: List<Size> = List.filled_by(plan.coils.size, coil => coil)
  match shortest_cure(plan, coils, interval) {
    :stretch(extra) => {
      expect not coils.any(coil => model.is_over(plan.stretched(interval, extra), coil, interval))
      expect extra == 0
        or coils.any(coil => model.is_over(plan.stretched(interval, extra - 1), coil, interval))
    }
    :none_up_to(longest) => expect longest == plan.room()
    :off_tick(_, _) => panic("a tick of 1 misses no cure")
  }
}

test "the search doesn't overflow on the largest plan, however much room is left" {
  plan = largest(each(-3_599_000, 3_599_000))
  coils: List<Size> = List.filled_by(40, coil => coil)
  for interval in [0, 250, 498] {
    expect shortest_cure(plan, coils, interval) == :none_up_to(plan.room())
  }
}

test "the search finds a cure for forty coils that's over an hour long" {
  // With no resistance, 40 × 4 H × 40 MA takes 6,400 s at a million volts.
  huge = largest(-3_599_000)
  plan = Plan(
    huge.coils.map(coil => Coil { ..coil, resistance: 0, couplings: List.filled(40, 4000) }),
    huge.rows,
  )
  coils: List<Size> = List.filled_by(40, coil => coil)
  expect shortest_cure(plan, coils, 498) == :stretch(6_399_999)
  expect shortest_cure(plan, coils, 498, tick: 1000) == :stretch(6_400_000)
}

test "a length that fails by less than a microvolt isn't taken for the cure" {
  // 1 nH × 3001 A is 1000.33 µV over 3 ms.
  tiny = single([(0, 0), (1, 3.001)], max_voltage: 0.001)
  plan = Plan([Coil { ..tiny.coils[0], resistance: 0, couplings: [0.000001] }], tiny.rows)
  expect shortest_cure(plan, [0], 0) == :stretch(3)
}

test "a cure brings both ends within unequal limits" {
  // The ends need 300 − 10,000 ÷ T volts and −10,000 ÷ T, so only a T of 500 suits -20 to 280 V.
  expect shortest_cure(ramping(30, 1, (-20, 280), 10, 0), [0], 0) == :stretch(300)
  narrower = ramping(30, 1, (-20, 279), 10, 0)
  expect shortest_cure(narrower, [0], 0) == :none_up_to(narrower.room())
}

test "the search rules out every stretch for the weakest pull against a limit of 0" {
  // 1 nH × 1 A is under a microvolt from the start, but it never reaches zero.
  idle = Coil { ..ramping(10, 1, (0, 300), 0, 0).coils[0], couplings: [1, 0.000001] }
  plan = Plan(
    [idle, Coil { ..idle, name: "B", couplings: [0.000001, 1] }],
    [Row { time: 0, currents: [0, 0] }, Row { time: 200, currents: [0, each(-0.001, -1)] }],
  )
  expect shortest_cure(plan, [0], 0) == :none_up_to(plan.room())
}

test "a cure is rounded up to whole ticks, unless it's whole already" {
  (tick, extra) = each((10, 30), (13, 26), (25, 50), (26, 26), (1000, 1000))
  expect shortest_cure(pair(), [0], 0, tick: tick) == :stretch(extra)
}

test "an interval that passes needs no stretch, whatever the tick" {
  expect shortest_cure(pair(), [0], 1, tick: each(7, 1000)) == :stretch(0)
}

test "a cure isn't rounded up to a length that fails" {
  // Only 1,900 ms will do.
  plan = single([(0, 200), (100, 0)])
  expect shortest_cure(plan, [0], 0, tick: 100) == :stretch(1900)
  expect shortest_cure(plan, [0], 0, tick: 1000) == :off_tick(1900, 3_599_000)
}

test "a cure isn't rounded up past the latest time" {
  plan = single([(0, 0), (100, 10), (3_599_895, none)], max_voltage: 60)
  expect shortest_cure(plan, [0], 0, tick: 15) == :stretch(105)
  expect shortest_cure(plan, [0], 0, tick: 53) == :off_tick(100, 53)
  expect shortest_cure(plan, [0], 0, tick: 1000) == :off_tick(100, 0)
}

// B's short ramp and C's long one pull on A in opposite ways, and B's pull fades first.
fn two_windows() -> Plan {
  coil = Coil { name: "A", resistance: 0, max_voltage: 10, max_heat: 1, couplings: [1, 1, 1] }
  Plan(
    [coil, Coil { ..coil, name: "B" }, Coil { ..coil, name: "C" }],
    [
      Row { time: 0, currents: [0, 0, 0] },
      Row { time: 10, currents: [0, 10, none] },
      Row { time: 1000, currents: [0, 10, -100] },
    ],
  )
}

test "if the ticks miss the first cures, a later one is found" {
  // 10,000 ÷ (10 + x) − 100,000 ÷ (1000 + x) is within ±10 from 89 to 114 ms, and from 7,877 ms.
  expect shortest_cure(two_windows(), [0], 0) == :stretch(89)
  expect shortest_cure(two_windows(), [0], 0, tick: 10) == :stretch(90)
  expect shortest_cure(two_windows(), [0], 0, tick: 60) == :stretch(7920)
}

test "the model agrees that a cure in ticks works, and that fewer ticks don't" (seed: u32) {
  plan = each(random_plan(seed), rated(random_plan(seed), seed))
  (interval, tick) = (Int(seed) % plan.interval_count(), each(7, 50, 1000))
  coils: List<Size> = List.filled_by(plan.coils.size, coil => coil)
  first_that_works = List
    .filled_by(41, ticks => ticks * tick)
    .first_where(
      extra => not coils.any(coil => model.is_over(plan.stretched(interval, extra), coil, interval))
    )

  cure = shortest_cure(plan, coils, interval, tick: tick)
  if first_that_works is some(extra) {
    expect cure == :stretch(extra)
  } else if cure is :stretch(extra) {
    expect extra > 40 * tick and extra % tick == 0
  }
}
