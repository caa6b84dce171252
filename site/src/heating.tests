import ./plan { Coil, Plan }
import ./ramps { ramp_of }
import ./samples { single }

fn total(plan: Plan) -> Heat {
  var heat: Heat = 0
  for interval in 0..plan.interval_count() {
    heat += heat_during(plan.coils[0], ramp_of(plan, 0, interval))
  }

  heat
}

test "a ramp from zero heats a third as much as a flat top" {
  expect kilojoules(total(single([(0, 10), (3000, 10)]))) == 300.0
  expect kilojoules(total(single([(0, 0), (3000, -10)]))) == 100.0
}

test "a ramp through zero heats on both sides of it" {
  expect kilojoules(total(single([(0, 10), (3000, -10)]))) == 100.0
}

test "blank rows along a ramp don't change its heat at all" {
  whole = single([(0, 1.001), (701, -7)])
  expect total(single([(0, 1.001), (13, none), (300, none), (701, -7)])) == total(whole)
}

test "heat that's exactly at the limit passes" {
  plan = single([(0, 0), (3000, 10)])
  expect not is_too_hot(plan.coils[0], total(plan))
  expect is_too_hot(plan.coils[0], total(plan.stretched(0, 1)))
}

test "heat that's barely over the limit at a blank row is too hot there" {
  // 1 Ω × (41 A ÷ 11 ms)² × (6 ms)³ ÷ 3 is 1.00026 J.
  plan = single([(0, 0), (6, none), (11, 0.041)])
  coil = Coil { ..plan.coils[0], resistance: 1000, max_heat: 0.001 }
  expect is_too_hot(coil, heat_during(coil, ramp_of(plan, 0, 0)))
}

test "heat that's exactly at the limit passes at a blank row too" {
  plan = single([(0, 0), (3000, none), (6000, 20)])
  expect not is_too_hot(plan.coils[0], heat_during(plan.coils[0], ramp_of(plan, 0, 0)))
}
