import ./model { is_near }
import ./plan { Coil }
import ./samples { large_plan, largest, pair, random_plan, single }

fn is_largest_first(shares: [Share]) -> Bool {
  for at in 1..shares.size {
    if shares[at].amount.abs() > shares[at - 1].amount.abs() { return false }
  }

  true
}

test "a voltage's shares have their sources, their working and their volts" {
  shares = voltage_shares(pair(), 0, 0, :finish)
  expect shares.map(share => "{share.source}: {share.working} = {share.amount.to_fixed(0)}") == [
    "Own ramp: 2 mH × 100 kA/s = 200",
    "Resistance: 10 mΩ × 10 kA = 100",
    "B: 0.5 mH × -20 kA/s = -10",
  ]
}

test "resistance has no share at a blank where the current passes through zero" {
  plan = single([(0, -3), (30, none), (100, 7)])
  expect voltage_shares(plan, 0, 0, :finish).map(share => share.source) == ["Own ramp"]
}

test "a neighbor that's called Resistance keeps its own share" {
  plan = Plan([pair().coils[0], Coil { ..pair().coils[1], name: "Resistance" }], pair().rows)
  expect voltage_shares(plan, 0, 0, :finish).map(share => share.amount) == [200.0, 100.0, -10.0]
}

test "the shares add up to the model's voltage and heat, largest first" (seed: u32) {
  plan = each(random_plan(seed), large_plan(seed, 40, 30))
  (coil, interval) = (Int(seed) % plan.coils.size, Int(seed) % plan.interval_count())
  for (end, along) in [(End.start, 0.0), (End.finish, 1.0)] {
    shares = voltage_shares(plan, coil, interval, end)
    expect is_near(shares.sum(share => share.amount), model.volts(plan, coil, interval, along))
    expect is_largest_first(shares)
  }

  heats = heat_shares(plan, coil)
  total = model.kilojoules(plan, coil, plan.interval_count() - 1)
  expect is_near(heats.sum(share => share.amount), total) and is_largest_first(heats)
}

test "the largest plan has a share for every coil, and for every interval" {
  expect voltage_shares(largest(3_600_000), 39, 250, :finish).size == 41
  expect heat_shares(largest(3_600_000), 39).size == 499
}
