import ./model
import ./samples { pair, ramping, single }

fn rounded(quantity: Quantity, plan: Plan, coil: Size) -> Text {
  quantity.points(plan, Report(plan), coil)
    .map(((x, y)) => "{x.to_fixed(0)}:{(y + 1e-9).to_fixed(1)}")
    .join(" ")
}

test "a current follows its ramps, and a voltage jumps between them" {
  expect rounded(:current, pair(), 1) == "0:0.0 100:-2.0 100:-2.0 400:-8.0 400:-8.0 600:-8.0"
  expect rounded(:voltage, pair(), 0) == "0:76.0 100:116.0 100:36.0 400:36.0 400:0.0 600:-40.0"
}

test "heat grows as the cube of the time on a ramp from zero" {
  plan = single([(0, 0), (3000, 10)])
  for (time, percent) in Quantity.heat.points(plan, Report(plan), 0) {
    expect model.is_near(percent, 100.0 * (time / 3000.0).pow(3.0))
  }
}

test "a voltage is a share of its own side's limit, so its line bends at zero" {
  expect rounded(:voltage, ramping(30, 1, (-20, 200), 10, 0), 0) == "0:125.0 167:0.0 200:-250.0"
  expect rounded(:voltage, ramping(30, 1, (0, 200), 10, 0), 0) == "0:125.0 167:0.0 200:-25.0"
}
