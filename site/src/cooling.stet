// Finds how far an overheated coil's currents have to be scaled down.
import ./heating { Heat, heat_by, heat_during, heat_verdict_is_exact, is_overheated, is_too_hot }
import ./plan { Plan }
import ./ramps { ramp_of }
import ./units { Permille }

spec fn overheats(plan: Plan, coil: Size) -> Bool {
  require coil < plan.coils.size

  is_overheated(plan, coil, plan.interval_count() - 1)
}

fn ends_too_hot(plan: Plan, coil: Size) -> Bool {
  require coil < plan.coils.size
  claim result == overheats(plan, coil)

  var heat: Heat = 0
  for interval in 0..plan.interval_count() {
    invariant heat == heat_by(plan, coil, interval)

    heat += heat_during(plan.coils[coil], ramp_of(plan, coil, interval))
  }

  proof heat_verdict_is_exact(plan, coil, plan.interval_count() - 1)
  is_too_hot(plan.coils[coil], heat)
}

// It's 0 if even a thousandth of the currents is too much.
pub fn cool_scale(plan: Plan, coil: Size) -> Permille {
  require coil < plan.coils.size

  // Nobody who follows the advice finds the coil still too hot.
  claim result == 0 or not overheats(plan.scaled(coil, result), coil)

  // It's a real cut, and a tenth of a percent less of one wouldn't do.
  claim result == 999 or (result < 999 and overheats(plan.scaled(coil, result + 1), coil))

  // Heat goes as the square of the current, but rounding to the amp can add some, so each scale is
  // really tried.
  var cool: Permille = 0, hot: Permille = 1000
  while hot - cool > 1 {
    invariant cool < hot
    invariant cool == 0 or not overheats(plan.scaled(coil, cool), coil)
    invariant hot == 1000 or overheats(plan.scaled(coil, hot), coil)

    middle = (cool + hot) / 2
    if ends_too_hot(plan.scaled(coil, middle), coil) { hot = middle } else { cool = middle }
  }

  cool
}
