// Finds how far an overheated coil's currents have to be scaled down.
import ./heating { Heat, heat_by, heat_during, is_overheated, kilojoules }
import ./plan { Plan }
import ./ramps { ramp_of }
import ./units { Permille }

spec fn overheats(plan: Plan, coil: Size) -> Bool {
  require coil < plan.coils.size

  is_overheated(plan, coil, plan.interval_count() - 1)
}

fn total_heat(plan: Plan, coil: Size) -> Heat {
  require coil < plan.coils.size
  claim result == heat_by(plan, coil, plan.interval_count())

  var heat: Heat = 0
  for interval in 0..plan.interval_count() {
    invariant heat == heat_by(plan, coil, interval)

    heat += heat_during(plan.coils[coil], ramp_of(plan, coil, interval))
  }

  heat
}

// It's 0 if even a thousandth of the currents is too much.
pub fn cool_scale(plan: Plan, coil: Size) -> Permille {
  require coil < plan.coils.size

  // Nobody who follows the advice finds the coil still too hot.
  claim result == 0 or not overheats(plan.scaled(coil, result), coil)

  // It's a real cut, and a tenth of a percent less of one wouldn't do.
  claim result == 999 or (result < 999 and overheats(plan.scaled(coil, result + 1), coil))

  // Heat goes as the square of the current. Rounding down keeps the advice on the safe side.
  share = kilojoules(total_heat(plan, coil)) / F64(plan.coils[coil].max_heat)
  (1000.0 / share.sqrt()).floor().to_int_clamped(0, 1000)
}
