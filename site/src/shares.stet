// Breaks a voltage or a heat down into the parts that add up to it, with the largest first. Exact
// numbers decide what's listed, so that rounding neither hides a part nor invents one.
import fields
import ./demand { Demand }
import ./figures { exact, significant }
import ./heating { heat_during, kilojoules }
import ./plan { Plan }
import ./ramps { End, ramp_of, ramps_in }
import ./voltage { load_on }
import ./wording { interval_name }

// `working` has the numbers that the amount comes from.
pub data Share { coil: Size, interval: Size, source: Text, working: Text, amount: F64 }
pub Share is fields.Fields

spec fn Share.is_resistance_of(self, own: Size) -> Bool { @coil == own and @source == "Resistance" }

spec fn Share.is_pull_in(self, plan: Plan, own: Size, demand: Demand) -> Bool {
  @coil < min(plan.coils.size, demand.terms.size)
    and @source == (if @coil == own { "Own ramp" } else { plan.coils[@coil].name })
    and identical(@amount, demand.terms[@coil].volts())
}

fn largest_first(take shares: List<Share>) -> List<Share> {
  claim is_permutation(result, old shares)

  shares.sort_with((a, b) => a.amount.abs() > b.amount.abs())
  shares
}

// Whether the other coil is coupled to this one, and its current is changing.
spec fn pulls_on(plan: Plan, other: Size, own: Size, interval: Size) -> Bool {
  require other < plan.coils.size and own < plan.coils.size and interval < plan.interval_count()

  ramp = ramp_of(plan, other, interval)
  plan.coils[own].couplings[other] != 0 and ramp.from != ramp.to
}

pub fn voltage_shares(plan: Plan, own: Size, interval: Size, end: End) -> List<Share> {
  require own < plan.coils.size and interval < plan.interval_count()

  // No coil that pulls is left out or counted twice, and no other is blamed.
  claim every other in 0..plan.coils.size {
    result.count(share => share.coil == other and not share.is_resistance_of(own))
      == if pulls_on(plan, other, own, interval) { 1 } else { 0 }
  }

  spec has_current = ramp_of(plan, own, interval).amps_by_span(end) != 0
  claim result.count(share => share.is_resistance_of(own))
    == if has_current and plan.coils[own].resistance != 0 { 1 } else { 0 }

  // Each has its own name, and its own term of the voltage that was checked.
  spec checked = load_on(plan, own, interval)
  claim every share in result {
    if share.is_resistance_of(own) {
      identical(share.amount, checked.resistive(end))
    } else {
      share.is_pull_in(plan, own, checked.at(end))
    }
  }

  (coil, load, ramps) = (plan.coils[own], load_on(plan, own, interval), ramps_in(plan, interval))
  var shares = List<Share>()
  for other, ramp in ramps {
    invariant every counted in 0..plan.coils.size {
      shares.count(share => share.coil == counted and not share.is_resistance_of(own))
        == if counted < other and pulls_on(plan, counted, own, interval) { 1 } else { 0 }
    }

    invariant shares.count(share => share.is_resistance_of(own)) == 0
    invariant every share in shares { share.is_pull_in(plan, own, load.at(end)) }

    if coil.couplings[other] == 0 or ramp.rise() == 0 { continue }
    prove load.at(end).terms[other] == load.start.terms[other]
    slope = F64(ramp.rise()) / F64(ramp.span())
    shares.push(Share {
      coil: other,
      interval,
      source: if other == own { "Own ramp" } else { plan.coils[other].name },
      working: "{exact(coil.couplings[other])} mH × {significant(slope)} kA/s",
      amount: load.induced_by(other),
    })
  }

  if coil.resistance != 0 and ramps[own].has_current(end) {
    shares.push(Share {
      coil: own,
      interval,
      source: "Resistance",
      working: "{exact(coil.resistance)} mΩ × {exact(ramps[own].current(end))} kA",
      amount: load.resistive(end),
    })
  }

  largest_first(shares)
}

spec fn Share.is_heat_of(self, plan: Plan, coil: Size) -> Bool {
  require coil < plan.coils.size

  @coil == coil
    and @interval < plan.interval_count()
    and @source == "{plan.rows[@interval].time} → {plan.rows[@interval + 1].time} ms"
    and identical(
      @amount,
      kilojoules(heat_during(plan.coils[coil], ramp_of(plan, coil, @interval))),
    )
}

spec fn is_heated_in(plan: Plan, coil: Size, interval: Size) -> Bool {
  require coil < plan.coils.size and interval < plan.interval_count()

  heat_during(plan.coils[coil], ramp_of(plan, coil, interval)) > 0
}

pub fn heat_shares(plan: Plan, coil: Size) -> List<Share> {
  require coil < plan.coils.size

  // Each interval that heats the coil is there once, with the heat that the report adds up.
  claim every interval in 0..plan.interval_count() {
    result.count(share => share.interval == interval)
      == if is_heated_in(plan, coil, interval) { 1 } else { 0 }
  }

  claim every share in result { share.is_heat_of(plan, coil) }

  var shares = List<Share>()
  for interval in 0..plan.interval_count() {
    invariant every counted in 0..plan.interval_count() {
      shares.count(share => share.interval == counted)
        == if counted < interval and is_heated_in(plan, coil, counted) { 1 } else { 0 }
    }

    invariant every share in shares { share.is_heat_of(plan, coil) }

    ramp = ramp_of(plan, coil, interval)
    heat = heat_during(plan.coils[coil], ramp)
    if heat == 0 { continue }
    shares.push(Share {
      coil,
      interval,
      source: "{interval_name(plan, interval)} ms",
      working: "{exact(ramp.current(:start))} → {exact(ramp.current(:finish))} kA",
      amount: kilojoules(heat),
    })
  }

  largest_first(shares)
}
