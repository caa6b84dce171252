// Breaks a voltage or a heat down into the parts that add up to it, with the largest first.
import fields
import ./figures { exact, trimmed }
import ./heating { heat_during, kilojoules }
import ./plan { Plan }
import ./ramps { End, ramp_of, ramps_in }
import ./voltage { load_on }
import ./wording { interval_name }

// `working` has the numbers that the amount comes from.
pub data Share { coil: Size, source: Text, working: Text, amount: F64 }
pub Share is fields.Fields

fn largest_first(take shares: List<Share>) -> List<Share> {
  shares.retain(share => share.amount != 0.0)
  shares.sort_with((a, b) => a.amount.abs() > b.amount.abs())
  shares
}

pub fn voltage_shares(plan: Plan, own: Size, interval: Size, end: End) -> List<Share> {
  (coil, load, ramps) = (plan.coils[own], load_on(plan, own, interval), ramps_in(plan, interval))
  var shares = List<Share>()
  for other, ramp in ramps {
    slope = F64(ramp.rise()) / F64(ramp.span())
    shares.push(Share {
      coil: other,
      source: if other == own { "Own ramp" } else { plan.coils[other].name },
      working: "{exact(coil.couplings[other])} mH × {trimmed(slope.to_fixed(2))} kA/s",
      amount: load.induced_by(other),
    })
  }

  shares.push(Share {
    coil: own,
    source: "Resistance",
    working: "{exact(coil.resistance)} mΩ × {exact(ramps[own].current(end))} kA",
    amount: load.resistive(end),
  })

  largest_first(shares)
}

pub fn heat_shares(plan: Plan, coil: Size) -> List<Share> {
  largest_first(List.filled_by(plan.interval_count(), interval => {
    ramp = ramp_of(plan, coil, interval)
    Share {
      coil,
      source: "{interval_name(plan, interval)} ms",
      working: "{exact(ramp.current(:start))} → {exact(ramp.current(:finish))} kA",
      amount: kilojoules(heat_during(plan.coils[coil], ramp)),
    }
  }))
}
