// Adds and removes a plan's rows and coils.
import ./entries { Mistake, checked }
import ./plan { Coil, Plan, Row }
import ./units { Millihenries, Time }

// How far beyond the first or the last time a new row goes, in milliseconds.
const outer_step = 100

// The new row is blank, and halfway between its neighbors, so that it changes no ramp.
pub fn with_row_at(plan: Plan, place: Size) -> Plan fails Mistake {
  var rows = plan.rows
  wanted = if place == 0 {
    rows[0].time - outer_step
  } else if place == rows.size {
    rows[place - 1].time + outer_step
  } else {
    rows[place - 1].time + plan.length(place - 1) / 2
  }

  if Time.of(wanted) is some(time) and not rows.any(row => row.time == time) {
    rows.insert(place, Row { time, currents: List.filled(plan.coils.size, none) })
    return checked(plan.coils, rows)
  }

  fail Mistake { message: "There's no free millisecond there for another row." }
}

pub fn without_rows(plan: Plan, first: Size, last: Size) -> Plan fails Mistake {
  checked(plan.coils, plan.rows[..first] + plan.rows[last + 1..])
}

// The new coil is idle, and isn't coupled to any other.
pub fn with_new_coil(plan: Plan) -> Plan fails Mistake {
  var coils = plan.coils, rows = plan.rows, number = plan.coils.size + 1
  while coils.any(coil => coil.name == "C{number}") { number += 1 }
  var couplings = List.filled(coils.size, Millihenries(0))
  couplings.push(1)
  for edit coil in coils { coil.couplings.push(0) }
  for edit row in rows { row.currents.push(none) }
  coils.push(Coil {
    name: "C{number}",
    resistance: 10,
    max_voltage: 1000,
    max_heat: 1000,
    couplings,
  })

  checked(coils, rows)
}

pub fn without_coil(plan: Plan, place: Size) -> Plan fails Mistake {
  var coils = plan.coils, rows = plan.rows
  _ = coils.remove(place)
  for edit coil in coils { _ = coil.couplings.remove(place) }
  for edit row in rows { _ = row.currents.remove(place) }
  checked(coils, rows)
}
