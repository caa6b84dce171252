// Adds and removes a plan's rows and coils.
import ./entries { Mistake, checked }
import ./plan { Coil, Plan, Row, max_coils, max_rows }
import ./ramps { first_row, last_row, ramp_of }
import ./units { Millihenries, Time, latest_time }

part proofs/reshape

// How far beyond the first or the last time a new row goes, in milliseconds.
const outer_step = 100

// Whether the coil's first cell is a blank that stands for the zero that it ramps away from.
fn ramps_from_blank(plan: Plan, coil: Size) -> Bool {
  require coil < plan.coils.size

  plan.rows[0].currents[coil] is none and ramp_of(plan, coil, 0).to != 0
}

// Whether `longer` is the plan with a blank row at `place`, and those zeros typed in if it's first.
spec fn has_new_row(plan: Plan, longer: Plan, place: Size) -> Bool {
  require place <= plan.rows.size

  longer.coils == plan.coils
    and longer.rows.size == plan.rows.size + 1
    and longer.rows[place].currents.all(cell => cell is none)
    and every at, row in plan.rows {
      kept = longer.rows[if at < place { at } else { at + 1 }]
      kept.time == row.time and every coil, cell in row.currents {
        if place == 0 and at == 0 and ramps_from_blank(plan, coil) {
          kept.currents[coil] == 0
        } else {
          kept.currents[coil] == cell
        }
      }
    }
}

// Whether a coil is on one straight line in both plans, for any time that two intervals share.
spec fn is_in_line(plan: Plan, longer: Plan, coil: Size, interval: Size, part: Size) -> Bool {
  require coil < plan.coils.size and interval < plan.interval_count()
  require coil < longer.coils.size and part < longer.interval_count()

  (start, part_start) = (plan.rows[interval].time, longer.rows[part].time)
  (was, now) = (ramp_of(plan, coil, interval), ramp_of(longer, coil, part))
  if start < longer.rows[part + 1].time and part_start < plan.rows[interval + 1].time {
    has_same_times = part_start - now.before == start - was.before and now.span() == was.span()
    now.from == was.from and now.to == was.to and (has_same_times or was.from == was.to)
  } else {
    true
  }
}

spec fn has_free_time(plan: Plan, place: Size) -> Bool {
  require place <= plan.rows.size

  if place == 0 { return plan.rows[0].time - outer_step >= -latest_time }
  if place == plan.rows.size { return plan.room() >= outer_step }
  plan.rows[place].time - plan.rows[place - 1].time >= 2
}

// The new row is blank, and halfway between its neighbors. A blank means zero only on the first
// row, so a row that goes above that one types in the zeros that would otherwise move.
pub fn with_row_at(plan: Plan, place: Size) -> Plan fails Mistake {
  require place <= plan.rows.size
  claim succeeds == (plan.rows.size < max_rows and has_free_time(plan, place))
  claim if succeeds { has_new_row(plan, result, place) }

  // No coil's current moves, at any moment from the plan's first time to its last.
  claim if succeeds {
    every coil in 0..plan.coils.size {
      every interval in 0..plan.interval_count() {
        every part in 0..result.interval_count() { is_in_line(plan, result, coil, interval, part) }
      }
    }
  } by {
    new_row_is_in_line(plan, result, place, coil, interval, part)
  }

  var rows = plan.rows
  wanted = if place == 0 {
    rows[0].time - outer_step
  } else if place == rows.size {
    rows[place - 1].time + outer_step
  } else {
    rows[place - 1].time + plan.length(place - 1) / 2
  }

  if place == 0 {
    rows[0].currents = List.filled_by(plan.coils.size, coil => {
      if ramps_from_blank(plan, coil) { 0 } else { plan.rows[0].currents[coil] }
    })
  }

  if Time.of(wanted) is some(time) and not rows.any(row => row.time == time) {
    rows.insert(place, Row { time, currents: List.filled(plan.coils.size, none) })
    return checked(plan.coils, rows)
  }

  fail Mistake { message: "There's no free millisecond there for another row." }
}

pub fn without_rows(plan: Plan, first: Size, last: Size) -> Plan fails Mistake {
  require first <= last < plan.rows.size

  spec count = last - first + 1
  claim succeeds == (plan.rows.size - count >= 2)
  claim if succeeds {
    result.coils == plan.coils
      and result.rows.size == plan.rows.size - count
      and every at, row in result.rows {
        row == plan.rows[if at < first { at } else { at + count }]
      }
  }

  checked(plan.coils, plan.rows[..first] + plan.rows[last + 1..])
}

// Whether `fewer` is the plan without one coil. The rest keep their ratings, couplings and
// currents.
spec fn lacks_coil(plan: Plan, fewer: Plan, place: Size) -> Bool {
  place < plan.coils.size
    and fewer.coils.size == plan.coils.size - 1
    and fewer.rows.size == plan.rows.size
    and every at, coil in fewer.coils {
      was = plan.coils[if at < place { at } else { at + 1 }]
      coil == Coil { ..was, couplings: coil.couplings }
        and coil.couplings == was.couplings[..place] + was.couplings[place + 1..]
    }
    and every at, row in fewer.rows {
      was = plan.rows[at]
      row.time == was.time and row.currents == was.currents[..place] + was.currents[place + 1..]
    }
}

// The new coil is idle, and isn't coupled to any other.
pub fn with_new_coil(plan: Plan) -> Plan fails Mistake {
  spec added = plan.coils.size
  claim succeeds == (added < max_coils)
  claim if succeeds {
    lacks_coil(result, plan, added)
      and every row in result.rows { row.currents[added] is none }
      and every other in 0..added { result.coils[other].couplings[added] == 0 }
  }

  var coils = plan.coils, rows = plan.rows, number = plan.coils.size + 1
  while coils.any(coil => coil.name == "C{number}") { number += 1 }
  var couplings = List.filled(coils.size, Millihenries(0))
  couplings.push(1)
  for edit coil in coils { coil.couplings.push(0) }
  for edit row in rows { row.currents.push(none) }
  coils.push(Coil {
    name: "C{number}",
    resistance: 10,
    max_voltage: 1000,
    max_heat: 1000,
    couplings,
  })

  checked(coils, rows)
}

pub fn without_coil(plan: Plan, place: Size) -> Plan fails Mistake {
  require place < plan.coils.size
  claim succeeds == (plan.coils.size > 1)
  claim if succeeds { lacks_coil(plan, result, place) }

  var coils = plan.coils, rows = plan.rows
  _ = coils.remove(place)
  for edit coil in coils { _ = coil.couplings.remove(place) }
  for edit row in rows { _ = row.currents.remove(place) }
  checked(coils, rows)
}
