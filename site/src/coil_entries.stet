// Turns entries in the tables of coils and couplings into a new plan.
import ./coil_columns { CoilColumn }
import ./entries { Entry, Mistake, checked, read_decimal, refuse }
import ./plan { Plan }
import ./units { Millihenries, Millionths }

fn check_lines(plan: Plan, entries: [Entry]) {
  if entries.any(entry => entry.line >= plan.coils.size) {
    refuse("That has more rows than there are coils. Add the coils first.")
  }
}

pub fn with_coils(plan: Plan, entries: [Entry]) -> Plan fails Mistake {
  check_lines(plan, entries)
  var coils = plan.coils
  for entry in entries {
    CoilColumn.all[entry.column].set(edit coils[entry.line], entry.text)
  }

  checked(coils, plan.rows)
}

fn read_inductance(text: Str) -> Millihenries {
  if text.is_blank() { return 0 }
  if read_decimal<Millionths>(text) is some(number) and Millihenries.of(number) is some(value) {
    return value
  }

  refuse("An inductance is from -1000000 to 1000000 mH.")
}

// An entry also sets its mirror, unless that's given a number too. So either triangle of a table
// can be pasted alone, and a whole one that disagrees with itself is refused.
pub fn with_couplings(plan: Plan, entries: [Entry]) -> Plan fails Mistake {
  check_lines(plan, entries)
  given = Set.of(
    entries
      .filter(entry => not entry.text.is_blank())
      .map(entry => (Int(entry.line), entry.column - 1))
  )
  var coils = plan.coils
  for entry in entries {
    (own, other) = (entry.line, entry.column - 1)
    if entry.column == 0 {
      // Names that come with a paste have to match, or its rows may be in another order.
      if entry.text.trim() == coils[own].name { continue }
      refuse("That row is for {coils[own].name}. To rename a coil, use the Coils table.")
    }

    value = read_inductance(entry.text)
    is_mirror_given = given.has((other, own))
    if not is_mirror_given { coils[other].couplings[own] = value }
    if not (is_mirror_given and entry.text.is_blank()) { coils[own].couplings[other] = value }
  }

  checked(coils, plan.rows)
}
