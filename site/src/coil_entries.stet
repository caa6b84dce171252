// Turns entries in the tables of coils and couplings into a new plan.
import ./entries { Entry, Mistake, checked, read_decimal }
import ./plan { Coil, Name, Plan }
import ./units {
  ForwardKiloamps, Kilojoules, Millihenries, Milliohms, Millionths, ReverseKiloamps, ReverseVolts,
  Thousandths, Volts,
}

fn refuse(message: Str) -> never { fail Mistake { message } }

fn refuse_end(rating: Str, bounds: Str) -> never {
  refuse("A range has to include zero, and a {rating} is from {bounds}.")
}

fn check_lines(plan: Plan, entries: [Entry]) {
  if entries.any(entry => entry.line >= plan.coils.size) {
    refuse("That has more rows than there are coils. Add the coils first.")
  }
}

fn read_rating(text: Str) -> Thousandths {
  read_decimal<Thousandths>(text) else refuse("That number is far too large.")
}

fn set_rating(edit coil: Coil, column: Size, text: Str) {
  match column {
    4 if text.is_blank() => coil.min_voltage = none
    5 if text.is_blank() => coil.min_current = none
    6 if text.is_blank() => coil.max_current = none
    else => set_number(edit coil, column, read_rating(text))
  }
}

fn set_number(edit coil: Coil, column: Size, number: Thousandths) {
  match column {
    1 => coil.resistance = Milliohms.of(number) else refuse("A resistance is from 0 to 100000 mΩ.")
    2 => coil.max_voltage = Volts.of(number) else refuse_end("highest voltage", "0 to 1000000 V")
    3 => coil.max_heat = Kilojoules.of(number) else refuse("A limit is above 0, up to 1e9 kJ.")
    4 => coil.min_voltage =
      ReverseVolts.of(number) else refuse_end("lowest voltage", "-1000000 to 0 V")
    5 => coil.min_current =
      ReverseKiloamps.of(number) else refuse_end("lowest current", "-20000 to 0 kA")
    else => coil.max_current =
      ForwardKiloamps.of(number) else refuse_end("highest current", "0 to 20000 kA")
  }
}

pub fn with_coils(plan: Plan, entries: [Entry]) -> Plan fails Mistake {
  check_lines(plan, entries)
  var coils = plan.coils
  for entry in entries {
    edit coil = coils[entry.line]
    if entry.column == 0 {
      coil.name = Name.of(entry.text.trim()) else refuse("A coil needs a short name, such as PF4.")
    } else {
      set_rating(edit coil, entry.column, entry.text)
    }
  }

  checked(coils, plan.rows)
}

fn read_inductance(text: Str) -> Millihenries {
  if text.is_blank() { return 0 }
  if read_decimal<Millionths>(text) is some(number) and Millihenries.of(number) is some(value) {
    return value
  }

  refuse("An inductance is from -1000000 to 1000000 mH.")
}

// An entry also sets its mirror, unless that's given a number too. So either triangle of a table
// can be pasted alone, and a whole one that disagrees with itself is refused.
pub fn with_couplings(plan: Plan, entries: [Entry]) -> Plan fails Mistake {
  check_lines(plan, entries)
  given = Set.of(
    entries
      .filter(entry => not entry.text.is_blank())
      .map(entry => (Int(entry.line), entry.column - 1))
  )
  var coils = plan.coils
  for entry in entries {
    (own, other) = (entry.line, entry.column - 1)
    if entry.column == 0 {
      // Names that come with a paste have to match, or its rows may be in another order.
      if entry.text.trim() == coils[own].name { continue }
      refuse("That row is for {coils[own].name}. To rename a coil, use the Coils table.")
    }

    value = read_inductance(entry.text)
    is_mirror_given = given.has((other, own))
    if not is_mirror_given { coils[other].couplings[own] = value }
    if not (is_mirror_given and entry.text.is_blank()) { coils[own].couplings[other] = value }
  }

  checked(coils, plan.rows)
}
