// The plans that a person can start from. Their numbers are made up, and are no real machine's.
import ./plan { Coil, Plan, Row }
import ./units { Kilojoules, Millihenries, Milliohms, Volts }

fn coil(
  name: Str,
  resistance: Milliohms,
  max_voltage: Volts,
  max_heat: Kilojoules,
  couplings: [Millihenries],
) -> Coil {
  Coil { name, resistance, max_voltage, max_heat, couplings }
}

// A shot on a small tokamak, with three failures to explore: the solenoid's swing overloads DIV
// while that's idle, PF3 is ramped down too fast, and DIV gets too hot. No current has a limit.
pub fn tokamak() -> Plan {
  coils: List<Coil> = [
    coil("CS", 9, 2000, 3200, [12, 2.1, 1.2, 0.8, 1.6]),
    coil("PF1", 7, 600, 150, [2.1, 4, 1.1, 0.5, 0.9]),
    coil("PF2", 11, 450, 900, [1.2, 1.1, 6.5, 2.4, 0.6]),
    coil("PF3", 14, 330, 1800, [0.8, 0.5, 2.4, 9, 0.3]),
    coil("DIV", 16, 220, 950, [1.6, 0.9, 0.6, 0.3, 2.2]),
  ]

  rows: List<Row> = [
    Row { time: -600, currents: [0, 0, 0, 0, 0] },
    Row { time: -100, currents: [20, 6, none, none, none] },
    Row { time: 0, currents: [20, 6, 1.5, 0, none] },
    Row { time: 60, currents: [11, 4, none, -0.6, none] },
    Row { time: 250, currents: [2, none, none, -3.5, 0] },
    Row { time: 500, currents: [-5, 1, -6, -7, 7] },
    Row { time: 1500, currents: [-16, -2, -7.5, -9, 7] },
    Row { time: 1700, currents: [none, none, -4, -1, none] },
    Row { time: 2200, currents: [0, 0, 0, 0, 0] },
  ]

  Plan(coils, rows) catch _ { panic("the example is a valid plan") }
}

pub fn blank() -> Plan {
  blank_shot([coil("C1", 10, 1000, 1000, [1, 0]), coil("C2", 10, 1000, 1000, [0, 1])])
}

pub fn blank_shot(coils: [Coil]) -> Plan {
  first = Row { time: 0, currents: List.filled(coils.size, none) }
  Plan(coils, [first, Row { ..first, time: 100 }]) catch _ {
    panic("these are a valid plan's coils")
  }
}
