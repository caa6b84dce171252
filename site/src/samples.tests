// Plans for the tests to share.
import ./plan { Coil, Plan, Row }
import ./units { Kiloamps, Time, Volts }

// Small enough to work out by hand. B's blank at 100 ms is a quarter of the way along its ramp.
pub fn pair() -> Plan {
  coils: List<Coil> = [
    Coil { name: "A", resistance: 10, max_voltage: 250, max_heat: 500, couplings: [2, 0.5] },
    Coil { name: "B", resistance: 5, max_voltage: 100, max_heat: 60, couplings: [0.5, 1] },
  ]

  Plan(coils, [
    Row { time: 0, currents: [0, 0] },
    Row { time: 100, currents: [10, none] },
    Row { time: 400, currents: [10, -8] },
    Row { time: 600, currents: [0, none] },
  ])
}

// One coil of 1 mΩ and 1 mH, with a current for each time.
pub fn single(points: [(Time, Kiloamps?)], max_voltage: Volts = 100) -> Plan {
  coil = Coil { name: "A", resistance: 1, max_voltage, max_heat: 100, couplings: [1] }
  Plan([coil], points.map(((time, current)) => Row { time, currents: [current] }))
}
