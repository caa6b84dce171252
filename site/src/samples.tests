// Plans for the tests to share.
import random
import ./plan { Coil, Plan, Row, max_coils, max_rows }
import ./units {
  ForwardKiloamps, Kiloamps, Kilojoules, Millihenries, Milliohms, Millionths, ReverseKiloamps,
  ReverseVolts, Thousandths, Time, Volts,
}

// Small enough to work out by hand. B's blank at 100 ms is a quarter of the way along its ramp.
pub fn pair() -> Plan {
  coils: List<Coil> = [
    Coil { name: "A", resistance: 10, max_voltage: 250, max_heat: 500, couplings: [2, 0.5] },
    Coil { name: "B", resistance: 5, max_voltage: 100, max_heat: 60, couplings: [0.5, 1] },
  ]

  Plan(coils, [
    Row { time: 0, currents: [0, 0] },
    Row { time: 100, currents: [10, none] },
    Row { time: 400, currents: [10, -8] },
    Row { time: 600, currents: [0, none] },
  ])
}

// One coil of 1 mΩ and 1 mH, with a current for each time.
pub fn single(points: [(Time, Kiloamps?)], max_voltage: Volts = 100) -> Plan {
  coil = Coil { name: "A", resistance: 1, max_voltage, max_heat: 100, couplings: [1] }
  Plan([coil], points.map(((time, current)) => Row { time, currents: [current] }))
}

fn random_coils(edit rng: random.Rng, count: Size, volts: Int, kilojoules: Int) -> List<Coil> {
  var coils = List<Coil>()
  for index in 0..count {
    var couplings = List<Millihenries>()
    for edit earlier in coils {
      mutual = Millihenries(Millionths.units(rng.below(2_000_000) - 1_000_000))
      earlier.couplings.push(mutual)
      couplings.push(mutual)
    }

    couplings.push(1.5)
    resistance = Milliohms(rng.below(20))
    max_voltage = Volts(20 + rng.below(volts))
    max_heat = Kilojoules(1 + rng.below(kilojoules))
    coils.push(Coil { name: "C{index}", resistance, max_voltage, max_heat, couplings })
  }

  coils
}

fn random_current(edit rng: random.Rng) -> Kiloamps {
  Kiloamps(Thousandths.units(rng.below(20_000) - 10_000))
}

// Up to four coils and seven times, with blanks, both signs, and limits that are often exceeded.
pub fn random_plan(seed: u32) -> Plan {
  var rng = random.new(seed)
  count = 1 + rng.below(4)
  coils = random_coils(edit rng, count, 300, 150)
  var rows = List<Row>(), time = -50
  for _ in 0..2 + rng.below(6) {
    time += 1 + rng.below(120)
    var currents = List<Kiloamps?>()
    for _ in 0..count {
      current = random_current(edit rng)
      currents.push(if rng.below(3) == 0 { none } else { current })
    }

    rows.push(Row { time, currents })
  }

  Plan(coils, rows)
}

// Each coil has its own share of blanks, from none to nearly all, so some ramps cross many rows.
// The limits grow with the plan, so that some checks pass and some fail.
pub fn large_plan(seed: u32, coil_count: Size, row_count: Size) -> Plan {
  var rng = random.new(seed)
  coils = random_coils(edit rng, coil_count, 150 * coil_count, 30 * row_count)
  var gaps = List<Int>(), rows = List<Row>(), time = -5000
  for _ in coils { gaps.push([1, 2, 10, row_count][rng.below(4)]) }
  for _ in 0..row_count {
    time += 1 + rng.below(120)
    var currents = List<Kiloamps?>()
    for gap in gaps {
      currents.push(if rng.below(gap) == 0 { random_current(edit rng) } else { none })
    }

    rows.push(Row { time, currents })
  }

  Plan(coils, rows)
}

// The same plan, on supplies of which most are weaker one way, or can't reverse their voltage.
// Most have a limit on their current too.
pub fn rated(plan: Plan, seed: u32) -> Plan {
  var rng = random.new(seed), coils = plan.coils
  for edit coil in coils {
    match rng.below(5) {
      0 => {}
      1 => coil.min_voltage = 0
      2 => (coil.min_voltage, coil.max_voltage) = (ReverseVolts(-coil.max_voltage), 0)
      else => coil.min_voltage = ReverseVolts(-1 - rng.below(300))
    }

    if rng.below(3) > 0 { coil.min_current = ReverseKiloamps(-3 * rng.below(4)) }
    if rng.below(3) > 0 { coil.max_current = ForwardKiloamps(3 * rng.below(4)) }
  }

  Plan(coils, plan.rows)
}

// One coil, whose current goes from `from` to `to` in 200 ms.
pub fn ramping(
  resistance: Milliohms,
  inductance: Millihenries,
  volts: (ReverseVolts?, Volts),
  from: Kiloamps,
  to: Kiloamps,
) -> Plan {
  coil = Coil {
    name: "A",
    resistance,
    max_voltage: volts.1,
    max_heat: 1000,
    couplings: [inductance],
    min_voltage: volts.0,
  }

  Plan([coil], [Row { time: 0, currents: [from] }, Row { time: 200, currents: [to] }])
}

// A holds a current that takes all of its voltage, between two pulls that nearly cancel.
pub fn balanced() -> Plan {
  coil = Coil { name: "A", resistance: 10, max_voltage: 100, max_heat: 1, couplings: [1, 1, 1] }
  Plan(
    [coil, Coil { ..coil, name: "B" }, Coil { ..coil, name: "C" }],
    [
      Row { time: 0, currents: [10, 0, 0] },
      Row { time: 100, currents: [10, 10, none] },
      Row { time: 101, currents: [10, 10, -10] },
    ],
  )
}

// A's long ramp takes 50 V off the 120 V that B's own needs. A `sign` of -1 reverses both.
pub fn opposed(sign: Int) -> Plan {
  coils: List<Coil> = [
    Coil { name: "A", resistance: 0, max_voltage: 1000, max_heat: 100, couplings: [1, 0.5] },
    Coil { name: "B", resistance: 0, max_voltage: 50, max_heat: 100, couplings: [0.5, 1] },
  ]

  Plan(coils, [
    Row { time: 0, currents: [0, 0] },
    Row { time: 100, currents: [none, 0] },
    Row { time: 200, currents: [Kiloamps(-20 * sign), Kiloamps(12 * sign)] },
  ])
}

// A's ramp pulls B's supply to -10 V in the second interval. If the first is 200 ms longer, B's own
// ramp takes it to 15 V.
pub fn swinging(min_voltage: ReverseVolts) -> Plan {
  [first, second] = opposed(1).coils else panic("it has two coils")
  Plan(
    [first, Coil { ..second, min_voltage, max_voltage: 12 }],
    [
      Row { time: 0, currents: [0, 0] },
      Row { time: 100, currents: [none, 0] },
      Row { time: 200, currents: [-20, 4] },
    ],
  )
}

// As many coils and times as a plan can have, with the largest numbers that can be typed. Every
// coil rises through blanks from the earliest time, and swings back in the last millisecond.
pub fn largest(last_time: Time) -> Plan {
  coils = List.filled_by(max_coils, index => Coil {
    name: "C{index}",
    resistance: 100_000,
    max_voltage: 1_000_000,
    max_heat: 1_000_000_000,
    couplings: List.filled(max_coils, Millihenries(1_000_000)),
  })

  rows = List.filled_by(max_rows, row => {
    left = max_rows - 1 - row
    current: Kiloamps? = if row == 0 or left == 0 {
      -20_000
    } else if left == 1 {
      20_000
    } else {
      none
    }

    Row {
      time: if row == 0 { -3_600_000 } else { last_time - left },
      currents: List.filled(max_coils, current),
    }
  })

  Plan(coils, rows)
}
