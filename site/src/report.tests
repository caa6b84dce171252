import ./examples
import ./heating { kilojoules }
import ./model { is_near }
import ./plan { Coil, Row }
import ./samples { large_plan, largest, pair, random_plan, rated }

test "failures are listed in order of time, and overheating only where it begins" {
  report = Report(pair().stretched(1, 500))
  expect report.readings.map(line => line[1].is_too_hot) == [false, true, true]
  expect report.failures == [
    Check { interval: 0, coil: 0, limit: :voltage },
    Check { interval: 1, coil: 0, limit: :heat },
    Check { interval: 1, coil: 1, limit: :heat },
  ]
}

test "the example has the failures that it's meant to show, and a blank plan has none" {
  expect Report(examples.tokamak()).failures == [
    Check { interval: 2, coil: 4, limit: :voltage },
    Check { interval: 6, coil: 3, limit: :voltage },
    Check { interval: 6, coil: 4, limit: :heat },
  ]

  expect Report(examples.blank()).failures.is_empty()
}

test "accumulated heat agrees with the model" (seed: u32) {
  plan = random_plan(seed)
  for interval, line in Report(plan).readings {
    for coil, reading in line {
      expected = model.kilojoules(plan, coil, interval)
      expect is_near(kilojoules(reading.heat), expected)
      expect reading.is_too_hot == (expected > F64(plan.coils[coil].max_heat))
    }
  }
}

// The model is slow, so this follows one coil through the shot, and looks at one interval's volts.
fn expect_model_agrees(plan: Plan, report: Report, coil: Size, sampled: Size) {
  overheats_in = model.overheats_in(plan, coil)
  listed = report.failures.filter(check => check.coil == coil and check.limit is :heat)
  expect listed.size <= 1 and listed.first()?.interval == overheats_in

  var heat = 0.0
  for interval, line in report.readings {
    heat += model.kilojoules_in(plan, coil, interval)
    amps = model.amps(plan, coil, F64(plan.rows[interval + 1].time))
    expect is_near(kilojoules(line[coil].heat), heat)
    expect (F64(line[coil].ramp.current(:finish).units) - amps).abs() < 0.500001
  }

  reading = report.readings[sampled][coil]
  expect is_near(reading.start_volts, model.volts(plan, coil, sampled, 0.0))
  expect is_near(reading.finish_volts, model.volts(plan, coil, sampled, 1.0))
  expect is_near(reading.peak(), model.peak(plan, coil, sampled))
  expect report.failures.has(Check { interval: sampled, coil, limit: :voltage })
    == model.is_over(plan, coil, sampled)
}

test "a plan with many coils, or many times, agrees with the model" (seed: u32) {
  (coils, rows) = each((40, 5), (12, 30), (2, 500))
  plan = each(large_plan(seed, coils, rows), rated(large_plan(seed, coils, rows), seed))
  expect_model_agrees(plan, Report(plan), Int(seed) % coils, Int(seed) % (rows - 1))
}

test "every coil of a plan of the largest size agrees with the model" {
  plan = large_plan(1, 40, 500)
  report = Report(plan)
  for coil in 0..40 { expect_model_agrees(plan, report, coil, 498 - 12 * coil) }

  // Both verdicts come up, for both limits.
  expect 5 <= report.failures.count(check => check.limit is :heat) <= 35
  expect 1000 <= report.failures.count(check => check.limit is :voltage) <= 19_000
}

test "no stretch lowers any coil's total heat" (seed: u32, extra: u16) {
  plan = random_plan(seed)
  last = plan.interval_count() - 1
  before = Report(plan).readings[last]
  for interval in 0..=last {
    for coil, reading in Report(plan.stretched(interval, extra)).readings[last] {
      expect reading.heat >= before[coil].heat
    }
  }
}

test "the largest numbers that can be typed don't overflow" {
  coil = Coil {
    name: "A",
    resistance: 100_000,
    max_voltage: 1_000_000,
    max_heat: 1_000_000_000,
    couplings: [1_000_000, 1_000_000],
  }

  plan = Plan(
    [coil, Coil { ..coil, name: "B" }],
    [
      Row { time: -3_600_000, currents: [-20_000, 20_000] },
      Row { time: 3_599_998, currents: [none, none] },
      Row { time: 3_599_999, currents: [20_000, none] },
      Row { time: 3_600_000, currents: [-20_000, 20_000] },
    ],
  )

  expect Report(plan).failures.size == 8
}

test "nor do they in the largest plan, where every supply fails and every coil overheats" {
  report = Report(largest(3_600_000))
  expect report.failures.size == 40 * 499 + 40

  // 40 × 1000 H × 40 MA ÷ 1 ms, and 100 Ω × 20 MA. The heat is 100 Ω × (20 MA)² ÷ 3 × 7200 s.
  last = report.readings[498][39]
  expect is_near(last.peak() / 1e9, -1_600_002.0)
  expect is_near(kilojoules(last.heat) / 1e12, 96_000.0)
}

test "each typed current that the model finds outside is listed, ahead of its coil's voltage" (
  seed: u32,
) {
  plan = rated(random_plan(seed), seed)
  var expected = List<Check>()
  for line, row in plan.rows {
    for coil, cell in row.currents {
      check = Check { interval: max(line - 1, 0), coil, limit: :current }
      if cell is not none and model.is_current_outside(plan, coil, F64(row.time)) {
        expected.push(Check { ..check, is_first_row: line == 0 })
      }

      if line > 0 and model.is_over(plan, coil, line - 1) {
        expected.push(Check { ..check, limit: :voltage })
      }
    }
  }

  expect Report(plan).failures.filter(check => check.limit is not :heat) == expected
}
