import random
import ./figures { against }
import ./model
import ./plan { Coil, Row }
import ./samples { large_plan, largest, opposed, pair, random_plan, rated, single, swinging }
import ./units { Kiloamps, Thousandths }

test "a stretch can cure a voltage and overheat the coil" {
  trial = Trial(Report(pair()), 0, 400)
  expect trial.cured == [Check { interval: 0, coil: 0, limit: :voltage }]

  // B was too hot already, and now only gets there sooner.
  expect trial.caused == [Check { interval: 2, coil: 0, limit: :heat }]
}

test "a stretch cures every interval of a ramp through blanks" {
  trial = Trial(Report(single([(0, 0), (20, none), (50, 10)])), 0, 150)
  expect trial.cured.map(check => check.interval) == [0, 1] and trial.caused.is_empty()
}

test "a stretch can overload a supply in another interval" {
  // The first row takes 120 V of R·I, less 30 V for the fall, which the stretch makes 15 V.
  falling = single([(0, 120), (2000, none), (4000, 0)])
  trial = Trial(Report(falling), 1, 4000)
  expect trial.caused == [Check { interval: 0, coil: 0, limit: :voltage }]
}

test "a failure is worse if its size rises, and not if it falls or stays" {
  failure = Check { interval: 1, coil: 1, limit: :voltage }
  before = Report(opposed(each(1, -1)))
  expect before.failures == [failure]
  expect Trial(before, 0, 200).worsened == [failure]

  eased = Trial(before, 1, 20)
  expect eased.report.failures == [failure] and eased.worsened.is_empty()
}

test "a voltage is worse if it's further outside, on whichever side and however large" {
  failure = Check { interval: 1, coil: 1, limit: :voltage }

  // It goes from -10 V to 15 V, which is 3 V outside.
  expect Trial(Report(swinging(-8)), 0, 200).worsened == [failure]
  expect Trial(Report(swinging(each(-7, -5, 0))), 0, 200).worsened.is_empty()
}

test "a rise counts once it changes the figure" {
  // Each millisecond at 5 kA adds 0.025 kJ to 200 kJ.
  hot = Report(single([(0, 5), (8000, 5)]))
  expect Trial(hot, 0, 1).worsened.is_empty() and Trial(hot, 0, 3).worsened == hot.failures

  // Just over the limit, the figure goes from 100.025 to 100.05.
  barely = Report(single([(0, 5), (4001, 5)]))
  expect Trial(barely, 0, 1).worsened == barely.failures
}

test "neither a float's last bit nor a figure's last zero is a rise" {
  expect against(320.25.nextafter(0.0), 100.0) != against(320.25, 100.0)
  expect not is_visible_rise(320.25.nextafter(0.0), 320.25, Range { lowest: -100, highest: 100 })
  expect (against(110.001, 109.92), against(110.03, 109.92)) == ("110", "110.0")
  expect not is_visible_rise(110.001, 110.03, Range { lowest: -109.92, highest: 109.92 })
}

test "the largest share of its own limit is first, whatever its size or unit" {
  // A gains 10 kJ of 100, C gains 2.5 kJ of 1, and B gains 25 V of 50.
  coil = Coil { name: "A", resistance: 0, max_voltage: 50, max_heat: 1, couplings: [0, 0, 0, 0] }
  plan = Plan(
    [
      Coil { ..coil, resistance: 0.5, max_heat: 100, max_voltage: 1000 },
      Coil { ..coil, name: "B", couplings: [0, 1, 0, 0.5] },
      Coil { ..coil, name: "C", resistance: 0.125 },
      Coil { ..coil, name: "D", max_voltage: 1000, couplings: [0, 0.5, 0, 1] },
    ],
    [
      Row { time: -9000, currents: [10, 0, 10, 0] },
      Row { time: 0, currents: [10, 0, 10, 0] },
      Row { time: 100, currents: [10, 0, 10, none] },
      Row { time: 200, currents: [10, 12, 10, -20] },
    ],
  )

  expect Trial(Report(plan), 1, 200).worsened.map(check => check.coil) == [2, 1, 0]
}

test "equal rises stay in the order of the list of failures" (seed: u32, extra: u8) {
  // A's one long ramp eases each of B's steep ones by the same voltage, until it's stretched.
  var rows = [Row { time: 0, currents: [0, 0] }].list(), rng = random.new(seed)
  for line in 1..=8 {
    current =
      Kiloamps(Thousandths.units(if line == 1 { 0 } else { 20_000 * line + rng.below(5000) }))
    rows.push(Row { time: 70 * line, currents: [if line == 8 { -70 } else { none }, current] })
  }

  before = Report(Plan(opposed(1).coils, rows))
  later = before.failures.filter(failure => failure.interval > 0)
  expect later.size == 7 and Trial(before, 0, 10 + Int(extra)).worsened == later
}

// The limits that the model finds exceeded in one plan, and not in the other.
fn model_only_in(plan: Plan, other: Plan) -> List<Check> {
  var found = List<Check>()
  for coil in 0..plan.coils.size {
    overheats_in = if model.overheats_in(other, coil) is none {
      model.overheats_in(plan, coil)
    } else {
      none
    }

    for interval in 0..plan.interval_count() {
      if model.is_over(plan, coil, interval) and not model.is_over(other, coil, interval) {
        found.push(Check { interval, coil, limit: :voltage })
      }

      if overheats_in == interval { found.push(Check { interval, coil, limit: :heat }) }
    }
  }

  found.sorted_by(check => check.interval)
}

test "the model agrees with what a stretch is said to cure and to cause" (seed: u32, extra: u16) {
  plan = each(random_plan(seed), large_plan(seed, 8, 16), rated(large_plan(seed, 8, 16), seed))
  interval = Int(seed) % plan.interval_count()
  trial = Trial(Report(plan), interval, extra)
  expect trial.cured == model_only_in(plan, plan.stretched(interval, extra))
  expect trial.caused == model_only_in(plan.stretched(interval, extra), plan)
}

// How far a check is outside its range, the figure that's shown for it, and its larger limit.
fn model_size(plan: Plan, check: Check) -> (F64, F64?, F64) {
  if check.limit is :heat {
    heat = model.kilojoules(plan, check.coil, plan.interval_count() - 1)
    limit = F64(plan.coils[check.coil].max_heat)
    return (heat - limit, against(heat, limit).to_float(), limit)
  }

  (lowest, highest) = model.voltage_limits(plan, check.coil)
  (peak, larger) = (model.peak(plan, check.coil, check.interval), max(-lowest, highest))
  limit = if peak < 0.0 { -lowest } else { highest }
  shown = if lowest == -highest { peak.abs() } else { peak }
  (peak.abs() - limit, against(shown, limit, scale: larger).to_float(), larger)
}

test "the model agrees with what a stretch is said to make worse, and in what order" (
  seed: u32,
  extra: u16,
) {
  plan = each(random_plan(seed), large_plan(seed, 8, 16), rated(large_plan(seed, 8, 16), seed))
  interval = Int(seed) % plan.interval_count()
  (before, longer) = (Report(plan), plan.stretched(interval, extra))
  var expected = List<(Check, F64)>()
  for failure in before.failures {
    if failure.limit is :current { continue }
    (from, old_figure, limit) = model_size(plan, failure)
    (to, new_figure, _) = model_size(longer, failure)
    if to > from and old_figure != new_figure { expected.push((failure, (to - from) / limit)) }
  }

  expected.sort_with((a, b) => a.1 > b.1 + 1e-9)
  expect Trial(before, interval, extra).worsened == expected.map(rise => rise.0)
}

test "the longest stretch of the largest plan doesn't overflow" {
  plan = largest(-3_599_000)
  expect Trial(Report(plan), 498, plan.room()).report.failures.size == 40 * 499 + 40
}
