import ./model
import ./plan { Coil }
import ./samples { large_plan, largest, pair, random_plan, single }

test "a stretch can cure a voltage and overheat the coil" {
  trial = Trial(Report(pair()), 0, 400)
  expect trial.cured == [Check { interval: 0, coil: 0, limit: :voltage }]

  // B was too hot already, and now only gets there sooner.
  expect trial.caused == [Check { interval: 2, coil: 0, limit: :heat }]
}

test "a stretch cures every interval of a ramp through blanks" {
  trial = Trial(Report(single([(0, 0), (20, none), (50, 10)])), 0, 150)
  expect trial.cured.map(check => check.interval) == [0, 1] and trial.caused.is_empty()
}

test "a stretch can overload a supply in another interval" {
  // The first row takes 120 V of R·I, less 30 V for the fall, which the stretch makes 15 V.
  falling = single([(0, 120), (2000, none), (4000, 0)])
  trial = Trial(Report(falling), 1, 4000)
  expect trial.caused == [Check { interval: 0, coil: 0, limit: :voltage }]
}

// The limits that the model finds exceeded in one plan, and not in the other.
fn model_only_in(plan: Plan, other: Plan) -> List<Check> {
  var found = List<Check>()
  for coil in 0..plan.coils.size {
    overheats_in = if model.overheats_in(other, coil) is none {
      model.overheats_in(plan, coil)
    } else {
      none
    }

    for interval in 0..plan.interval_count() {
      if model.is_over(plan, coil, interval) and not model.is_over(other, coil, interval) {
        found.push(Check { interval, coil, limit: :voltage })
      }

      if overheats_in == interval { found.push(Check { interval, coil, limit: :heat }) }
    }
  }

  found.sorted_by(check => check.interval)
}

test "the model agrees with what a stretch is said to cure and to cause" (seed: u32, extra: u16) {
  plan = each(random_plan(seed), large_plan(seed, 8, 16))
  interval = Int(seed) % plan.interval_count()
  trial = Trial(Report(plan), interval, extra)
  expect trial.cured == model_only_in(plan, plan.stretched(interval, extra))
  expect trial.caused == model_only_in(plan.stretched(interval, extra), plan)
}

test "the longest stretch of the largest plan doesn't overflow" {
  plan = largest(-3_599_000)
  expect Trial(Report(plan), 498, plan.room()).report.failures.size == 40 * 499 + 40
}
