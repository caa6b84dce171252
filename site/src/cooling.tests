import ./model
import ./samples { large_plan, largest, random_plan }

test "the model agrees that the scale is cool enough, and that the next one isn't" (seed: u32) {
  plan = each(random_plan(seed), large_plan(seed, 3, 40))
  for coil in 0..plan.coils.size {
    if model.overheats_in(plan, coil) is none { continue }
    scale = cool_scale(plan, coil)
    expect model.overheats_in(plan.scaled(coil, scale), coil) is none
    expect model.overheats_in(plan.scaled(coil, scale + 1), coil) is not none
  }
}

test "the search doesn't overflow on the largest plan" {
  expect cool_scale(largest(3_600_000), 39) == 0
}
