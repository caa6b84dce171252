import ./model { is_near }
import ./samples { pair, random_plan, single }
import ./units { Kiloamps }

test "a row above the first leaves a coil that started blank at zero there" {
  plan = with_row_at(single([(0, none), (100, 10)]), 0)
  expect plan == single([(-100, none), (0, 0), (100, 10)])
}

test "a row above the first types no zero where the blank would stay at zero anyway" {
  later: Kiloamps? = each(none, some(0))
  plan = with_row_at(single([(0, none), (100, later)]), 0)
  expect plan == single([(-100, none), (0, none), (100, later)])
}

test "a row above a typed first row starts the coil from zero" {
  plan = with_row_at(single([(0, 4), (100, 10)]), 0)
  expect plan == single([(-100, none), (0, 4), (100, 10)])
}

test "a row goes halfway between two others, or a step beyond the last" {
  expect with_row_at(pair(), 2).rows.map(row => row.time) == [0, 100, 250, 400, 600]
  expect with_row_at(pair(), 4).rows.map(row => row.time) == [0, 100, 400, 600, 700]
}

test "the model agrees that a new row moves no current, wherever it goes" (seed: u32) {
  plan = random_plan(seed)
  for place in 0..=plan.rows.size {
    if 0 < place < plan.rows.size and plan.length(place - 1) == 1 {
      expect with_row_at(plan, place) fails Mistake { .. }
      continue
    }

    longer = with_row_at(plan, place)
    for coil in 0..plan.coils.size {
      for row in plan.rows {
        time = F64(row.time)
        expect is_near(model.amps(longer, coil, time), model.amps(plan, coil, time))
      }
    }
  }
}
