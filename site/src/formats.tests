import ./model
import ./samples { pair, random_plan, rated, single }
import ./units { Thousandths }

test "a saved plan reads back the same, blanks and all" (seed: u32) {
  plan = each(random_plan(seed), rated(random_plan(seed), seed))
  expect read_plan(plan_file(plan)) == plan
}

test "a file can't get round the rules" {
  good = json.encode(Saved(pair()))
  (part, damaged) = each(
    (`"time":400`, `"time":100`),
    (`"time":400`, `"time":400.5`),
    ("250.000", "0"),
    ("250.000", `250,"min_voltage":5`),
    ("250.000", `0,"min_voltage":0`),
    ("250.000", `250,"min_current":1`),
    ("250.000", `250,"max_current":-1`),
    ("250.000", `250,"max_current":1.0001`),
    (",null", ""),
    ("rows", "lines"),
    ("[2.000000", "[-2"),
  )
  expect read_plan(good.replace(part, damaged)) fails Mistake { .. }
}

test "the results have each coil's figures and verdicts" {
  lines = csv.rows(results_file(pair(), Report(pair())), ',').map(row => row.join(","))
  expect lines.size == 7
  expect lines[1] == "A,0,100,0,10,190,290,33.333,over,ok,ok"
  expect lines[6] == "B,400,600,-8,-8,-65,-65,106.667,ok,over,ok"
}

fn current_verdicts(plan: Plan) -> List<Text> {
  csv.rows(results_file(plan, Report(plan)), ',').map(row => Text(row[row.size - 1]))
}

test "a blank that's a third of an amp outside its range is over, and one at the limit isn't" {
  for (last, verdict) in [(Thousandths(3), "ok"), (3.001, "over")] {
    plan = single([(0, 0), (100, none), (300, last)])
    limited = Plan([Coil { ..plan.coils[0], max_current: 1 }], plan.rows)
    expect current_verdicts(limited) == ["current", verdict, "over"]
  }
}

test "the results' verdicts on currents agree with the model" (seed: u32) {
  plan = rated(random_plan(seed), seed)
  for line, verdict in current_verdicts(plan)[1..] {
    (coil, interval) = (line / plan.interval_count(), line % plan.interval_count())
    ends = plan.rows[interval..interval + 2]
    expect (verdict == "over")
      == ends.any(row => model.is_current_outside(plan, coil, F64(row.time)))
  }
}
