import ./samples { pair, random_plan, rated }

test "a saved plan reads back the same, blanks and all" (seed: u32) {
  plan = each(random_plan(seed), rated(random_plan(seed), seed))
  expect read_plan(plan_file(plan)) == plan
}

test "a file can't get round the rules" {
  good = json.encode(Saved(pair()))
  (part, damaged) = each(
    (`"time":400`, `"time":100`),
    (`"time":400`, `"time":400.5`),
    ("250.000", "0"),
    ("250.000", `250,"min_voltage":5`),
    ("250.000", `0,"min_voltage":0`),
    (",null", ""),
    ("rows", "lines"),
    ("[2.000000", "[-2"),
  )
  expect read_plan(good.replace(part, damaged)) fails Mistake { .. }
}

test "the results have each coil's figures and verdicts" {
  lines = csv.rows(results_file(pair(), Report(pair())), ',').map(row => row.join(","))
  expect lines.size == 7
  expect lines[1] == "A,0,100,0,10,190,290,33.333,over,ok"
  expect lines[6] == "B,400,600,-8,-8,-65,-65,106.667,ok,over"
}
