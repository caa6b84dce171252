import ./samples { pair }

test "a time that ties with the one before it, or is earlier, is refused" {
  time: Time = each(100, 99, -5)
  var rows = pair().rows
  rows[2].time = time
  expect Plan(pair().coils, rows) fails Refusal.out_of_order(100, _)
}

test "a coupling has to be the same both ways" {
  var coils = pair().coils
  coils[0].couplings[1] = -0.5
  expect Plan(coils, pair().rows) fails Refusal.not_mirrored("A", "B")
}

test "a mutual inductance may be negative, but a coil's own can't" {
  var coils = pair().coils
  coils[0].couplings = [0, -0.5]
  coils[1].couplings[0] = -0.5
  expect Plan(coils, pair().rows) succeeds
  coils[1].couplings[1] = -0.000001
  expect Plan(coils, pair().rows) fails Refusal.negative_inductance("B")
}

test "a plan needs a coil, two times and a place for every current" {
  expect Plan([], []) fails Refusal.misshapen
  expect Plan(pair().coils, pair().rows[..1]) fails Refusal.misshapen
  expect Plan(
    pair().coils,
    pair().rows + [Row { time: 700, currents: [1] }],
  ) fails Refusal.misshapen
}

test "a stretch moves the later times together, and leaves blanks blank" {
  longer = pair().stretched(1, 25)
  expect longer.rows.map(row => row.time) == [0, 100, 425, 625]
  expect longer.rows.map(row => row.currents) == pair().rows.map(row => row.currents)
}

test "the longest stretch ends the plan at one hour" {
  expect pair().stretched(0, pair().room()).rows[3].time == 3_600_000
}
