import ./samples { pair }

test "a forecast names four failures, and counts the rest" {
  failures =
    List.filled_by(6, index => Check { interval: index / 2, coil: index % 2, limit: :voltage })
  four = "A's voltage in 0 → 100 ms, B's voltage in 0 → 100 ms, "
    + "A's voltage in 100 → 400 ms, B's voltage in 100 → 400 ms"
  expect failure_names(pair(), failures[..4]) == four
  expect failure_names(pair(), failures) == "{four} and 2 more"
}
