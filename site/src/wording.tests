import ./samples { pair }

test "a forecast names four failures, and counts the rest" {
  failures =
    List.filled_by(6, index => Check { interval: index / 2, coil: index % 2, limit: :voltage })
  four = "A's voltage in 0 → 100 ms, B's voltage in 0 → 100 ms, "
    + "A's voltage in 100 → 400 ms, B's voltage in 100 → 400 ms"
  expect failure_names(pair(), failures[..4]) == four
  expect failure_names(pair(), failures) == "{four} and 2 more"
}

test "failures that get worse have their sizes, and are counted after four too" {
  failures =
    List.filled_by(5, index => Check { interval: index / 2, coil: index % 2, limit: :voltage })
  (before, after) = (Report(pair()), Report(pair().stretched(0, 100)))
  named = worsened_names(before, after, failures[..4])
  expect named.starts_with("A's voltage in 0 → 100 ms (290.0 → 192.0 V), B's voltage in ")
  expect named.split_text(" V)").list().size == 5
  expect worsened_names(before, after, failures) == "{named} and 1 more"
}
