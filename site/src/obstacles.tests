import test_tabs
import ./plan { Plan, Row }
import ./samples { ramping }
import ./steps { answer, failures, open_with }

with test_tabs

const reversal = "The supply can't reverse its voltage as this ramp needs."
const past_hour = "Nothing cures it before the shot would run past one hour."

fn takes(volts: Str) -> Text { "However slow the ramp, resistance alone takes {volts} V." }

test "a supply that can't reverse its voltage can't bring its current to zero" {
  (plan, failure) = each(
    (ramping(10, 5, (0, 300), 10, 0), "A, 0 → 200 ms, -250.0 / 0 to 300 V"),
    (ramping(10, 5, (-300, 0), -10, 0), "A, 0 → 200 ms, 250.0 / -300 to 0 V"),
  )
  tab = open_with(plan)
  expect failures(tab) == [failure] and answer(tab) == "No. {reversal}"
}

test "resistance is blamed where it's outside the range, or at a limit other than 0" {
  expect answer(open_with(ramping(30, 1, (-20, 279), 10, 0)))
    == "No. {takes("300.0")} Lower the current."
  expect answer(open_with(ramping(10, 1, (-20, 300), 0, -2)))
    == "No. {takes("-20")} Lower the current."
  expect answer(open_with(ramping(10, 1, (none, 20), 0, -3)))
    == "No. {takes("30.0")} Lower the current."
}

test "the resistance that's named is the one that's furthest outside, and not the larger" {
  expect answer(open_with(ramping(10, 1, (-20, 90), 10, -5)))
    == "No. {takes("-50.0")} Lower the current."
}

test "a current on the wrong side of a one-way supply has both reasons, and no advice to lower it" {
  expect answer(open_with(ramping(10, 1, (0, 300), -5, -5))) == "No. {reversal} {takes("-50.0")}"
}

test "resistance that's just at its limit isn't blamed for a ramp that needs a reversal" {
  expect answer(open_with(ramping(10, 5, (0, 100), 10, 0))) == "No. {reversal}"
}

test "no current at a limit of 0 is blamed for a cure that wouldn't fit in the hour" {
  late = Row { time: 3_599_990, currents: [none] }
  (rising, falling) = (ramping(10, 5, (0, 300), 0, 10), ramping(10, 5, (0, 300), 10, 5))
  expect answer(open_with(Plan(rising.coils, rising.rows + [late]))) == "No. {past_hour}"
  expect answer(open_with(Plan(falling.coils, falling.rows + [late])))
    == "No. {reversal} {past_hour}"
}
