import test_tabs { open_tab }
import ./plan { Coil, Plan, Row }
import ./samples { balanced, single }
import ./steps { answer, cell, enter, length_box, links, open_with, set_tick }
import ./units { Millihenries }

with test_tabs

test "no stretch is offered for a current that the supply can't even hold" {
  tab = open_tab("/")
  enter(tab, 5, 5, "20")
  tab.click(cell(5, 5))
  expect answer(tab)
    == "No. However slow the ramp, resistance alone takes 320.0 V. Lower the current."
  expect tab.is_disabled("Stretch")
}

test "a cure that wouldn't fit in the hour isn't offered" {
  tab = open_tab("/")
  enter(tab, 8, 0, each("3599983", "3600000"))
  tab.click(cell(3, 5))
  expect answer(tab) == "No. Nothing cures it before the shot would run past one hour."
}

test "a search that was cut off doesn't answer no" {
  tab = open_with(balanced())
  expect answer(tab).starts_with("Not by up to ")
}

test "nothing is offered if every cure falls between two ticks" {
  // Only 1,900 ms will do.
  tab = open_with(single([(0, 200), (100, 0)]))
  set_tick(tab, "30")
  expect answer(tab)
    == "No. In ticks of 30 ms, every stretch is too short or too long. There's a cure with a tick of 1 ms."
  expect tab.value(length_box) == "" and tab.is_disabled("Stretch") and links(tab).is_empty()
}

test "a cure isn't offered if rounding it up would run past the hour" {
  tab = open_tab("/")
  enter(tab, 8, 0, "3599981")
  tab.click(cell(3, 5))
  set_tick(tab, "19")
  expect tab.value(length_box) == "19"
  set_tick(tab, "10")
  expect answer(tab)
    == "No. In ticks of 10 ms, nothing cures it before the shot would run past one hour. There's a cure with a tick of 1 ms."
  expect tab.value(length_box) == "" and tab.is_disabled("Stretch")
}

test "a search in ticks that was cut off doesn't answer no" {
  // R·I takes all of A's voltage, and B's and C's pulls nearly cancel. With D's, they bring A
  // within its range until 400 ms is added, and leave it just over from then on.
  couplings: List<Millihenries> = [1000, 1000, 1000, 1000]
  coil = Coil { name: "A", resistance: 10, max_voltage: 100, max_heat: 1000, couplings }
  coils = ["A", "B", "C", "D"].map(name => Coil { ..coil, name })
  tab = open_with(Plan(coils, [
    Row { time: 0, currents: [10, 0, 0, 0] },
    Row { time: 100, currents: [10, -1000, 990, none] },
    Row { time: 101, currents: [10, -1000, 990, 10.02] },
  ]))

  expect answer(tab).starts_with("Yes.")
  set_tick(tab, "500")
  expect answer(tab).starts_with("Not by up to ")
  expect answer(tab).ends_with(
    "00 ms. In ticks of 500 ms, the search stopped there, since the pulls on this coil nearly cancel. There's a cure with a tick of 1 ms."
  )
}

test "a failure that no stretch cures has the same reason, whatever the tick" {
  tab = open_with(single([(0, 0), (100, 100)]))
  set_tick(tab, "7")
  expect answer(tab)
    == "No. However slow the ramp, resistance alone takes 100 V. Lower the current."
}
