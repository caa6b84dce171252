import test_tabs { css, open_tab }
import ./plan { Plan, Row }
import ./samples { ramping }
import ./steps {
  answer, cell, choose_failure, column_of, enter, failures, forecast, length_box, links, open_with,
  open_with_weaker_cs, press_keys, set_tick, tick_box,
}

with test_tabs

test "a cure is rounded up to the tick, which Undo leaves alone" {
  tab = open_tab("/")
  expect tab.value(tick_box) == "1"
  set_tick(tab, "10")
  expect tab.is_disabled("Undo")
  expect answer(tab)
    == "Yes. In ticks of 10 ms, the shortest cure adds 20 ms, making it 80 ms long."
  expect tab.value(length_box) == "20"
  expect forecast(tab)[0] == "DIV would peak at -213.4 V, and the shot would end at 2220 ms."
  tab.click("Stretch")
  expect column_of(tab, 0) == ["-600", "-100", "0", "80", "270", "520", "1520", "1720", "2220"]
  tab.click("Undo")
  expect column_of(tab, 0) == ["-600", "-100", "0", "60", "250", "500", "1500", "1700", "2200"]
  expect (tab.value(tick_box), tab.value(length_box)) == ("10", "20")
}

test "the tick is the same for every failure, and a cure that's on it stays as it is" {
  tab = open_tab("/")
  set_tick(tab, "10")
  choose_failure(tab, "404.7")
  expect tab.value(length_box) == "50"
  expect forecast(tab)[0] == "PF3 would peak at 323.2 V, and the shot would end at 2250 ms."
  expect forecast(tab).has("Makes worse: DIV's heat (1032.3 → 1045.3 kJ).")
  set_tick(tab, "15")
  expect tab.value(length_box) == "45"
  set_tick(tab, "1")
  expect answer(tab) == "Yes. The shortest cure adds 45 ms, making it 245 ms long."
}

test "the length for every supply is rounded too, and left out if it's then the coil's own" {
  tab = open_with_weaker_cs()
  set_tick(tab, "10")
  expect tab.value(length_box) == "20"
    and links(tab) == ["Try 30 ms, which suits every supply here"]
  set_tick(tab, "50")
  expect tab.value(length_box) == "50" and links(tab).is_empty()
}

test "it's the added time that's rounded, though the interval is off the tick" {
  coils = ramping(0, 1, (none, 100), 0, 10).coils
  tab = open_with(Plan(coils, [Row { time: 0, currents: [0] }, Row { time: 63, currents: [10] }]))
  expect tab.value(length_box) == "37"
  set_tick(tab, "10")
  expect answer(tab)
    == "Yes. In ticks of 10 ms, the shortest cure adds 40 ms, making it 103 ms long."
  expect forecast(tab)[0] == "A would peak at 97.1 V, and the shot would end at 103 ms."
}

test "the curve's dot follows the rounded cure, and a length that's picked there isn't rounded" {
  tab = open_tab("/")
  set_tick(tab, "10")

  // The curve runs to 60 ms.
  (curve, dot) = (tab.bounding_box(css(".curve .drawing")), tab.bounding_box(css(".tried")))
  expect ((dot.x + dot.width / 2.0 - curve.x) / curve.width * 60.0 - 20.0).abs() < 0.5
  tab.point_at(css(".curve .drawing"), curve.width * 33.0 / 60.0, 20.0)
  tab.pointer_down()
  tab.pointer_up()
  expect tab.value(length_box) == "33"
  set_tick(tab, "50")
  expect tab.value(length_box) == "33"
}

test "anything but a whole number from 1 to 1000 is refused, and the tick stays" {
  why = "A tick is a whole number of milliseconds, from 1 to 1000. It's still 10 ms."
  tab = open_tab("/")
  set_tick(tab, "10")
  for text in ["0", "-10", "2.5", "1001", "ten", "", "99999999999999999999"] {
    set_tick(tab, text)
    expect tab.is_visible(why) and (tab.value(tick_box), tab.value(length_box)) == ("10", "20")
  }

  set_tick(tab, " 1000 ")
  expect not tab.is_visible(why)
    and (tab.value(tick_box), tab.value(length_box)) == ("1000", "1000")
}

test "a half-typed tick is kept or refused on leaving its box, and dropped by Escape" {
  tab = open_tab("/")
  tab.type(tick_box, "10")
  expect tab.value(length_box) == "18"
  tab.press("tab")
  expect tab.value(length_box) == "20"

  tab.focus(tick_box)
  press_keys(tab, "end 0 1")
  expect tab.value(tick_box) == "1001"
  tab.click("Heat")
  expect tab.has_text(css(".toast"), "That entry wasn't kept. A tick is a whole number")
  tab.click("Voltage")
  tab.type(tick_box, "50")
  press_keys(tab, "escape tab")
  expect (tab.value(tick_box), tab.value(length_box)) == ("10", "20")
}

test "the tick outlasts a reload and New, and is in no file" {
  tab = open_tab("/")
  for text in ["1", "10"] {
    set_tick(tab, text)
    for button in ["Save", "Plan, to open again (JSON)"] { tab.click(button) }
  }

  expect tab.downloads()[0].text() == tab.downloads()[1].text()
  tab.reload()
  expect (tab.value(tick_box), tab.value(length_box)) == ("10", "20")
  for button in ["New", "Blank machine"] { tab.click(button) }
  expect tab.value(tick_box) == "10"
}

test "changing the tick changes no time, current or failure, and leaves Redo" {
  tab = open_tab("/")
  enter(tab, 3, 0, "63")
  enter(tab, 3, 0, "61")
  tab.click("Undo")
  tab.click(cell(3, 5))
  before = (tab.stored(:unsent, "plan"), tab.texts(css("#sheet .figure")), failures(tab))
  for text in ["10", "7", "1000", "1"] {
    set_tick(tab, text)
    expect (tab.stored(:unsent, "plan"), tab.texts(css("#sheet .figure")), failures(tab)) == before
  }

  tab.click("Redo")
  expect column_of(tab, 0)[3] == "61"
}

test "tabs share the tick, and one that's half typed outlasts another tab's" {
  (first, second) = (open_tab("/"), open_tab("/"))
  first.type(tick_box, "50")
  set_tick(second, "10")
  expect (first.value(tick_box), first.value(length_box)) == ("50", "20")
  first.press_in(tick_box, "enter")
  expect (second.value(tick_box), second.value(length_box)) == ("50", "50")
}

test "a saved tick that can't be read counts as 1" {
  tab = open_tab("/")
  tab.store(:local, "tick", each("0", "1001", "ten"))
  tab.reload()
  expect (tab.value(tick_box), tab.value(length_box)) == ("1", "18")
}

test "a tick that Enter refused is explained until its box is left, and gets no toast" {
  why = "A tick is a whole number of milliseconds, from 1 to 1000. It's still 1 ms."
  tab = open_tab("/")
  set_tick(tab, "2.5")
  expect tab.texts(css("#inspector [role=alert]")) == [why] and tab.value(tick_box) == "1"
  tab.press("tab")
  expect not tab.has_text(css("body"), why) and tab.count(css(".toast")) == 0
}
