import test_tabs { BrowserTab, css, open_tab }
import ./samples { largest }
import ./steps { answer, column_of, failures, forecast, length_box, open_with, set_tick }

with test_tabs

fn typed_currents(tab: BrowserTab) -> List<Text> {
  tab.texts(css(".value:not(.implied) > .figure"))
}

test "the offered stretch cures the failure, shifts later times and keeps typed currents" {
  tab = open_tab("/")
  before = typed_currents(tab)

  // 16380 ÷ 78 + 4500 ÷ 518 is 218.7, and a millisecond less gives 221.4.
  expect answer(tab) == "Yes. The shortest cure adds 18 ms, making it 78 ms long."
  expect forecast(tab) == [
    "DIV would peak at -218.7 V, and the shot would end at 2218 ms.",
    "Cures DIV's voltage in 0 → 60 ms.",
    "Causes no new failure.",
  ]

  tab.click("Stretch")
  expect column_of(tab, 0) == ["-600", "-100", "0", "78", "268", "518", "1518", "1718", "2218"]
  expect typed_currents(tab) == before and before.size == 34
  expect tab.texts(css(".reading")) == ["-218.7 V", "-218.7 V"]
  expect failures(tab).size == 2 and tab.is_disabled("Stretch")
}

test "a millisecond less isn't called a cure, and leaves one more to add" {
  tab = open_tab("/")
  tab.type(length_box, "17")
  expect forecast(tab)
    == ["DIV would peak at -221.4 V, and the shot would end at 2217 ms.", "Causes no new failure."]
  tab.press("enter")
  expect column_of(tab, 0)[3] == "77" and tab.value(length_box) == "1"
}

// The proofs and the other tests of this plan don't run the page's own JavaScript.
test "the largest plan is checked, searched and forecast in the browser" {
  set_time_limit(120s)
  tab = open_with(largest(3_599_000))
  expect tab.texts(css("#verdict")) == ["20,000 limits exceeded"]
  expect answer(tab)
    == "No. However slow the ramp, resistance alone takes 2000000000.0 V. Lower the current."
  tab.type(length_box, "1000")

  // 100 Ω × (20 MA)² ÷ 3, for 7199 s and then for 7200 s.
  heats = List.filled_by(4, coil => "C{coil}'s heat (95986666666666672.0 → 96000000000000000.0 kJ)")
  expect forecast(tab)[1..]
    == ["Causes no new failure.", "Makes worse: {heats.join(", ")} and 36 more."]
}

test "the tick's box is in line with Stretch on a laptop, and both fit a phone" {
  tab = open_tab("/")
  set_tick(tab, "1000")
  tab.resize(1280, 800)
  expect (tab.bounding_box(css("label.tick")).y - tab.bounding_box("Stretch").y).abs() < 2.0
  tab.resize(360, 800)
  (button, row) = (tab.bounding_box("Stretch"), tab.bounding_box(css(".answer")))
  expect button.x + button.width <= row.x + row.width + 0.5
}
