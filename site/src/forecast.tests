import test_tabs { css, open_tab }
import ./samples { opposed, swinging }
import ./steps { cell, choose_failure, failures, forecast, length_box, open_with }

with test_tabs

test "a stretch that would overheat another coil says so first" {
  tab = open_tab("/")
  tab.type(length_box, "500")
  expect tab.texts(css(".forecast .danger")) == ["Puts PF1's heat, CS's heat over the limit."]
}

test "a coil that would only overheat sooner is neither cured nor newly failed" {
  tab = open_tab("/")
  tab.click(cell(6, 5))
  tab.type(length_box, "200")
  expect forecast(tab)[1..]
    == ["Causes no new failure.", "Makes worse: DIV's heat (1032.3 → 1189.1 kJ)."]
  tab.click("Stretch")
  expect failures(tab).has("DIV, 500 → 1700 ms, 1006.1 / 950 kJ")
}

test "a cure that makes a hot coil hotter warns of it last, with the figure that it then has" {
  tab = open_tab("/")
  choose_failure(tab, "404.7")
  worse = "Makes worse: DIV's heat (1032.3 → 1044.0 kJ)."
  expect forecast(tab)[2..] == ["Causes no new failure.", worse]
  expect tab.texts(css(".forecast .warning")) == [worse]
  tab.click("Stretch")
  tab.click("Heat")
  tab.click("Follow DIV")
  expect tab.texts(css(".reading"))[1] == "1044.0 kJ"
}

test "a voltage that gets worse is named by its old times, and one that eases isn't named" {
  sign = each(1, -1)
  tab = open_with(opposed(sign))
  tab.click(cell(1, 2))
  tab.type(length_box, "200")
  expect forecast(tab)[1..]
    == ["Causes no new failure.", "Makes worse: B's voltage in 100 → 200 ms (70.0 → 95.0 V)."]

  tab.click(cell(2, 2))
  tab.type(length_box, "20")
  expect forecast(tab) == [
    "B would peak at {F64(sign) * 54.5} V, and the shot would end at 220 ms.",
    "Causes no new failure.",
  ]
}

test "a voltage that gets worse between unequal limits keeps its signs" {
  (plan, lines) = each(
    (swinging(-8), "Makes worse: B's voltage in 100 → 200 ms (-10.0 → 15.0 V)."),
    (swinging(-5), ""),
  )
  tab = open_with(plan)
  tab.click(cell(1, 2))
  tab.type(length_box, "200")
  expect tab.is_visible("Causes no new failure.")
  expect tab.texts(css(".forecast .warning")).join("") == lines
}
