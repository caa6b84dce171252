import test_tabs { css, open_tab }
import ./steps {
  answer, cell, choose_failure, column_of, enter, failures, forecast, press_keys, problem, type_in,
}

with test_tabs

test "the example in README.md works as shown" {
  tab = open_tab("/")
  for button in ["New", "Blank machine", "New", "Example shot"] { tab.click(button) }
  expect tab.is_visible("3 limits exceeded")
  expect failures(tab)[0] == "DIV, 0 → 60 ms, -282.0 / ±220 V"
  choose_failure(tab, "-282.0")
  expect tab.texts(css(".source, .amount"))
    == ["CS", "-240.0", "PF1", "-30.0", "PF2", "-9.0", "PF3", "-3.0"]
  expect tab.texts(css(".working"))[0] == "1.6 mH × -150 kA/s"
  expect answer(tab) == "Yes. The shortest cure adds 18 ms, making it 78 ms long."
  expect forecast(tab)[0] == "DIV would peak at -218.7 V, and the shot would end at 2218 ms."
  expect forecast(tab).has("Causes no new failure.")
  tab.click("Stretch")
  expect column_of(tab, 0)[3..] == ["78", "268", "518", "1518", "1718", "2218"]
  expect tab.is_visible("2 limits exceeded")
}

test "typing a current moves the blanks on either side of it" {
  tab = open_tab("/")
  expect column_of(tab, 3)[..6] == ["0", "1.25", "1.5", "0.6", "-2.25", "-6"]
  enter(tab, 2, 3, "3")
  expect column_of(tab, 3)[..6] == ["0", "2.5", "3", "1.92", "-1.5", "-6"]
  expect tab.texts(css("td:nth-child(4) .implied .figure")) == ["2.5", "1.92", "-1.5"]
}

test "a time that's out of order stays open to be corrected" {
  tab = open_tab("/")
  enter(tab, 3, 0, "250")
  expect problem(tab) == "Times must strictly increase, so 250 ms can't follow 250 ms."
  tab.type("Cell value", "249")
  tab.press("enter")
  expect column_of(tab, 0)[3] == "249" and problem(tab) == ""
}

test "leaving a cell keeps a good entry, and says that a bad one was dropped" {
  tab = open_tab("/")
  type_in(tab, 1, 1, "15")
  type_in(tab, 2, 1, "lots")
  tab.click(cell(0, 0))
  expect column_of(tab, 1)[..3] == ["0", "15", "20"]
  expect tab.is_visible("That entry wasn't kept. “lots” isn't a number such as -1250.5.")
  expect not tab.is_visible("Cell value")
}

test "a time that's typed on the last line adds a row" {
  tab = open_tab("/")
  enter(tab, 9, 1, "4")
  expect problem(tab) == "A new row needs a time before it can have currents."
  tab.press("escape")
  enter(tab, 9, 0, "2500")
  expect column_of(tab, 0)[8..] == ["2200", "2500"]
}

test "failures are listed, and marked where their intervals end" {
  tab = open_tab("/")
  expect tab.is_visible("3 limits exceeded")
  expect failures(tab) == [
    "DIV, 0 → 60 ms, -282.0 / ±220 V",
    "PF3, 1500 → 1700 ms, 404.7 / ±330 V",
    "DIV, 1500 → 1700 ms, 965.6 / 950 kJ",
  ]
  expect tab.count(css("td .mark")) == 4
  expect tab.count(css("#cell-3-5 .mark-voltage, #cell-7-4 .mark-voltage")) == 2
  expect tab.count(css("#cell-7-5 .mark-heat, #cell-8-5 .mark-heat")) == 2
}

test "easing one coil's ramp clears its neighbor's failure" {
  tab = open_tab("/")
  enter(tab, 3, 1, "13.324")
  expect failures(tab)[0] == "DIV, 0 → 60 ms, -220.027 / ±220 V"
  enter(tab, 3, 1, "13.325")
  expect tab.is_visible("2 limits exceeded")
}

test "the calculated tables show both ends' voltages and the heat so far" {
  tab = open_tab("/")
  tab.click("Voltages")
  expect column_of(tab, 0)[2] == "0 → 60"
  expect column_of(tab, 1)[2] == "-1716.0 → -1797.0"
  expect tab.texts(css("td .over .figure")) == ["-282.0 → -282.0", "292.7 → 404.7"]
  tab.click("Heating")
  expect column_of(tab, 5)[3..] == ["0.0", "65.3", "849.3", "965.6", "1032.3"]
  expect tab.texts(css("td .over .figure")) == ["965.6", "1032.3"]
}

test "a calculated table can't be edited" {
  tab = open_tab("/")
  tab.click("Heating")
  tab.click(cell(1, 1))
  tab.press(each("5", "delete"))
  expect problem(tab) == "These figures are calculated. To change them, edit the currents."
  tab.click("Currents")
  expect problem(tab) == "" and column_of(tab, 1)[1..3] == ["20", "20"]
}

test "the cursor and the chosen failure follow each other" {
  tab = open_tab("/")
  expect tab.attribute(css(".current"), "id") == "cell-3-5"
  choose_failure(tab, "404.7")
  expect tab.attribute(css(".current"), "id") == "cell-7-4"
  tab.click(cell(7, 5))
  expect tab.texts(css(".failure[aria-pressed=true] b")) == ["965.6"]
}

test "the help opens and closes" {
  tab = open_tab("/")
  tab.click("How it works")
  expect tab.is_visible("Stretching")
  expect tab.has_text(css(".help"), "A blank lowest voltage is minus the highest")
  expect tab.has_text(css(".help"), "rounded up to a whole number of ticks")
  expect tab.has_text(css(".help"), "Tab leaves the table only from its very last cell")
  tab.press("escape")
  expect not tab.is_visible("Stretching")
}

test "every table fits a phone" {
  tab = open_tab("/")
  tab.resize(390, 800)
  for title in ["Currents", "Voltages", "Heating", "Coils", "Couplings"] {
    tab.click(title)
    expect not tab.overflows_horizontally(css("html"))
  }
}

test "random use never breaks the page" {
  set_time_limit(120s)
  open_tab("/").run_random_steps(120)
}

test "the cursor reaches the end of a long table, and an edit outlasts being scrolled away" {
  tab = open_tab("/")
  tab.click(cell(9, 0))
  tab.paste(css("#sheet"), List.filled_by(491, index => "{3000 + index}").join("\n"))
  press_keys(tab, "ctrl+end up 2")
  tab.scroll_by(css("#scroller"), 0.0, -20_000.0)
  tab.press("enter")
  expect tab.texts(css("#cell-499-5 .figure")) == ["2"]
  enter(tab, 500, 0, "9000")
  expect problem(tab) == "A plan has 1 to 40 coils and 2 to 500 times, with a cell for each."
}

test "a voltage's bar and its copy both go by the end that's further from zero" {
  tab = open_tab("/")
  tab.click("Voltages")
  tab.click(cell(7, 5))
  tab.press("ctrl+c")
  expect tab.copied()?.trim() == "102.5"
  filled = tab.bounding_box(css("#cell-2-1 .meter")).width / tab.bounding_box(cell(2, 1)).width
  expect (filled - 1797.0 / 2000.0).abs() < 0.01
}
