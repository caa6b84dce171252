import csv
import test_tabs { BrowserTab, css, open_tab }
import ./plan { Coil }
import ./samples { ramping }
import ./steps {
  answer, cell, choose_failure, chosen_cell, click_along, enter, failures, forecast, heading,
  length_box, open_file, open_with,
}
import ./units { Kiloamps }

with test_tabs

fn open_example(coil: Int, limits: Str) -> BrowserTab {
  tab = open_tab("/")
  tab.click("Coils")
  tab.click(cell(coil, 5))
  tab.paste(css("#sheet"), limits)
  tab.click("Currents")
  tab
}

// It's at 10 kA in the first row, and its supply carries up to 8.
fn starting_high(to: Kiloamps) -> Plan {
  plan = ramping(10, 5, (none, 300), 10, to)
  Plan([Coil { ..plan.coils[0], max_current: 8 }], plan.rows)
}

test "each typed current outside its range is listed by its time, and marked on its cell" {
  tab = open_example(0, "-15\t18")
  expect tab.is_visible("6 limits exceeded")
  expect failures(tab) == [
    "CS, at -100 ms, 20 / -15 to 18 kA",
    "CS, at 0 ms, 20 / -15 to 18 kA",
    "DIV, 0 → 60 ms, -282.0 / ±220 V",
    "CS, at 1500 ms, -16 / -15 to 18 kA",
    "PF3, 1500 → 1700 ms, 404.7 / ±330 V",
    "DIV, 1500 → 1700 ms, 965.6 / 950 kJ",
  ]
  expect tab.count(css("td .mark-current")) == 3
  expect tab.count(css(":is(#cell-1-1, #cell-2-1, #cell-6-1) .over .mark-current")) == 3
}

test "a current that's exactly at a limit passes" {
  expect failures(open_example(0, "-16\t20")).size == 3
}

test "a current failure has its limit and no cure, and a blank beside it isn't a failure" {
  tab = open_example(1, "0")
  expect failures(tab).size == 4 and failures(tab)[1] == "PF1, at 1500 ms, -2 / ≥ 0 kA"
  choose_failure(tab, "≥ 0 kA")
  expect tab.texts(css("#inspector h2, .reading")) == ["PF1, at 1500 ms", "-2 kA", "≥ 0 kA"]
  expect answer(tab).starts_with("No. No stretch cures it,")
  expect tab.attribute(css(".current"), "id") == "cell-6-2" and not tab.is_visible("Stretch")

  tab.click(cell(7, 2))
  tab.click(css("button", text: "Current"))
  expect tab.texts(css(".reading"))[0] == "-1.429 kA" and tab.count(css("#cell-7-2 .over")) == 0
  expect answer(tab).contains("This blank follows a typed current that's outside")
  tab.click("Follow CS")
  expect tab.texts(css(".reading, .answer"))
    == ["-11.429 kA", "no limit", "CS's current is within its range here."]

  for button in ["Save", "Results, for a spreadsheet (CSV)"] { tab.click(button) }
  rows = csv.rows(tab.downloads()[0].text(), ',').filter(row => row[0] == "PF1")
  expect rows.map(row => Text(row[10])).join(" ") == "ok ok ok ok ok over over over"
}

test "a stretch's forecast says nothing of a current failure, which is still there afterward" {
  (plain, limited) = (open_tab("/", browser: "other"), open_example(1, "0"))
  for tab in [plain, limited] { choose_failure(tab, "404.7") }
  expect limited.value(length_box) == "45"
  expect forecast(limited) == forecast(plain)
  limited.click("Stretch")
  expect failures(limited).size == 3 and failures(limited).has("PF1, at 1500 ms, -2 / ≥ 0 kA")
}

test "the first row's current can fail, and does again once it's been saved and opened" {
  tab = open_with(starting_high(5))
  for button in ["Save", "Plan, to open again (JSON)", "New", "Blank machine"] { tab.click(button) }
  open_file(tab, tab.downloads()[0].body)
  expect failures(tab) == ["A, at 0 ms, 10 / ≤ 8 kA"]
  expect tab.count(css("td .mark")) == 1 and tab.count(css("#cell-0-1.current .mark-current")) == 1
  expect tab.texts(css(".reading")) == ["10 kA", "≤ 8 kA"]
  tab.click("Coils")
  expect tab.texts(css("#sheet .figure")) == ["A", "10", "300", "1000", "8"]
  expect tab.texts(css("#sheet .implied")) == ["-300", "no limit"]
}

test "the first two rows are two failures, and each cell chooses its own" {
  tab = open_with(starting_high(9))
  for (line, figure) in [(1, "9"), (0, "10")] {
    tab.click(cell(line, 1))
    expect tab.texts(css(".failure[aria-pressed=true] b")) == [figure]
  }

  enter(tab, 0, 1, "")
  expect failures(tab) == ["A, at 200 ms, 9 / ≤ 8 kA", "A, 0 → 200 ms, 315.0 / ±300 V"]
}

test "an even range of current is written with ±, and a range of zero alone as 0" {
  tab = open_example(0, "-18\t18\n\t\n\t\n\t\n0\t0")
  expect tab.is_visible("7 limits exceeded")
  expect failures(tab).filter(failure => failure.ends_with("kA")) == [
    "CS, at -100 ms, 20 / ±18 kA",
    "CS, at 0 ms, 20 / ±18 kA",
    "DIV, at 500 ms, 7 / 0 kA",
    "DIV, at 1500 ms, 7 / 0 kA",
  ]
}

// CS starts at 5 kA and can carry 4, and that failure is chosen.
fn open_at_first_row_failure() -> BrowserTab {
  tab = open_example(0, "\t4")
  enter(tab, 0, 1, "5")
  choose_failure(tab, "at -600 ms")
  tab
}

test "Current stays on the first row, but after Voltage it goes to the end of the interval" {
  tab = open_at_first_row_failure()
  tab.click(css("button", text: "Current"))
  expect heading(tab) == "CS, at -600 ms"
  tab.click("Voltage")
  expect heading(tab) == "CS, -600 → -100 ms"
  expect tab.texts(css(".reading")) == ["433.2 V", "568.2 V"]
  tab.click(css("button", text: "Current"))
  expect heading(tab) == "CS, at -100 ms" and tab.texts(css(".reading")) == ["20 kA", "≤ 4 kA"]
}

test "following another coil stays on the first row, and a click on the chart leaves it" {
  tab = open_at_first_row_failure()
  tab.click("Follow PF1")
  expect heading(tab) == "PF1, at -600 ms" and tab.texts(css(".reading")) == ["0 kA", "no limit"]
  choose_failure(tab, "at -600 ms")
  click_along(tab, "Current", 0.5)
  expect heading(tab) == "CS, at 1500 ms" and tab.texts(css(".reading"))[0] == "-16 kA"
  expect chosen_cell(tab) == cell(6, 1)
}
