import test_tabs { css, open_tab }
import ./steps { cell, column_of, enter, failures, problem }

with test_tabs

test "a coil's name, resistance and limits each reach the verdicts" {
  tab = open_tab("/")
  tab.click("Coils")
  expect tab.texts(css("[id^=cell-4-] .figure")) == ["DIV", "16", "220", "950"]
  tab.click(cell(4, 0))
  tab.paste(css("#sheet"), "D1\t32\t282\t2000")
  expect failures(tab)
    == ["PF3, 1500 → 1700 ms, 404.7 / ±330 V", "D1, 1700 → 2200 ms, 2064.5 / 2000 kJ"]
  enter(tab, 3, 2, "405")
  enter(tab, 4, 3, "2065")
  expect tab.is_visible("Every ramp is within its limits") and failures(tab).is_empty()
}

test "a name that's blank or taken, or a rating out of range, is refused" {
  tab = open_tab("/")
  tab.click("Coils")
  for (column, text) in [(0, " "), (0, " CS"), (1, "-1"), (2, "0"), (3, ""), (3, "1e99")] {
    enter(tab, 4, column, text)
    expect problem(tab) != ""
    tab.press("escape")
  }

  expect tab.texts(css("[id^=cell-4-] .figure")) == ["DIV", "16", "220", "950"]
}

test "a coupling sets its mirror, and its sign counts" {
  tab = open_tab("/")
  tab.click("Couplings")
  enter(tab, 0, 5, "-1.6")
  expect column_of(tab, 1) == ["12", "2.1", "1.2", "0.8", "-1.6"]
  expect tab.texts(css(".reading")) == ["198.0 V", "198.0 V"]
}

test "a coupling table can be pasted whole, or as either triangle" {
  tab = open_tab("/")
  tab.click("Couplings")
  tab.paste(css("#sheet"), each("9\t1\n1\t3", "9\t1\n\t3", "9\t\n1\t3"))
  expect (column_of(tab, 1)[..2], column_of(tab, 2)[..2]) == (["9", "1"], ["1", "3"])
}

test "a pasted table that's lopsided, misordered or too long is refused" {
  tab = open_tab("/")
  tab.click("Couplings")
  tab.paste(css("#sheet"), "9\t1\n2\t3")
  expect problem(tab) == "The coupling of CS and PF1 has to be the same both ways."
  tab.paste(css("#sheet"), "1\n1\n1\n1\n1\n1")
  expect problem(tab) == "That has more rows than there are coils. Add the coils first."
  tab.click(cell(0, 0))
  tab.paste(css("#sheet"), "PF1\t3\t1\nCS\t1\t9")
  expect problem(tab) == "That row is for CS. To rename a coil, use the Coils table."
  expect column_of(tab, 1)[..2] == ["12", "2.1"]
}

test "a coupling that no real coils could have gets a warning" {
  tab = open_tab("/")
  tab.click("Couplings")
  enter(tab, 3, 2, "-6")
  expect tab.count(css(".doubt")) == 0
  enter(tab, 3, 2, "-6.1")
  expect tab.has_text(css(".doubt"), "PF1 and PF3")
}
