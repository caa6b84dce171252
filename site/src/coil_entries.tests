import test_tabs { css, open_tab }
import ./steps { cell, column_of, enter, failures, problem }

with test_tabs

test "a coil's name, resistance and limits each reach the verdicts" {
  tab = open_tab("/")
  tab.click("Coils")
  expect tab.texts(css("[id^=cell-4-] .figure")) == ["DIV", "16", "220", "950"]
  tab.click(cell(4, 0))
  tab.paste(css("#sheet"), "D1\t32\t282\t2000")
  expect failures(tab)
    == ["PF3, 1500 → 1700 ms, 404.7 / ±330 V", "D1, 1700 → 2200 ms, 2064.5 / 2000 kJ"]
  enter(tab, 3, 2, "405")
  enter(tab, 4, 3, "2065")
  expect tab.is_visible("Every ramp is within its limits") and failures(tab).is_empty()
}

test "a name that's blank or taken, or a rating out of range, is refused" {
  tab = open_tab("/")
  tab.click("Coils")
  for (column, text) in [(0, " "), (0, " CS"), (1, "-1"), (2, "0"), (3, ""), (3, "1e99")] {
    enter(tab, 4, column, text)
    expect problem(tab) != ""
    tab.press("escape")
  }

  expect tab.texts(css("[id^=cell-4-] .figure")) == ["DIV", "16", "220", "950"]
}

test "a coupling sets its mirror, and its sign counts" {
  tab = open_tab("/")
  tab.click("Couplings")
  enter(tab, 0, 5, "-1.6")
  expect column_of(tab, 1) == ["12", "2.1", "1.2", "0.8", "-1.6"]
  expect tab.texts(css(".reading")) == ["198.0 V", "198.0 V"]
}

test "a coupling table can be pasted whole, or as either triangle" {
  tab = open_tab("/")
  tab.click("Couplings")
  tab.paste(css("#sheet"), each("9\t1\n1\t3", "9\t1\n\t3", "9\t\n1\t3"))
  expect (column_of(tab, 1)[..2], column_of(tab, 2)[..2]) == (["9", "1"], ["1", "3"])
}

test "a pasted table that's lopsided, misordered or too long is refused" {
  tab = open_tab("/")
  tab.click("Couplings")
  tab.paste(css("#sheet"), "9\t1\n2\t3")
  expect problem(tab) == "The coupling of CS and PF1 has to be the same both ways."
  tab.paste(css("#sheet"), "1\n1\n1\n1\n1\n1")
  expect problem(tab) == "That has more rows than there are coils. Add the coils first."
  tab.click(cell(0, 0))
  tab.paste(css("#sheet"), "PF1\t3\t1\nCS\t1\t9")
  expect problem(tab) == "That row is for CS. To rename a coil, use the Coils table."
  expect column_of(tab, 1)[..2] == ["12", "2.1"]
}

test "a coupling that no real coils could have gets a warning" {
  tab = open_tab("/")
  tab.click("Couplings")
  enter(tab, 3, 2, "-6")
  expect tab.count(css(".doubt")) == 0
  enter(tab, 3, 2, "-6.1")
  expect tab.has_text(css(".doubt"), "PF1 and PF3")
}

test "a blank lowest voltage follows the highest, and a typed one doesn't" {
  tab = open_tab("/")
  tab.click("Coils")
  enter(tab, 4, 2, "282")
  expect tab.texts(css("#cell-4-4 .implied")) == ["-282"] and failures(tab).size == 2
  enter(tab, 4, 4, "-281.9994")
  enter(tab, 4, 2, "300")
  expect tab.texts(css("#cell-4-4 .figure")) == ["-281.999"] and failures(tab).size == 3
  enter(tab, 4, 4, "")
  expect tab.texts(css("#cell-4-4 .implied")) == ["-300"] and failures(tab).size == 2
}

const no_voltage =
  "CS's lowest and highest voltage can't both be 0. A blank lowest is minus the highest."

test "a range without zero is refused, and so is a voltage range of zero alone" {
  tab = open_tab("/")
  tab.click("Coils")
  for (column, text, why) in [
    (4, "5", "A range has to include zero, and a lowest voltage is from -1000000 to 0 V."),
    (4, "-1000001", "A range has to include zero, and a lowest voltage is from -1000000 to 0 V."),
    (4, "-0.0004", "-0.0004 is too small to keep. Check its unit, or type 0."),
    (2, "-5", "A range has to include zero, and a highest voltage is from 0 to 1000000 V."),
    (2, "0", no_voltage),
    (5, "1", "A range has to include zero, and a lowest current is from -20000 to 0 kA."),
    (6, "-1", "A range has to include zero, and a highest current is from 0 to 20000 kA."),
    (6, "20001", "A range has to include zero, and a highest current is from 0 to 20000 kA."),
  ] {
    enter(tab, 0, column, text)
    expect problem(tab) == why
    tab.press("escape")
  }

  expect tab.texts(css("[id^=cell-0-] .figure")) == ["CS", "9", "2000", "3200"]
  expect tab.is_disabled("Undo")
}

test "a pasted range is judged as a whole, and is one step to undo" {
  tab = open_tab("/")
  tab.click("Coils")
  tab.click(cell(0, 2))
  tab.paste(css("#sheet"), "0\t3200\t-2000")
  for text in ["", "0"] {
    enter(tab, 0, 4, text)
    expect problem(tab) == no_voltage
    tab.press("escape")
  }

  expect tab.texts(css("[id^=cell-0-] .figure")) == ["CS", "9", "0", "3200", "-2000"]
  tab.click("Undo")
  expect tab.texts(css("[id^=cell-0-] .figure")) == ["CS", "9", "2000", "3200"]
  expect tab.is_disabled("Undo")
}

test "current limits are rounded to the amp, may both be 0, and can be blanked" {
  tab = open_tab("/")
  tab.click("Coils")
  expect tab.texts(css("#sheet th"))[2..] == [
    "Highest voltage (V)",
    "Heat limit (kJ)",
    "Lowest voltage (V)",
    "Lowest current (kA)",
    "Highest current (kA)",
  ]

  tab.click(cell(0, 5))
  tab.paste(css("#sheet"), "-15.0004\t18.0006\n0\t0")
  expect (column_of(tab, 5), column_of(tab, 6)) == (["-15", "0"], ["18.001", "0"])
  tab.drag(cell(0, 4), cell(0, 6))
  tab.press("delete")
  expect tab.texts(css("[id^=cell-0-] .implied")) == ["-2000", "no limit", "no limit"]
}

test "all of a coil's ratings are in sight on a laptop" {
  tab = open_tab("/")
  tab.resize(1280, 800)
  tab.click("Coils")
  expect not tab.overflows_horizontally(css("#scroller"))
}

test "a refused name, resistance or limit gets its own reason" {
  tab = open_tab("/")
  tab.click("Coils")
  for (column, text, why) in [
    (1, "-1", "A resistance is from 0 to 100000 mΩ."),
    (1, "", "This cell needs a number."),
    (2, "", "This cell needs a number."),
    (3, "0", "A limit is above 0, up to 1e9 kJ."),
    (3, "1e99", "That number is far too large."),
    (0, " ", "A coil needs a short name, such as PF4."),
  ] {
    enter(tab, 4, column, text)
    expect problem(tab) == why
    tab.press("escape")
  }

  expect tab.is_disabled("Undo")
}

test "a paste can't run past the last rating, and a copied row keeps its blanks" {
  tab = open_tab("/")
  tab.click("Coils")
  tab.click(cell(0, 5))
  tab.paste(css("#sheet"), "-15\t18\t1")
  expect problem(tab) == "That has more columns than fit here, so nothing was pasted."
  expect tab.is_disabled("Undo")
  tab.drag(cell(1, 0), cell(1, 6))
  tab.press("ctrl+c")
  expect tab.copied() == "PF1\t7\t600\t150\t\t\t\r\n"
}
