import test_tabs { css, open_tab }
import ./steps { cell, column_of, enter, failures, problem }

with test_tabs

test "an inserted row lies on the ramps that were there" {
  tab = open_tab("/")
  tab.click("Insert above")
  expect tab.texts(css("[id^=cell-3-] .figure")) == ["30", "15.5", "5", "1.05", "-0.3", "0"]
  expect failures(tab)[..2]
    == ["DIV, 0 → 30 ms, -282.0 / ±220 V", "DIV, 30 → 60 ms, -282.0 / ±220 V"]
  expect tab.is_focused(css("#sheet"))
}

test "a row can go before the first or after the last, but not inside one millisecond" {
  tab = open_tab("/")
  tab.click(cell(8, 0))
  tab.click("Insert below")
  tab.click(cell(0, 0))
  tab.click("Insert above")
  expect column_of(tab, 0)[0] == "-700" and column_of(tab, 0)[10] == "2300"
  enter(tab, 0, 0, "-601")
  tab.click("Insert above")
  expect problem(tab) == "There's no free millisecond there for another row."
}

test "a row above the first doesn't move a coil that started blank" {
  tab = open_tab("/")
  enter(tab, 0, 1, "")
  tab.click(cell(0, 1))
  tab.click("Insert above")
  expect column_of(tab, 0)[..3] == ["-700", "-600", "-100"]
  expect column_of(tab, 1)[..3] == ["0", "0", "20"]
}

test "selected rows are deleted, until only two are left" {
  tab = open_tab("/")
  tab.click(cell(2, 1))
  tab.press("ctrl+shift+down")
  tab.click("Delete rows")
  expect column_of(tab, 0) == ["-600", "-100"] and tab.is_disabled("Delete row")
  tab.click(cell(0, 1))
  tab.click("Delete row")
  expect column_of(tab, 0) == ["-600", "-100"] and problem(tab) != ""
}

test "a removed coil takes its currents and its pull with it" {
  tab = open_tab("/")
  tab.click("Couplings")
  tab.click(cell(1, 1))
  tab.click("Remove PF1")
  expect column_of(tab, 4) == ["1.6", "0.6", "0.3", "2.2"]
  expect failures(tab)[0] == "DIV, 0 → 60 ms, -252.0 / ±220 V"
}

test "a new coil has a name of its own, and disturbs nothing" {
  tab = open_tab("/")
  before = failures(tab)
  tab.click("Coils")
  enter(tab, 0, 0, "C6")
  tab.click("Add coil")
  expect column_of(tab, 0)[5] == "C7" and failures(tab) == before
}
