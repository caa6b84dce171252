import test_tabs { css, open_tab }
import ./steps { cell, column_of, enter, problem, type_in }

with test_tabs

test "typing a current moves the blanks on either side of it" {
  tab = open_tab("/")
  expect column_of(tab, 3)[..6] == ["0", "1.25", "1.5", "0.6", "-2.25", "-6"]
  enter(tab, 2, 3, "3")
  expect column_of(tab, 3)[..6] == ["0", "2.5", "3", "1.92", "-1.5", "-6"]
  expect tab.texts(css("td:nth-child(4) .implied .figure")) == ["2.5", "1.92", "-1.5"]
}

test "the keys are a spreadsheet's" {
  tab = open_tab("/")
  tab.click(cell(1, 1))
  for key in ["1", "8", "enter", "1", "9", "tab", "7", "escape", "up", "delete"] { tab.press(key) }
  expect column_of(tab, 1)[..3] == ["0", "18", "19"]
  expect column_of(tab, 2)[..3] == ["0", "5", "6"]
  expect tab.is_focused(css("#sheet"))
}

test "a time that's out of order stays open to be corrected" {
  tab = open_tab("/")
  enter(tab, 3, 0, "250")
  expect problem(tab) == "Times must strictly increase, so 250 ms can't follow 250 ms."
  tab.type("Cell value", "249")
  tab.press("enter")
  expect column_of(tab, 0)[3] == "249" and problem(tab) == ""
}

test "leaving a cell keeps a good entry, and says that a bad one was dropped" {
  tab = open_tab("/")
  type_in(tab, 1, 1, "15")
  type_in(tab, 2, 1, "lots")
  tab.click(cell(0, 0))
  expect column_of(tab, 1)[..3] == ["0", "15", "20"]
  expect problem(tab) == "That entry wasn't kept. “lots” isn't a number such as -1250.5."
  expect not tab.is_visible("Cell value")
}

test "a time that's typed on the last line adds a row" {
  tab = open_tab("/")
  enter(tab, 9, 1, "4")
  expect problem(tab) == "A new row needs a time before it can have currents."
  tab.press("escape")
  enter(tab, 9, 0, "2500")
  expect column_of(tab, 0)[8..] == ["2200", "2500"]
}
