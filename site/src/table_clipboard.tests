import test_tabs { css, open_tab }
import ./steps { cell, column_of, press_keys, problem, type_in }

with test_tabs

test "a block is copied with its blanks still blank" {
  tab = open_tab("/")
  tab.click(cell(3, 0))
  press_keys(tab, "shift+right shift+right shift+down ctrl+c")
  expect tab.copied() == "60\t11\t4\r\n250\t2\t\r\n"
}

test "a block that's dragged out is filled by one value, and cleared by Delete" {
  tab = open_tab("/")
  tab.drag(cell(1, 1), cell(2, 2))
  tab.hover(cell(5, 5))
  tab.paste(css("#sheet"), "3")
  expect (column_of(tab, 1)[..4], column_of(tab, 2)[..4])
    == (["0", "3", "3", "11"], ["0", "3", "3", "4"])
  tab.press("delete")
  expect column_of(tab, 1)[..4] == ["0", "8.333", "10", "11"]
}

test "a paste that runs past the last row adds rows" {
  tab = open_tab("/")
  tab.click(cell(8, 0))
  tab.paste(css("#sheet"), "2000\t1\r\n2100\t\r\n2400\t5\r\n")
  expect column_of(tab, 0)[8..] == ["2000", "2100", "2400"]
  expect column_of(tab, 1)[8..] == ["1", "2", "5"]
}

test "a paste that's too wide, or has a bad cell, changes nothing" {
  tab = open_tab("/")
  before = tab.texts(css(".figure"))
  tab.click(cell(1, 4))
  tab.paste(css("#sheet"), each("1\t2\t3", "1\t2\n3\tx"))
  expect tab.texts(css(".figure")) == before and problem(tab) != ""
}

test "a block that's pasted into an open cell still goes to the table" {
  tab = open_tab("/")
  tab.double_click(cell(1, 1))
  tab.paste("Cell value", "1\n2")
  expect column_of(tab, 1)[..4] == ["0", "1", "2", "11"] and not tab.is_visible("Cell value")
}

test "a negative current that's copied can be pasted into an open cell" {
  tab = open_tab("/")
  tab.click(cell(5, 1))
  tab.press("ctrl+c")
  tab.double_click(cell(4, 3))
  tab.paste("Cell value", tab.copied() else "")
  tab.press("enter")
  expect column_of(tab, 3)[4] == "-5"
}

test "whatever a cell holds, its copy goes into an open cell as the same text" {
  set_time_limit(120s)
  tab = open_tab("/")
  tab.click("Coils")
  for text in ["5", "-1.5", "+U", "=U", "@U", `12" coil`, `"U"`, "U, L; V", "Ω₁"] {
    type_in(tab, 0, 0, text)
    press_keys(tab, "enter up ctrl+c")
    type_in(tab, 2, 0, "«»")
    tab.press("left")
    tab.paste("Cell value", tab.copied() else "")
    tab.press("!")
    expect tab.value("Cell value") == "«{text}!»"
    tab.press("escape")
  }
}
