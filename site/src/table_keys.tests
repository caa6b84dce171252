import test_tabs { css, open_tab }
import ./steps { cell, chosen_cell, column_of, is_in_table, press_keys, row_of, tick_box }

with test_tabs

test "the keys are a spreadsheet's" {
  tab = open_tab("/")
  tab.click(cell(1, 1))
  press_keys(tab, "1 8 enter 1 9 tab 7 escape up delete")
  expect column_of(tab, 1)[..3] == ["0", "18", "19"]
  expect column_of(tab, 2)[..3] == ["0", "5", "6"]
  expect tab.is_focused(css("#sheet"))
}

// A test's tab has neither Caps Lock nor another layout, so these events are made by hand.
test "Ctrl+C and Ctrl+A work with Caps Lock on, or on a Russian keyboard" {
  (key, code, letter) = each(("C", "KeyC", "c"), ("A", "KeyA", "a"), ("ф", "KeyA", "a"))
  expect is_shortcut(KeyEvent { key, code, ctrl: true }, letter)
  expect not is_shortcut(KeyEvent { key, code }, letter)
}

test "Tab passes a cell that's left alone, and goes on to the next row" {
  tab = open_tab("/")
  tab.click(cell(5, 1))
  press_keys(tab, "5 tab tab 6 enter")
  expect row_of(tab, 5) == ["5", "1", "6", "-7", "7"]
  tab.click(cell(5, 5))
  press_keys(tab, "6 tab tab - 1 5 enter")
  expect (row_of(tab, 5)[4], column_of(tab, 0)[6], row_of(tab, 6)[0]) == ("6", "1500", "-15")
  tab.click(cell(6, 0))
  tab.press("shift+tab")
  expect chosen_cell(tab) == cell(5, 5) and is_in_table(tab)
  press_keys(tab, "escape tab")
  expect not is_in_table(tab)
}

test "a new row with a blank is typed whole, and none of it reaches the tick" {
  tab = open_tab("/")
  for button in ["New", "Blank shot on these coils", "Coils", "Add coil", "Add coil", "Currents"] {
    tab.click(button)
  }

  tab.click(cell(2, 0))
  press_keys(tab, "2 0 0 tab tab 2 tab 3 tab 4 tab 5 tab 6 tab 7 enter")
  expect column_of(tab, 0) == ["0", "100", "200"]
  expect row_of(tab, 2) == ["0", "2", "3", "4", "5", "6", "7"]
  expect tab.count(css("#cell-2-1 .implied")) == 1 and tab.value(tick_box) == "1"
}

test "Escape lets Tab leave only if nothing comes between them, and it dropped no entry" {
  set_time_limit(120s)
  tab = open_tab("/")
  tab.click(cell(5, 1))
  match each("click", "focus", "held") {
    "click" => {
      tab.press("escape")
      tab.click(cell(5, 1))
    }
    "focus" => {
      tab.press("escape")
      for target in [tick_box, css("#sheet")] { tab.focus(target) }
    }
    else => {
      tab.press("5")
      tab.key_down("escape")
      tab.key_repeat("escape")
      tab.key_up("escape")
    }
  }

  tab.press("tab")
  expect chosen_cell(tab) == cell(5, 2) and is_in_table(tab)
  tab.press("escape")
  tab.key_down("shift")
  tab.press("tab")
  expect chosen_cell(tab) == cell(5, 2) and not is_in_table(tab)
}

test "a side arrow ends an entry that was typed over, and moves the caret in one that was opened" {
  tab = open_tab("/")
  tab.click(cell(5, 1))
  press_keys(tab, "5 right 6 right 7 left 8 enter")
  expect row_of(tab, 5) == ["5", "8", "7", "-7", "7"]
  tab.click(cell(6, 1))
  press_keys(tab, "f2 left 0 enter")
  expect row_of(tab, 6)[0] == "-106"
}
