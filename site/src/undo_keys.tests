// The browser has an undo of its own, with one list for all the page's fields. These tests type
// in a field first, so that they fail if a key ever gets through to that list.
import test_tabs { BrowserTab, css, open_tab }
import ./steps {
  cell, choose_failure, column_of, length_box, open_with_weaker_cs, press_keys, row_of, set_tick,
  tick_box,
}

with test_tabs

// Leaves a stretch of 5 ms to undo, one of 2 ms to redo, and a link to 30 ms for every supply.
fn open_with_history() -> BrowserTab {
  tab = open_with_weaker_cs()
  for length in ["5", "2"] {
    tab.type(length_box, length)
    tab.press("enter")
  }

  set_tick(tab, "10")
  tab.click("Undo")
  tab
}

fn expect_keys_to_act_as_buttons(tab: BrowserTab) {
  for (keys, time) in [
    ("ctrl+z", "60"),
    ("ctrl+y ctrl+shift+z", "67"),
    ("ctrl+y ctrl+shift+z ctrl+z", "65"),
  ] {
    press_keys(tab, keys)
    expect (column_of(tab, 0)[3], tab.value(tick_box), tab.stored(:local, "tick"))
      == (time, "10", "10")
  }
}

test "the keys for Undo and Redo act as the buttons do, from everything that Tab stops at" {
  set_time_limit(120s)
  tab = open_with_history()
  tab.focus("New")
  var stops = 0
  while not tab.is_focused("Follow DIV") {
    expect_keys_to_act_as_buttons(tab)
    press_keys(tab, "escape tab")
    stops += 1
    expect stops < 40
  }

  expect stops > 20
}

type Place = nowhere | help | menu | opened_cell | left_length | disabled_button

test "the keys for Undo and Redo act as the buttons do, from where Tab doesn't go" {
  set_time_limit(120s)
  tab = open_with_history()
  match each(Place.all) {
    :nowhere => tab.click(css("h1"))
    :help => tab.click("How it works")
    :menu => tab.click("New")
    :opened_cell => tab.press_in(css("#sheet"), "f2")
    :left_length => {
      tab.type(length_box, "7")
      press_keys(tab, "tab shift+tab")
    }
    :disabled_button => {
      tab.click("Redo")
      tab.press("ctrl+z")
    }
  }

  expect_keys_to_act_as_buttons(tab)
}

type HalfTyped = cell | opened_cell | refused_cell | tick | own_cure | link | earlier_length

test "while something is half typed, Ctrl+Z takes back just that, and Redo's keys do nothing" {
  set_time_limit(120s)
  tab = open_with_history()
  half_typed = each(HalfTyped.all)
  match half_typed {
    :cell | :refused_cell => tab.focus(css("#sheet"))
    :opened_cell => tab.press_in(css("#sheet"), "f2")
    :tick => tab.focus(tick_box)
    :own_cure => tab.focus(length_box)
    :link => for target in ["Try 30 ms, which suits every supply here", length_box] {
      tab.click(target)
    }
    :earlier_length => {
      tab.type(length_box, "7")
      press_keys(tab, "tab shift+tab")
    }
  }

  before = tab.screen()
  press_keys(tab, if half_typed is :refused_cell { "x enter" } else { "4 2" })
  typed = tab.screen()
  expect typed != before
  press_keys(tab, "ctrl+y ctrl+shift+z")
  expect tab.screen() == typed
  tab.press("ctrl+z")
  expect tab.screen() == before
  expect_keys_to_act_as_buttons(tab)
}

test "a number that's typed straight after Ctrl+Z has closed a cell isn't lost" {
  tab = open_with_history()
  tab.click(cell(5, 1))
  press_keys(tab, "{each("9", "f2")} ctrl+z 1 2 enter")
  expect row_of(tab, 5)[0] == "12"
}

test "a length that Ctrl+Z brings back still follows the link" {
  tab = open_with_weaker_cs()
  tab.click("Try 28 ms, which suits every supply here")
  tab.focus(length_box)
  press_keys(tab, "end 0")
  expect tab.value(length_box) == "280"
  tab.press("ctrl+z")
  expect tab.value(length_box) == "28"
  set_tick(tab, "10")
  expect tab.value(length_box) == "30"
}

test "Undo's key leaves the tick alone, even from its box" {
  tab = open_tab("/")
  tab.click("Stretch")
  tab.focus(tick_box)
  press_keys(tab, "end 0 enter ctrl+z tab")
  expect (tab.value(tick_box), tab.value(length_box), column_of(tab, 0)[3]) == ("10", "20", "60")
}

test "Ctrl+Z in the box for a length undoes the stretch, and not the tick" {
  tab = open_tab("/")
  tab.type(tick_box, "10")
  press_keys(tab, "enter tab enter")
  expect column_of(tab, 0)[2..5] == ["0", "80", "270"]
  tab.press("ctrl+z")
  expect column_of(tab, 0)[2..5] == ["0", "60", "250"] and tab.value(tick_box) == "10"
  choose_failure(tab, "404.7")
  expect tab.value(length_box) == "50"
  tab.reload()
  expect tab.value(tick_box) == "10"
}

test "Ctrl+Z in a half-typed cell takes back that typing, and not the tick" {
  tab = open_tab("/")
  set_tick(tab, "10")
  tab.click(cell(3, 1))
  press_keys(tab, "9 ctrl+z")
  expect (row_of(tab, 3)[0], tab.value(tick_box)) == ("11", "10")
  expect tab.is_disabled("Undo") and not tab.is_visible("Cell value")
}
