import test_tabs { BrowserTab, css, open_tab, wait }
import ./formats { plan_file }
import ./samples { single }
import ./steps {
  cell, choose_failure, chosen_cell, column_of, open_file, open_with, press_keys, row_of, type_in,
}

with test_tabs

// Too long for all its rows to be drawn. Its first failure is marked on the line with the spike.
fn long_plan(spike: Int) -> Plan {
  single(List.filled_by(200, line => (100 * line, some(if line == spike { 11 } else { 0 }))))
}

test "a number that's typed while its cell is scrolled away is kept whole" {
  tab = open_with(long_plan(1))
  tab.click(cell(2, 1))
  tab.scroll_by(css("#scroller"), 0.0, 3000.0)
  press_keys(tab, "1 2 . 5 enter")
  expect tab.texts(cell(2, 1)) == ["12.5"]
}

type Way = wheel | load | file | chart

// Leaves the cursor on line 150, and the table scrolled to its top.
fn open_with_cursor_out_of_sight(way: Way) -> BrowserTab {
  tab = open_with(long_plan(if way is :file { 1 } else { 150 }))
  match way {
    :load => {}
    :wheel => {
      tab.click(css(".failure[aria-pressed=true]"))
      tab.scroll_by(css("#scroller"), 0.0, -9000.0)
    }
    :file => open_file(tab, plan_file(long_plan(150)))
    :chart => {
      tab.click(cell(0, 1))
      tab.click("Inspect A's voltage in 14900 → 15000 ms")
    }
  }

  tab
}

test "an edit shows and takes every key, however the cursor got out of sight" {
  set_time_limit(120s)
  tab = open_with_cursor_out_of_sight(each(Way.wheel, :load, :file, :chart))
  tab.press_in(css("#sheet"), each("7", "enter"))
  press_keys(tab, "backspace backspace - 2 . 5")
  expect tab.bounding_box("Cell value").overlaps(tab.bounding_box(css("#scroller")))
  tab.press("enter")
  expect tab.texts(cell(150, 1)) == ["-2.5"]
}

test "a refused entry isn't dropped in silence when another table is opened" {
  tab = open_tab("/")
  type_in(tab, 3, 5, "1,5")
  tab.click("Voltages")
  expect tab.has_text(css("body"), "That entry wasn't kept. “1,5” isn't a number")
}

test "whatever an entry is left for, it's either in the plan or said to be dropped" {
  set_time_limit(120s)
  tab = open_tab("/")
  (text, is_good) = each(("0.007", true), ("0,007", false))
  for control in [
    cell(1, 1), "Heating", "Coils", "Insert above", "Insert below", "Stretch", "Save", "Follow CS",
  ] {
    tab.store(:unsent, "plan", none)
    tab.reload()
    type_in(tab, 3, 5, text)

    // A kept entry can move the control from under the pointer, which `click` wouldn't allow.
    tab.hover(control)
    tab.pointer_down()
    tab.pointer_up()
    expect (tab.stored(:unsent, "plan") else "").contains("0.007") == is_good
    expect tab.has_text(css("body"), "That entry wasn't kept.") != is_good
  }
}

test "after one click on the chosen cell, typing or pasting replaces its number" {
  tab = open_tab("/")
  choose_failure(tab, "404.7")
  tab.click(cell(7, 4))
  press_keys(tab, "2 enter")
  expect row_of(tab, 7)[3] == "2"

  tab.click(cell(1, 1))
  wait(1s)
  tab.click(cell(1, 1))
  tab.paste(css(":focus"), "5\r\n")
  expect row_of(tab, 1)[0] == "5"

  tab.double_click(cell(2, 1))
  press_keys(tab, "end 1 enter")
  expect row_of(tab, 2)[0] == "201"
}

test "a row that's typed again after Undo took it away gets its own currents" {
  tab = open_tab("/")
  tab.click(cell(9, 0))
  press_keys(tab, "2 3 0 0 enter ctrl+z")
  expect chosen_cell(tab) == cell(9, 0)
  press_keys(tab, "2 4 0 0 tab 5 enter")
  expect (column_of(tab, 0)[9], row_of(tab, 9)[0]) == ("2400", "5")
}
