import test_tabs { css }
import ./samples { single }
import ./steps { cell, open_with }

with test_tabs

// Too long for all its rows to be drawn. Its first failure is marked on the line with the spike.
fn long_plan(spike: Int) -> Plan {
  single(List.filled_by(200, line => (100 * line, some(if line == spike { 11 } else { 0 }))))
}

test "a number that's typed while its cell is scrolled away is kept whole" {
  tab = open_with(long_plan(1))
  tab.click(cell(2, 1))
  tab.scroll_by(css("#scroller"), 0.0, 3000.0)
  for key in ["1", "2", ".", "5", "enter"] { tab.press(key) }
  expect tab.texts(cell(2, 1)) == ["12.5"]
}
