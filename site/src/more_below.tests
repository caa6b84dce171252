import test_tabs { BrowserTab, css, open_tab, wait }
import ./samples { large_plan }
import ./steps { cell, enter, open_with }

with test_tabs

fn has_more(tab: BrowserTab, panel: Str) -> Bool {
  wait(100ms)
  tab.is_visible(css("[aria-label={panel}] .more", text: "More below"))
}

test "the failures say that there are more below, just while there are" {
  tab = open_tab("/")
  expect not has_more(tab, "Failures")
  tab.click("Coils")
  tab.click(cell(0, 5))
  tab.paste(css("#sheet"), "-15\t18")
  expect has_more(tab, "Failures")
  tab.scroll_by(css("[aria-label=Failures] ul"), 0.0, 500.0)
  expect not has_more(tab, "Failures")

  // The box is full already, so this doesn't change its size.
  enter(tab, 4, 6, "1")
  expect has_more(tab, "Failures")
  for _ in 0..2 { tab.click("Undo") }
  expect not has_more(tab, "Failures")
}

test "so do the contributions, to a voltage or to a heat" {
  expect not has_more(open_tab("/", browser: "other"), "Inspector")
  tab = open_with(large_plan(1, 20, 30))
  tab.click(each("Voltage", "Heat"))
  expect has_more(tab, "Inspector")
  tab.scroll_by(css(".breakdown"), 0.0, 5000.0)
  expect not has_more(tab, "Inspector")
}
