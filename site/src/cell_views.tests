import test_tabs { css, open_tab }

with test_tabs

test "the ninth coil is the first to share a color, and a heat limit heads its coil's column" {
  tab = open_tab("/")
  tab.click("Coils")
  for _ in 0..4 { tab.click("Add coil") }
  expect tab.texts(css("#sheet .name.coil-0")) == ["CS", "C9"]
  tab.click("Heating")
  expect tab.texts(css("#sheet th small"))[4] == "≤ 950 kJ"
}
