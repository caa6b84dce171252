import test_tabs { BrowserTab, css, open_tab }
import ./samples { ramping }
import ./steps { cell, click_along, enter, heading, length_box, open_with }

with test_tabs

fn part(chart: Str, selector: Str = "") -> Text { css("svg[aria-label^='{chart}'] {selector}") }

fn number(text: Str?) -> F64 { text?.to_float() else panic("that should be a number") }

// The bold line's points, in percent from the left and from the top.
fn drawn(tab: BrowserTab, chart: Str, line: Str = ".chosen") -> List<(F64, F64)> {
  points = tab.attribute(part(chart, line), "points") else panic("a line has points")
  points.split(' ').list().map(point => (number(point.cut(',').0), number(point.cut(',').1)))
}

// Reads a height off a chart whose line starts at zero, by its dashed line at 100%.
fn percent_drawn(tab: BrowserTab, chart: Str, index: Int) -> Text {
  points = drawn(tab, chart)
  limit = number(tab.attribute(part(chart, "line:last-of-type"), "y1"))
  (100.0 * (points[index].1 - points[0].1) / (limit - points[0].1)).to_fixed(0)
}

test "the chosen coil's current is drawn to scale, and follows an edit" {
  tab = open_tab("/")
  tab.click("Follow CS")

  // The axes run from -600 to 2200 ms, and from -18.88 to 22.88 kA.
  expect drawn(tab, "Current")[..2] == [(0.0, 54.79), (17.86, 6.9)]
  enter(tab, 1, 1, "2")
  expect drawn(tab, "Current")[1] == (17.86, 50.0)
}

test "heat is drawn against its limit" {
  tab = open_tab("/")
  expect percent_drawn(tab, "Accumulated", 71) == "109"
}

test "a flag sits on the failing end of its line, and inspects that failure" {
  tab = open_tab("/")
  flag = "Inspect PF3's voltage in 1500 → 1700 ms"
  tab.click(flag)
  expect heading(tab) == "PF3, 1500 → 1700 ms"
  (dot, frame, (x, y)) =
    (tab.bounding_box(flag), tab.bounding_box(part("Supply")), drawn(tab, "Supply")[13])
  expect (x, y) == (82.14, 6.9)
  expect (dot.x + dot.width / 2.0 - frame.x - frame.width * x / 100.0).abs() < 1.0
  expect (dot.y + dot.height / 2.0 - frame.y - frame.height * y / 100.0).abs() < 1.0
}

test "a click on a chart inspects the interval under it" {
  tab = open_tab("/")
  click_along(tab, "Accumulated", 0.5)
  expect heading(tab) == "DIV, 500 → 1500 ms"
  expect tab.texts(css(".reading"))[0] == "849.3 kJ"
}

test "the stretch curve crosses the limit at the cure, and a click tries another length" {
  tab = open_tab("/")
  limit = number(tab.attribute(part("Peak", "line"), "y1"))
  expect drawn(tab, "Peak")[17].1 < limit < drawn(tab, "Peak")[18].1
  click_along(tab, "Peak", 0.5)
  expect tab.value(length_box) == "30"
}

test "a failure at the start of an interval is flagged there, at the edge of its band" {
  tab = open_tab("/")
  tab.click("Coils")
  enter(tab, 4, 2, "150")
  flag = "Inspect DIV's voltage in 1500 → 1700 ms"
  tab.click(flag)
  (dot, frame) = (tab.bounding_box(flag), tab.bounding_box(part("Supply")))
  band = tab.bounding_boxes(css(".band"))[1]
  expect (band.x - frame.x - frame.width * 0.75).abs() < 1.0
  expect (band.width - frame.width / 14.0).abs() < 1.0
  expect (dot.x + dot.width / 2.0 - band.x).abs() < 1.0
}

// The dashed lines, lowest first, in percent from the top. They're rounded as a line's points are.
fn limits_drawn(tab: BrowserTab, chart: Str) -> List<F64> {
  List.filled_by(tab.count(part(chart, "line")), index => {
    number(number(tab.attribute(part(chart, "line:nth-of-type({index + 1})"), "y1")).to_fixed(2))
  })
}

// Where a flag's middle is, in percent from the left and from the top.
fn flagged(tab: BrowserTab, chart: Str, failure: Str) -> (F64, F64) {
  (dot, frame) = (tab.bounding_box("Inspect {failure}"), tab.bounding_box(part(chart)))
  (
    (100.0 * (dot.x + dot.width / 2.0 - frame.x) / frame.width).round(),
    (100.0 * (dot.y + dot.height / 2.0 - frame.y) / frame.height).round(),
  )
}

test "the current chart has the chosen coil's own limits, with its failures outside them" {
  tab = open_tab("/")
  tab.click("Coils")
  tab.click(cell(0, 5))
  tab.paste(css("#sheet"), "-15\t18\n0\t")
  expect limits_drawn(tab, "Current").is_empty() and tab.count(css(".hollow")) == 4

  // The axis runs from -18.88 to 22.88 kA.
  tab.click("Follow CS")
  expect limits_drawn(tab, "Current").map(y => y.round()) == [91.0, 12.0]
  expect flagged(tab, "Current", "CS's current at -100 ms") == (18.0, 7.0)
  expect flagged(tab, "Current", "CS's current at 1500 ms") == (75.0, 93.0)
  expect tab.count(css(".hollow")) == 1

  tab.click("Inspect PF1's current at 1500 ms")
  expect heading(tab) == "PF1, at 1500 ms"
  expect limits_drawn(tab, "Current").map(y => y.round()) == [55.0]
  expect flagged(tab, "Current", "PF1's current at 1500 ms") == (75.0, 60.0)
}

test "the first row's current is flagged at the first time" {
  tab = open_with(ramping(10, 5, (none, 300), 10, 5))
  tab.click("Coils")
  enter(tab, 0, 6, "8")
  expect flagged(tab, "Current", "A's current at 0 ms") == (0.0, 7.0)
}

test "the voltage chart has a limit of 0, with the failure beyond it" {
  (plan, limits, flag) = each(
    (ramping(10, 5, (0, 300), 10, 5), [76.0, 7.0], 93.0),
    (ramping(10, 5, (-300, 0), -10, -5), [93.0, 24.0], 7.0),
  )

  // The axis has 300 V on one side of zero, and 75 V on the other.
  tab = open_with(plan)
  expect limits_drawn(tab, "Supply").map(y => y.round()) == limits
  expect flagged(tab, "Supply", "A's voltage in 0 → 200 ms") == (100.0, flag)
}

test "between unequal limits the stretch curve has both ends, which are within them at the cure" {
  tab = open_with(ramping(30, 1, (-20, 280), 10, 0))
  [lowest, highest] = limits_drawn(tab, "Volts") else panic("there are two limits")
  start = drawn(tab, "Volts", line: ".chosen:nth-last-of-type(2)")
  finish = drawn(tab, "Volts", line: ".chosen:last-of-type")

  // The cure is halfway along, and heights are from the top.
  expect finish[29].1 > lowest and start[29].1 > highest
  expect (finish[30].1, start[30].1) == (lowest, highest)
  expect finish[31].1 < lowest and start[31].1 < highest
}

test "the stretch curve has a limit of 0, and a stretch that fails is beyond it" {
  tab = open_with(ramping(10, 5, (0, 300), 10, 0))
  expect limits_drawn(tab, "Volts").map(y => y.round()) == [54.0, 7.0]
  (dot, frame) = (tab.bounding_box(css(".tried")), tab.bounding_box(part("Volts")))
  expect (100.0 * (dot.y + dot.height / 2.0 - frame.y) / frame.height).round() == 93.0
}

test "the stretch curve's caption is clear of the curve, however low the voltage" {
  tab = open_tab("/")
  tab.resize(each(1440, 390), 900)
  tab.click(cell(6, 1))
  caption = tab.bounding_box(css(".caption"))
  expect caption.y + caption.height <= tab.bounding_box(part("Peak")).y
}
