import test_tabs { BrowserTab, css, open_tab }
import ./model
import ./plan { Coil, Plan }
import ./samples { ramping, single }
import ./steps {
  answer, cell, choose_failure, enter, failures, heading, length_box, open_with, weaken_cs,
}
import ./units { Kiloamps, Millihenries, Milliohms, Time, Volts }

with test_tabs

test "an idle coil's failure is traced to its neighbors" {
  tab = open_tab("/")
  expect heading(tab) == "DIV, 0 → 60 ms"
  expect tab.texts(css(".source")) == ["CS", "PF1", "PF2", "PF3"]
  expect tab.texts(css(".amount")) == ["-240.0", "-30.0", "-9.0", "-3.0"]
  expect tab.texts(css(".working"))[..2] == ["1.6 mH × -150 kA/s", "0.9 mH × -33.33 kA/s"]
}

test "both ends are shown, and the worse one is broken down" {
  tab = open_tab("/")
  choose_failure(tab, "404.7")
  expect tab.texts(css(".dial dd")) == ["292.7 V", "89% of ±330 V", "404.7 V", "123% of ±330 V"]
  expect tab.texts(css(".dial.over dt")) == ["At 1700 ms"]
  expect tab.is_visible("What contributes at 1700 ms")
  expect tab.texts(css(".source")) == ["Own ramp", "PF2", "CS", "Resistance", "DIV", "PF1"]
  expect tab.texts(css(".amount")) == ["360.0", "42.0", "18.3", "-14.0", "-3.0", "1.4"]
}

test "a cell that passes can be inspected too, here at the start of its interval" {
  tab = open_tab("/")
  tab.click(cell(8, 5))
  tab.click("Voltage")
  expect tab.is_visible("What contributes at 1700 ms")
  expect tab.texts(css(".working"))[0] == "16 mΩ × 5 kA"
  expect tab.texts(css(".amount"))[0] == "80.0"
}

test "bars are in proportion, and an opposing one is on the other side of zero" {
  tab = open_tab("/")
  choose_failure(tab, "404.7")
  [own, neighbor, _, resistance, ..] = tab.bounding_boxes(css(".bar")) else panic("there are six")
  expect (own.width * 42.0 / 360.0 - neighbor.width).abs() < 0.1
  expect (resistance.x + resistance.width - own.x).abs() < 0.1
}

test "overheating is broken down by interval, and its advice works" {
  tab = open_tab("/")
  choose_failure(tab, "965.6")
  expect tab.texts(css(".reading")) == ["965.6 kJ", "1032.3 kJ"]
  expect tab.texts(css(".amount")) == ["784.0", "116.3", "66.7", "65.3"]
  expect tab.texts(css(".source"))[0] == "500 → 1500 ms"
  expect tab.texts(css(".answer b")) == ["No."] and answer(tab).contains("down to 95.9%.")
  for line in [5, 6] { enter(tab, line, 5, "6.713") }
  expect failures(tab).size == 2
}

test "the advice still works once the scaled currents are rounded to the amp" {
  tab = open_tab("/")
  for line in [5, 6] { enter(tab, line, 5, "7.3") }
  tab.click("Coils")
  enter(tab, 4, 3, "940")
  tab.click("Currents")
  choose_failure(tab, "940 kJ")
  advice = answer(tab)

  // 91.5% is 6.6795 kA, which would be cool enough, but it's kept as 6.68 kA, which isn't.
  for (scaled, failing) in [("6.6795", 1), ("6.6722", 0)] {
    for line in [5, 6] { enter(tab, line, 5, scaled) }
    expect tab.count(css(".failure .mark-heat")) == failing
  }

  expect advice.ends_with("down to 91.4%.")
}

test "a coil that's far too hot isn't told to scale its currents to nothing" {
  tab = open_with(single([(0, 20_000), (1000, 20_000)]))
  tab.click("Heat")
  expect answer(tab).contains("down to less than 0.1%.")
}

test "no bar or figure is cut off, on a desktop or a phone" {
  tab = open_tab("/")
  tab.resize(each(1440, 390), 900)
  holder = tab.bounding_boxes(css("td:has(.track)"))[0]
  expect tab.bounding_boxes(css(".track"))[0].x >= holder.x
  expect not tab.overflows_horizontally(css(".breakdown"))
}

test "a large coil's slow ramp isn't written as no ramp at all" {
  coil = Coil { name: "TF", resistance: 0, max_voltage: 50, max_heat: 1, couplings: [18_000] }
  tab = open_with(Plan([coil], single([(-3_000_000, 0), (0, 14)]).rows))
  expect tab.texts(css(".working, .amount")) == ["18000 mH × 0.004667 kA/s", "84.0"]
}

test "a small coil's failure isn't explained by zeros" {
  coil = Coil { name: "T", resistance: 2, max_voltage: 0.03, max_heat: 1, couplings: [0.05] }
  tab = open_with(Plan([coil], single([(0, 0), (100, 0.02)]).rows))
  expect tab.texts(css(".amount")) == ["0.04", "0.01"]
  expect answer(tab).contains("resistance alone takes 0.04 V.")
}

// The numbers in each match's text.
fn numbers(tab: BrowserTab, selector: Str) -> List<List<F64>> {
  tab.texts(css(selector)).map(text => text.split(' ').list().filter_map(word => word.to_float()))
}

// Coils from the smallest limit to the slowest ramp. `limit` is in both volts and kilojoules.
table Magnet | resistance: Milliohms | inductance: Millihenries | limit: Volts | top: Kiloamps
    | at: Time {
  tiny   | 0.7   | 0.03      | 0.001 | 0.003 | 70
  trim   | 13    | 0.9       | 0.4   | 0.047 | 130
  bench  | 11    | 2.3       | 3     | 0.31  | 430
  pulsed | 9     | 12        | 2000  | 19    | 110
  slow   | 0.001 | 1_000_000 | 0.01  | 0.05  | 3_500_000
}

test "the figures on the page multiply and add up, whatever the coil's size" {
  set_time_limit(120s)
  magnet = each(Magnet.all)
  coil = Coil {
    name: "A",
    resistance: magnet.resistance,
    max_voltage: magnet.limit,
    max_heat: magnet.limit,
    couplings: [magnet.inductance],
  }

  plan = Plan([coil], single([(0, 0), (magnet.at, magnet.top), (magnet.at + 900, 0)]).rows)
  tab = open_with(plan)
  tolerance = F64(magnet.limit) / 500.0
  amounts = numbers(tab, ".amount")
  for at, factors in numbers(tab, ".working") {
    // A slope has four digits, so it can be off by one part in 2,000.
    amount = amounts[at][0]
    expect (factors[0] * factors[1] - amount).abs() < tolerance + amount.abs() / 2000.0
  }

  for (limit, total) in [
    ("Voltage", model.volts(plan, 0, 0, 1.0)),
    ("Heat", model.kilojoules(plan, 0, 1)),
  ] {
    tab.click(limit)
    expect (numbers(tab, ".amount").sum(amount => amount[0]) - total).abs() < tolerance
    expect (numbers(tab, ".reading")[1][0] - total).abs() < tolerance
  }
}

test "a supply that's weaker one way fails against that side's limit, and is cured to it" {
  tab = open_tab("/")
  weaken_cs(tab)
  expect failures(tab)[0] == "CS, 0 → 60 ms, -1797.0 / -1200 to 2000 V" and failures(tab).size == 4
  expect tab.value(length_box) == "18"
  expect tab.is_visible("Try 28 ms, which suits every supply here")

  choose_failure(tab, "-1797.0")
  expect tab.texts(css(".dial dd"))[2..] == ["-1797.0 V", "150% of -1200 to 2000 V"]
  expect answer(tab).contains("The shortest cure adds 28 ms")
  expect tab.has_text(css(".forecast"), "CS would peak at -1198.5 V")
  tab.click("Voltages")
  expect tab.texts(css("#sheet th small"))[0] == "-1200 to 2000 V"

  tab.click("Coils")
  enter(tab, 0, 4, each("", "-2000"))
  expect tab.texts(css(".dial dd"))[3] == "90% of ±2000 V" and failures(tab).size == 3
}

test "there's no percentage of a limit of 0" {
  (plan, figure, range) = each(
    (ramping(10, 5, (0, 300), 10, 5), "-75.0", "0 to 300 V"),
    (ramping(10, 5, (-300, 0), -10, -5), "75.0", "-300 to 0 V"),
  )
  tab = open_with(plan)
  expect failures(tab) == ["A, 0 → 200 ms, {figure} / {range}"]
  expect tab.texts(css(".dial dd"))[2..] == ["{figure} V", "Allowed: {range}"]
  expect tab.texts(css(".amount")).map(amount => amount.replace("-", "")) == ["125.0", "50.0"]
  expect answer(tab).contains("The shortest cure adds 300 ms")
  tab.click("Stretch")
  expect failures(tab).is_empty() and tab.texts(css(".dial dd"))[1] == "17% of {range}"
}

test "a failure and its contributions are for the end that's outside, though the other is larger" {
  tab = open_with(ramping(30, 1, (-20, 280), 10, 0))
  expect failures(tab) == ["A, 0 → 200 ms, -50.0 / -20 to 280 V"]
  expect tab.texts(css(".dial dd"))
    == ["250.0 V", "89% of -20 to 280 V", "-50.0 V", "250% of -20 to 280 V"]
  expect tab.is_visible("What contributes at 200 ms") and tab.texts(css(".amount")) == ["-50.0"]
  expect answer(tab).contains("The shortest cure adds 300 ms")
  tab.type(length_box, "301")
  expect tab.has_text(css(".forecast"), "A would peak at 280.04 V")
  tab.click("Stretch")
  expect failures(tab) == ["A, 0 → 501 ms, 280.04 / -20 to 280 V"]
}
