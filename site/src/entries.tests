import ./examples { blank_shot }
import ./report { Report }
import ./samples { large_plan, pair, random_plan }
import ./tables { Table }

fn typed(line: Size, column: Size, text: Str) -> Plan {
  with_currents(pair(), [Entry { line, column, text }])
}

test "a current is read as people and spreadsheets write it" {
  text = each("-1.5", " −1.50 ", "-15E-1", "-1.4999999")
  expect typed(1, 2, text).rows[1].currents == [10, -1.5]
}

test "a blank isn't a zero" {
  expect typed(1, 1, " ").rows[1].currents[0] is none
  expect typed(1, 2, "0").rows[1].currents[1] == 0
}

test "what isn't a current is refused" {
  text = each("ten", "1,500", "5 kA", "nan", "inf", "20000.001", "1e300", "0.0001")
  expect typed(1, 1, text) fails Mistake { .. }
}

test "a time has to be whole, in range, and between its neighbors" {
  text = each("", "50.5", "0", "400", "401", "1e30")
  expect typed(1, 0, text) fails Mistake { .. }
}

test "times that are pasted together are checked together" {
  entries = [Entry { line: 2, column: 0, text: "900" }, Entry { line: 3, column: 0, text: "950" }]
  expect with_currents(pair(), entries).rows.map(row => row.time) == [0, 100, 900, 950]
}

test "a time after the last line adds a blank row, and nothing else there does" {
  expect typed(4, 0, "601").rows[4] == Row { time: 601, currents: [none, none] }
  expect typed(4, 0, "") == pair()
  expect typed(4, 0, "600") fails Mistake { .. }
  expect typed(4, 1, "700") fails Mistake { .. }
  expect typed(5, 0, "700") fails Mistake { .. }
}

test "a plan's own tables, pasted over blank ones, give that plan" (seed: u32) {
  plan = each(random_plan(seed), large_plan(seed, 40, 12))
  corner = Block { top: 0, left: 0, bottom: 0, right: 0 }
  var pasted = blank_shot(plan.coils.map(coil => Coil {
    ..coil,
    resistance: 0,
    max_voltage: 1,
    max_heat: 1,
    couplings: List.filled(plan.coils.size, 0),
  }))

  report = Report(plan)
  for table in [Table.coils, :couplings, :currents] {
    pasted = table.entered(pasted, spread(table.texts(plan, report), corner))
  }

  expect pasted == plan
}
