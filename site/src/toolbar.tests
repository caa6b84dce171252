import test_tabs { css, open_tab, role }
import ./formats { plan_file }
import ./samples { pair, single }
import ./steps { cell, column_of, enter, failures, open_file, type_in }

with test_tabs

test "each edit and stretch is one step to undo or redo" {
  tab = open_tab("/")
  tab.click("Stretch")
  enter(tab, 1, 1, "19")
  enter(tab, 1, 1, "19.0")
  tab.press("ctrl+z")
  expect (column_of(tab, 0)[3], column_of(tab, 1)[1]) == ("78", "20")
  tab.click("Undo")
  expect column_of(tab, 0)[3] == "60" and tab.is_disabled("Undo")
  tab.click("Redo")
  tab.press("ctrl+shift+z")
  expect (column_of(tab, 0)[3], column_of(tab, 1)[1]) == ("78", "19")
}

test "the plan outlasts a reload" {
  tab = open_tab("/")
  enter(tab, 1, 1, "")
  tab.reload()
  expect tab.texts(css("#cell-1-1 .implied")) == ["16.667"]
}

test "two tabs share one plan, and neither can undo the other's work" {
  (first, second) = (open_tab("/"), open_tab("/"))
  enter(first, 1, 1, "19")
  type_in(first, 8, 5, "3")
  enter(second, 2, 1, "18")
  expect column_of(first, 1)[1..3] == ["19", "18"] and column_of(second, 1) == column_of(first, 1)
  expect first.is_disabled("Undo") and not first.is_visible("Cell value")
}

test "editing goes on when the browser's storage is full" {
  tab = open_tab("/")
  tab.set_storage_full(true)
  enter(tab, 1, 1, "19")
  expect column_of(tab, 1)[1] == "19"
}

test "a damaged save isn't passed off as the person's plan" {
  tab = open_tab("/")
  tab.store(:unsent, "plan", `{"coils":[],"rows":[]}`)
  tab.reload()
  expect tab.is_visible(
    "The plan that this browser had saved couldn't be read, so this is the example."
  )
}

test "a saved file opens again, after starting over with a smaller plan" {
  tab = open_tab("/")
  tab.click("Stretch")
  tab.click(cell(8, 5))
  for button in ["Save", "Plan, to open again (JSON)", "New", "Blank machine"] { tab.click(button) }
  expect column_of(tab, 0) == ["0", "100"] and failures(tab).is_empty()
  open_file(tab, tab.downloads()[0].body)
  expect column_of(tab, 0)[3] == "78" and failures(tab).size == 2
}

test "a file that isn't a plan changes nothing" {
  tab = open_tab("/")
  open_file(tab, "[1, 2]")
  expect tab.has_text(css(".toast"), "That file wasn't opened.") and tab.is_disabled("Undo")
}

test "a blank shot keeps the machine, and its results can be saved" {
  tab = open_tab("/")
  for button in ["New", "Blank shot on these coils", "Save", "Results, for a spreadsheet (CSV)"] {
    tab.click(button)
  }

  expect tab.downloads()[0].text().lines()[5] == "DIV,0,100,0,0,0,0,0,ok,ok,ok"
  tab.click("Undo")
  expect failures(tab).size == 3
}

test "a plan that another tab replaced isn't lost when that tab is closed" {
  (first, second) = (open_tab("/"), open_tab("/"))
  enter(first, 1, 1, "19")
  for button in ["New", "Blank machine"] { second.click(button) }
  second.close()
  expect column_of(first, 0) == ["0", "100"] and first.is_disabled("Undo")
  for button in ["Bring back", "Plan 1: 5 coils, 9 times, to 2200 ms"] { first.click(button) }
  expect column_of(first, 1)[1] == "19"
}

test "however a plan is replaced, it can be brought back whole after a reload" {
  set_time_limit(120s)
  tab = open_tab("/")
  ways = ["Blank shot on these coils", "Blank machine", "Example shot", "Open", "Bring back"]
  for turn, way in ways {
    enter(tab, 1, 1, "{turn}")
    before = tab.stored(:unsent, "plan")
    match way {
      "Open" => open_file(tab, plan_file(pair()))
      "Bring back" => for button in [way, "Plan 1: 2 coils, 4 times, to 600 ms"] {
        tab.click(button)
      }
      else => for button in ["New", way] { tab.click(button) }
    }

    expect tab.stored(:unsent, "plan") != before
    tab.reload()
    for button in ["Bring back", "Plan 1: 5 coils, 9 times, to 2200 ms"] { tab.click(button) }
    expect tab.stored(:unsent, "plan") == before
  }
}

test "the last five replaced plans are offered once each, and New's own aren't" {
  set_time_limit(120s)
  tab = open_tab("/")
  for time in [1, 2, 3, 4, 5, 6, 4] { open_file(tab, plan_file(single([(0, 0), (time, 1)]))) }
  for button in [
    "New", "Blank machine", "New", "Example shot", "New", "Blank machine", "Bring back",
  ] {
    tab.click(button)
  }

  expect tab.texts(role(:menuitem)) == [
    "Plan 1: 1 coil, 2 times, to 4 ms",
    "Plan 2: 1 coil, 2 times, to 6 ms",
    "Plan 3: 1 coil, 2 times, to 5 ms",
    "Plan 4: 1 coil, 2 times, to 3 ms",
    "Plan 5: 1 coil, 2 times, to 2 ms",
  ]
}

// This is how a plan was saved before supplies had a lowest voltage or a range of current.
const older_plan = `{"coils":[{"name":"A","resistance":10.000,"max_voltage":70.000,`
  + `"max_heat":1000.000,"couplings":[5.000000]}],`
  + `"rows":[{"time":0,"currents":[10.000]},{"time":200,"currents":[5.000]}]}`

test "an older plan opens with its new ratings blank, from a file, the browser or Bring back" {
  tab = open_tab("/")
  match each("file", "browser", "shelf") {
    "file" => open_file(tab, older_plan)
    "browser" => {
      tab.store(:unsent, "plan", older_plan)
      tab.reload()
    }
    else => {
      tab.store(:unsent, "shelf", "\{\"plans\":[{older_plan}]}")
      tab.reload()
      for button in ["Bring back", "Plan 1: 1 coil, 2 times, to 200 ms"] { tab.click(button) }
    }
  }

  expect failures(tab) == ["A, 0 → 200 ms, -75.0 / ±70 V"]
  tab.click("Coils")
  expect tab.texts(css("#sheet .figure")) == ["A", "10", "70", "1000"]
  expect tab.texts(css("#sheet .implied")) == ["-70", "no limit", "no limit"]
}
