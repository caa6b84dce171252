import random
import test_tabs { BrowserTab, css, open_tab }
import ./formats { plan_file }
import ./model
import ./plan { Plan }
import ./steps {
  cell, choose_failure, column_of, enter, forecast, length_box, links, open_with_weaker_cs,
  press_keys, saved_plan, set_tick, tick_box, weaken_cs,
}
import ./tables { Table }

with test_tabs

test "only a whole, positive number that fits can be applied" {
  tab = open_tab("/")
  for text in ["1.5", "-5", "0", "soon", "3597801"] {
    tab.type(length_box, text)
    expect tab.is_disabled("Stretch")
    expect tab.is_visible("Type a whole number of milliseconds, from 1 to 3597800.")
  }
}

test "a length counts as it's typed, and Escape doesn't drop it" {
  tab = open_tab("/")
  tab.focus(length_box)
  press_keys(tab, "end 0 escape")
  expect tab.value(length_box) == "180"
  expect forecast(tab)[0].starts_with("DIV would peak at -74.9 V,")
}

test "a length that was typed for one failure isn't carried to the next" {
  tab = open_tab("/")
  tab.type(length_box, "5")
  choose_failure(tab, "404.7")
  expect tab.value(length_box) == "45"
}

test "a typed length outlasts each kind of change to the plan, until it's been added" {
  tab = open_tab("/")
  tab.type(length_box, "100")
  always(
    () => tab.value(length_box) == "100",
    () => {
      tab.paste(css("#sheet"), "-1")
      tab.press_in(css("#sheet"), "delete")
      for button in ["Undo", "Redo", "Insert above"] { tab.click(button) }
      enter(open_tab("/"), 9, 0, "2300")
    },
  )

  expect tab.has_text(css(".forecast"), "the shot would end at 2400 ms.")
  tab.click("Stretch")
  expect column_of(tab, 0).last() == "2400" and tab.value(length_box) == ""
}

test "a typed length is used as it is, and stays when the tick changes" {
  tab = open_tab("/")
  set_tick(tab, "10")
  tab.type(length_box, "18")
  set_tick(tab, "50")
  expect tab.value(length_box) == "18"
  tab.click("Stretch")
  expect column_of(tab, 0).last() == "2218"
}

test "a stretch that suits every supply is offered when one supply's isn't enough" {
  tab = open_tab("/")
  enter(tab, 3, 4, "-4")
  tab.click(cell(3, 5))
  expect tab.value(length_box) == "23" and tab.count(css("[id^=cell-3-] .mark")) == 3
  tab.click("Try 121 ms, which suits every supply here")
  tab.click("Stretch")
  expect tab.count(css("[id^=cell-3-] .mark")) == 0
}

test "a length that's taken from the link follows the tick" {
  tab = open_with_weaker_cs()
  set_tick(tab, "10")
  tab.click("Try 30 ms, which suits every supply here")
  for (text, length) in [("9", "36"), ("50", "50"), ("1", "28"), ("8", "32")] {
    set_tick(tab, text)
    expect tab.value(length_box) == length
  }

  tab.click("Stretch")
  expect column_of(tab, 0)[3] == "92"
}

test "the link's length gives way to the coil's own cure, if no ticks suit every supply" {
  // DIV needs 18 ms and every supply 28 ms, and there's room for 30 ms.
  tab = open_with_weaker_cs()
  enter(tab, 8, 0, "3599970")
  tab.click(cell(3, 5))
  tab.click("Try 28 ms, which suits every supply here")
  set_tick(tab, "20")
  expect tab.value(length_box) == "20" and links(tab).is_empty()
}

test "a length that's taken from the link follows a change of rating" {
  tab = open_with_weaker_cs()
  for button in ["Try 28 ms, which suits every supply here", "Coils"] { tab.click(button) }
  enter(tab, 0, 4, "-1000")
  expect tab.value(length_box) == "45"
  for (text, length) in [("2", "46"), ("1", "45")] {
    set_tick(tab, text)
    expect tab.value(length_box) == length
  }

  for button in ["Stretch", "Currents"] { tab.click(button) }
  expect column_of(tab, 0)[2..5] == ["0", "105", "295"]
  expect tab.count(css("[id^=cell-][id$='-1'] .mark-voltage, [id^=cell-][id$='-5'] .mark-voltage"))
    == 0
}

test "the link's length gives way if a new rating leaves none, but a typed length stays" {
  tab = open_with_weaker_cs()
  for button in ["Try 28 ms, which suits every supply here", "Coils"] { tab.click(button) }
  enter(tab, 0, 4, "-10")
  enter(tab, 0, 2, "10")
  expect tab.value(length_box) == "18" and links(tab).is_empty()
  tab.type(length_box, "30")
  enter(tab, 0, 2, "2000")
  expect tab.value(length_box) == "30"
}

// The fewest ticks that bring these supplies within their ranges in the third interval, by trying
// each on the textbook model. None of the plans below needs as much as 300 ms, if it has a cure.
fn slow_cure(plan: Plan, coils: [Size], tick: Int) -> Int? {
  for extra in 0..300 by tick {
    if not coils.any(coil => model.is_over(plan.stretched(2, extra), coil, 2)) { return extra }
  }

  none
}

type Change = rating | coupling | time | current | tick | undo | redo | other_tab

// A paste doesn't move the cursor, as Enter would.
fn paste_in(tab: BrowserTab, sheet: Table, line: Int, column: Int, text: Str) {
  tab.click(sheet.title)
  tab.click(cell(line, column))
  tab.paste(css("#sheet"), "{text}\n")
}

// Each of these leaves DIV's voltage in the third interval chosen.
fn make(tab: BrowserTab, change: Change, pick: Size) {
  match change {
    :rating => {
      (lowest, highest) = [(-1000, 2000), (-1400, 2000), (-10, 10)][pick]
      paste_in(tab, :coils, 0, 2, "{highest}\t3200\t{lowest}")
    }
    :coupling => paste_in(tab, :couplings, 0, 5, ["0.1", "1.7", "2"][pick])
    :time => paste_in(tab, :currents, 3, 0, ["45", "70", "200"][pick])
    :current => paste_in(tab, :currents, 3, 5, ["-1", "0.5", ""][pick])
    :tick => set_tick(tab, ["1", "7", "10"][pick])
    :undo => tab.press("ctrl+z")
    :redo => press_keys(tab, "ctrl+z ctrl+z ctrl+y")
    :other_tab => tab.store(:unsent, "plan", plan_file(saved_plan(tab).stretched(2, pick + 1)))
  }
}

test "a length that the page suggests is right after any run of changes" {
  set_time_limit(120s)
  (is_from_link, seed) = (each(false, true), each(0..2))
  var rng = random.new(u64(seed))
  tab = open_tab("/")
  weaken_cs(tab)
  if is_from_link { tab.click("Try 28 ms, which suits every supply here") }
  var changes = Change.all[..] + Change.all
  rng.shuffle(edit changes)
  for change in changes {
    make(tab, change, rng.below(3))
    (plan, tick) = (saved_plan(tab), tab.value(tick_box).to_int() else panic("it's a number"))
    (own, for_all) = (slow_cure(plan, [4], tick), slow_cure(plan, [0, 1, 2, 3, 4], tick))
    length = (if is_from_link { for_all else own } else { own }) else 0
    expect (change, tab.value(length_box)) == (change, if length == 0 { "" } else { "{length}" })
    expect links(tab).join("")
      == if for_all is some(found) and for_all != own {
        "Try {found} ms, which suits every supply here"
      } else {
        ""
      }
  }
}
