import test_tabs { BrowserTab, css, open_tab, wait }
import ./entries { Entry }
import ./examples { tokamak }
import ./formats { plan_file }
import ./samples { single }
import ./steps {
  cell, column_of, enter, forecast, length_box, open_with, saved_plan, tick_box, type_in,
}
import ./units { Kiloamps }

with test_tabs

const press_again = "Your entry was kept. Press Stretch again."

fn shown_length(tab: BrowserTab) -> Span {
  tab.value(length_box).to_int() else panic("none is shown")
}

type Gesture = click | tap

// A kept entry can move the button from under the pointer, which `click` and `tap` wouldn't allow.
fn press_stretch(tab: BrowserTab, press: Gesture) {
  match press {
    :click => {
      tab.hover("Stretch")
      tab.pointer_down()
      tab.pointer_up()
    }
    :tap => {
      tab.finger_down("Stretch", 30.0, 15.0)
      tab.finger_up()
    }
  }
}

test "a half-typed current isn't stretched on the forecast for the old one" {
  tab = open_tab("/")
  tab.click(cell(6, 1))
  tab.type(length_box, "100")
  type_in(tab, 6, 1, "-17.5")
  expect tab.is_visible("Causes no new failure.")
  tab.click("Stretch")
  expect (column_of(tab, 1)[6], column_of(tab, 0)[8], tab.value(length_box))
    == ("-17.5", "2200", "100")
  expect tab.is_visible(press_again)
  expect forecast(tab)[1..]
    == ["Puts CS's heat over the limit.", "Makes worse: DIV's heat (1032.3 → 1110.7 kJ)."]
  tab.click("Stretch")
  expect column_of(tab, 0)[8] == "2300" and not tab.is_visible(press_again)
}

// Each of these leaves the example's first failure chosen.
table HalfTyped | sheet: Table | line: Size | column: Size | text: Str {
  time          | :currents    | 3          | 0            | "70"
  current       | :currents    | 3          | 5            | "0.1"
  new_limit     | :coils       | 4          | 2            | "200"
  coupling      | :couplings   | 0          | 5            | "1.7"
  moves_away    | :coils       | 0          | 2            | "100"
  same_value    | :currents    | 3          | 0            | "60.0"
  refused       | :coils       | 4          | 2            | "1,5"
}

test "a press makes the stretch that was forecast, unless it keeps an entry that changes the plan" {
  set_time_limit(120s)
  (entry, press) = (each(HalfTyped.all), each(Gesture.all))
  tab = open_tab("/")
  tab.click(entry.sheet.title)
  if press is :tap { tab.type(length_box, "7") }
  type_in(tab, entry.line, entry.column, entry.text)
  (length, typed) =
    (shown_length(tab), Entry { line: entry.line, column: entry.column, text: entry.text })
  entered = entry.sheet.entered(tokamak(), [typed]) catch _ { tokamak() }
  tab.hover("Stretch")
  place = tab.bounding_box("Stretch")

  press_stretch(tab, press)
  if entered != tokamak() {
    expect saved_plan(tab) == entered
    expect tab.is_visible(press_again) or tab.bounding_box("Stretch") != place
    if press is :tap { expect shown_length(tab) == 7 }
    next_length = shown_length(tab)
    wait(1s)
    press_stretch(tab, press)
    expect saved_plan(tab) == entered.stretched(2, next_length)
  } else {
    expect saved_plan(tab) == entered.stretched(2, length)
    expect tab.has_text(css("body"), "That entry wasn't kept.") == (entry is :refused)
  }

  expect not tab.is_visible(press_again)
}

test "a plan that changes while Stretch is held down isn't stretched" {
  tab = open_tab("/")
  enter(tab, 3, 0, "70")
  tab.click(cell(3, 5))
  tab.hover("Stretch")
  tab.pointer_down()
  if each(true, false) {
    tab.press("ctrl+z")
  } else {
    tab.store(:unsent, "plan", plan_file(tokamak()))
  }

  tab.pointer_up()
  expect saved_plan(tab) == tokamak() and shown_length(tab) == 18
  expect not tab.is_visible(press_again)
}

test "a press that begins with no forecast stretches nothing, though its entry brings one" {
  // The list of failures is full, so one more doesn't move the button.
  currents: List<Kiloamps> = [0, 0.5, 1, 9, 0, 9, 0, 9, 0, 9]
  tab = open_with(single(List.filled_by(10, line => (10 * line, some(currents[line])))))
  type_in(tab, 2, 1, "2.5")
  expect tab.is_disabled("Stretch")
  press_stretch(tab, :click)
  expect column_of(tab, 0).last() == "90" and tab.is_visible(press_again)
}

test "a half-typed time is kept by one press, and its own cure is made by the next" {
  tab = open_tab("/")
  type_in(tab, 3, 0, "70")
  tab.click("Stretch")
  expect column_of(tab, 0)[2..5] == ["0", "70", "250"] and tab.value(length_box) == "8"
  tab.click("Stretch")
  expect column_of(tab, 0)[2..5] == ["0", "78", "258"]
}

test "one press stretches if the half-typed entry changes nothing, or is refused" {
  tab = open_tab("/")
  type_in(tab, 3, 0, each("60", "1,5"))
  tab.click("Stretch")
  expect column_of(tab, 0)[2..5] == ["0", "78", "268"]
}

test "a refused entry's toast doesn't take the press, though it lands on the button" {
  tab = open_tab("/")
  tab.resize(1280, 780)
  type_in(tab, 3, 0, "1,5")
  tab.hover("Stretch")
  tab.pointer_down()
  wait(1s)
  (button, toast) = (tab.bounding_box("Stretch"), tab.bounding_box(css(".toast")))
  expect toast.y < button.y + button.height / 2.0 < toast.y + toast.height
  tab.pointer_up()
  expect column_of(tab, 0)[3] == "78"
}

test "a typed length is what's added, even if a cell was left half typed" {
  tab = open_tab("/")
  tab.type(length_box, "100")
  type_in(tab, 3, 0, "70")
  tab.click("Stretch")
  expect column_of(tab, 0)[3..5] == ["70", "250"]
  tab.click("Stretch")
  expect column_of(tab, 0)[3..5] == ["170", "350"]
}

test "a half-typed tick that changes the length is kept by one press, and used by the next" {
  press = each(Gesture.all)
  tab = open_tab("/")
  tab.type(tick_box, "10")
  press_stretch(tab, press)
  expect saved_plan(tab) == tokamak() and shown_length(tab) == 20 and tab.is_visible(press_again)
  wait(1s)
  press_stretch(tab, press)
  expect saved_plan(tab) == tokamak().stretched(2, 20) and not tab.is_visible(press_again)
}

test "one press stretches if a half-typed tick leaves the length as it was, or is refused" {
  set_time_limit(120s)
  (text, length) = each(("9", 18), ("ten", 18), ("50", 7))
  tab = open_tab("/")
  if length != 18 { tab.type(length_box, "{length}") }
  tab.type(tick_box, text)
  press_stretch(tab, each(Gesture.all))
  expect saved_plan(tab) == tokamak().stretched(2, length)
  expect tab.value(tick_box) == (if text == "ten" { "1" } else { text })
  expect tab.has_text(css("body"), "That entry wasn't kept.") == (text == "ten")
}

test "nothing is stretched if another tab's tick changes the length while Stretch is held down" {
  tab = open_tab("/")
  tab.hover("Stretch")
  tab.pointer_down()
  tab.store(:local, "tick", "10")
  tab.hover("Stretch")
  tab.pointer_up()
  expect saved_plan(tab) == tokamak() and shown_length(tab) == 20
}

test "a click that leaves the focus in the cell keeps its entry too" {
  tab = open_tab("/")
  type_in(tab, 3, 0, "70")
  tab.fire_event("Stretch", "click")
  expect column_of(tab, 0)[3] == "70" and tab.is_visible(press_again)
}

test "Enter stretches after a press that was given up, though the plan has changed since" {
  tab = open_tab("/")
  type_in(tab, 3, 0, "70")
  tab.drag("Stretch", css(".answer"))
  expect column_of(tab, 0)[3] == "70"
  tab.press_in(each(length_box, "Stretch"), "enter")
  expect column_of(tab, 0)[3] == "78"
}

test "the notice to press again lasts until the plan or the chosen cell changes, and no longer" {
  tab = open_tab("/")
  type_in(tab, 3, 0, "70")
  tab.click("Stretch")
  tab.type(length_box, "9")
  wait(1m)
  expect tab.is_visible(press_again)

  // The time and DIV's current on its row are two cells, but they inspect the same ramp.
  (away, back) = each((Text("Undo"), Text("Redo")), (cell(3, 5), cell(3, 0)))
  for control in [away, back] {
    tab.click(control)
    expect not tab.is_visible(press_again)
  }
}

test "a double click adds the typed length, and not the next suggestion too" {
  tab = open_tab("/")
  tab.type(length_box, "5")
  tab.double_click("Stretch")
  expect column_of(tab, 0)[2..5] == ["0", "65", "255"] and tab.value(length_box) == "13"
  tab.click("Undo")
  expect saved_plan(tab) == tokamak() and tab.is_disabled("Undo")
}

// 50,000 ms and a current for DIV each move the button, which leaves the curve under the pointer.
test "a double click leaves the page just as one click does" {
  set_time_limit(120s)
  (length, column, entry) = each(
    ("5", 0, ""),
    ("18", 0, ""),
    ("50000", 0, ""),
    ("5", 0, "70"),
    ("5", 0, "1,5"),
    ("5", 5, "0.1"),
  )
  (once, twice) = (open_tab("/", browser: "once"), open_tab("/", browser: "twice"))
  for tab in [once, twice] {
    tab.type(length_box, length)
    if entry != "" { type_in(tab, 3, column, entry) }
  }

  press_stretch(once, :click)
  twice.double_click("Stretch")
  expect saved_plan(twice) == saved_plan(once) and twice.screen() == once.screen()
}

test "two separate presses make two stretches" {
  tab = open_tab("/")
  tab.type(length_box, "5")
  is_by_key = each(true, false)
  for _ in 0..2 {
    if is_by_key { tab.press("enter") } else { tab.click("Stretch") }
  }

  expect column_of(tab, 0)[3] == "78"
}
