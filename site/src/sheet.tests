// Compares the table's keys and clicks with a plain spreadsheet, so that whatever is typed is seen
// to go where it was meant to. What an entry does to a plan is tested elsewhere, and is taken as
// given here.
import random
import test_tabs { BrowserTab, css, wait }
import ./entries { Entry }
import ./formats { read_plan }
import ./plan { Plan }
import ./report { Report }
import ./samples { pair, single }
import ./steps { cell, chosen_cell, is_in_table, open_with }
import ./tables { Table }

with test_tabs

// A run takes several seconds in Chromium, which is too slow for the 200 that a parameter would
// get.
const runs = 12

type Step =
  | digit
  | tab
  | shift_tab
  | escape
  | enter
  | f2
  | up
  | down
  | left
  | right
  | undo
  | paste
  | click
  | double_click
  | tap

// `place` counts the cells in the order that they're read. `entry` is what an open cell has, and
// `is_opened` says that it was opened for editing, and not just typed over.
data Spreadsheet {
  sheet: Table,
  plan: Plan,
  earlier_plans: List<Plan> = [],
  place: Int = 0,
  entry: Text? = none,
  caret: Int = 0,
  is_opened: Bool = false,
  is_half_typed: Bool = false,
  is_after_idle_escape: Bool = false,
  has_left: Bool = false,
}

fn Spreadsheet.texts(self) -> List<Text> {
  @sheet.texts(@plan, Report(@plan)).flat_map(line => line)
}

fn Spreadsheet.width(self) -> Int { @sheet.headings(@plan).size }

fn Spreadsheet.cell(self, place: Int) -> Text { cell(place / @width(), place % @width()) }

// Returns false if an entry is refused, and so is still open.
fn Spreadsheet.end_entry(edit self) -> Bool {
  text = @entry else return true
  entry = Entry { line: @place / @width(), column: @place % @width(), text }
  next = @sheet.entered(@plan, [entry]) catch _ { return false }
  if next != @plan { @earlier_plans.push(@plan) }
  @plan = next
  @entry = none
  true
}

fn Spreadsheet.move_by(edit self, cells: Int) {
  if @end_entry() and 0 <= @place + cells < @texts().size { @place += cells }
}

fn Spreadsheet.tab_by(edit self, cells: Int) {
  if not @end_entry() { return }
  @has_left = @is_after_idle_escape or not (0 <= @place + cells < @texts().size)
  if not @has_left { @place += cells }
}

fn Spreadsheet.open(edit self) {
  if @sheet.is_calculated() { return }
  @is_opened = true
  if @entry is none { @show_own_text() }
}

fn Spreadsheet.show_own_text(edit self) {
  (@entry, @caret, @is_half_typed) = (@texts()[@place], @texts()[@place].size, false)
}

fn Spreadsheet.undo(edit self) {
  if @entry is not none and @is_half_typed {
    if @is_opened { @show_own_text() } else { @entry = none }
  } else if @earlier_plans.pop() is some(earlier) {
    (@plan, @entry) = (earlier, none)
    while @place >= @texts().size { @place -= @width() }
  }

  @caret = (@entry else "").size
}

fn Spreadsheet.write(edit self, added: Str) {
  if @sheet.is_calculated() { return }
  if @entry is none { (@caret, @is_opened) = (0, false) }
  text = @entry else ""
  @entry = "{text[..@caret]}{added}{text[@caret..]}"
  @caret += added.size
  @is_half_typed = true
}

fn Spreadsheet.move_sideways(edit self, step: Int) {
  if @entry is some(text) and @is_opened {
    @caret = (@caret + step).clamp(0, text.size)
  } else {
    @move_by(if 0 <= @place % @width() + step < @width() { step } else { 0 })
  }
}

fn Spreadsheet.paste(edit self, text: Str) {
  had_entry = @entry is not none
  @write(text)
  if not had_entry and not @end_entry() { @entry = none }
}

// A refused entry is dropped when another cell is chosen.
fn Spreadsheet.point_at(edit self, place: Int, step: Step) {
  was_chosen = place == @place
  if not was_chosen and not @end_entry() { @entry = none }
  @place = place
  if step is :double_click or (step is :tap and was_chosen) { @open() }
  @caret = (@entry else "").size
}

fn Spreadsheet.follow(edit self, step: Step, digit: Int, place: Int) {
  had_entry = @entry is not none
  @has_left = false
  match step {
    :digit => @write("{digit}")
    :tab => @tab_by(1)
    :shift_tab => @tab_by(-1)
    :escape => @entry = none
    :enter => if had_entry { @move_by(@width()) } else { @open() }
    :f2 => @open()
    :undo => @undo()
    :paste => @paste("{digit}")
    :click | :double_click | :tap => @point_at(place, step)
    :left => @move_sideways(-1)
    :right => @move_sideways(1)
    :up => @move_by(-@width())
    :down => @move_by(@width())
  }

  @is_after_idle_escape = step is :escape and not had_entry
}

fn perform(tab: BrowserTab, step: Step, digit: Int, target: Str) {
  match step {
    :digit => tab.press("{digit}")
    :shift_tab => tab.press("shift+tab")
    :undo => tab.press("ctrl+z")
    :paste => tab.paste(css(":focus"), "{digit}")
    :click | :double_click | :tap => {
      // Any sooner, and it could be the rest of a double click.
      wait(600ms)
      match step {
        :click => tab.click(target)
        :tap => tab.tap(target)
        else => tab.double_click(target)
      }
    }
    else => tab.press(step.name)
  }

  // It's left to the browser where these put the caret.
  if step is :click | :double_click | :tap | :undo and tab.is_visible("Cell value") {
    tab.press("end")
  }
}

// Takes a step on the page and in the model, and comes back to the table if that left it. `place`
// is the cell that a pointer goes to.
fn compare(tab: BrowserTab, edit model: Spreadsheet, step: Step, digit: Int = 1, place: Int = 0) {
  model.follow(step, digit, place)
  perform(tab, step, digit, model.cell(place))
  entry: Text? = if tab.is_visible("Cell value") { tab.value("Cell value") } else { none }
  expect (step, chosen_cell(tab), entry, is_in_table(tab))
    == (step, model.cell(model.place), model.entry, not model.has_left)
  expect read_plan(tab.stored(:unsent, "plan") else "") == model.plan
  if model.has_left { tab.focus(css("#sheet")) }
}

fn open_at_first_cell(model: Spreadsheet) -> BrowserTab {
  tab = open_with(model.plan)
  tab.click(model.sheet.title)
  tab.press_in(css("#sheet"), "ctrl+home")
  tab
}

test "Tab and Shift+Tab visit every cell of every table, and leave it only at its ends" {
  set_time_limit(120s)
  var model = Spreadsheet { sheet: each(Table.all), plan: pair() }
  tab = open_at_first_cell(model)
  is_opened = each(false, true)
  for step in [Step.tab, :shift_tab] {
    for _ in model.texts() {
      if is_opened { compare(tab, edit model, :enter) }
      compare(tab, edit model, step)
    }

    expect model.has_left
  }
}

test "a click, a double click or a tap does the same to any cell, but a tap opens a chosen one" {
  set_time_limit(120s)
  var model = Spreadsheet { sheet: each(Table.currents, :coils, :couplings), plan: pair() }
  tab = open_at_first_cell(model)
  for pointing in [Step.click, :double_click, :tap] {
    for is_chosen in [false, true] {
      for writing in [Step.digit, :paste] {
        compare(tab, edit model, :click, place: if is_chosen { 4 } else { 0 })
        for step in [pointing, writing, :escape] { compare(tab, edit model, step, place: 4) }
      }
    }
  }
}

test "however an entry ends, the cursor goes on from its cell, though the table shrank and grows" {
  set_time_limit(120s)
  var model = Spreadsheet { sheet: :currents, plan: single([(0, 0), (1, 0)]) }
  tab = open_at_first_cell(model)
  for ending in [Step.tab, :shift_tab, :enter, :up, :down, :left, :right, :paste] {
    // This adds a row and goes below it, and then takes that row away.
    for step in [Step.click, :digit, :enter, :undo] {
      compare(tab, edit model, step, digit: 5, place: 4)
    }

    if ending is not :paste { compare(tab, edit model, :digit, digit: 6) }
    for step in [ending, :undo] { compare(tab, edit model, step, digit: 6) }
  }
}

test "any run of keys and clicks does what it does in a plain spreadsheet" {
  set_time_limit(120s)
  var rng = random.new(u64(each(0..runs)))
  var model = Spreadsheet { sheet: Table.all[rng.below(Table.all.size)], plan: pair() }
  tab = open_at_first_cell(model)

  // Most mistakes need an entry, so a third of the steps type.
  for _ in 0..60 {
    step: Step = if rng.below(3) == 0 { :digit } else { Step.all[rng.below(Step.all.size)] }
    place = if rng.below(2) == 0 { model.place } else { rng.below(model.texts().size) }
    compare(tab, edit model, step, digit: rng.below(10), place: place)
  }
}
