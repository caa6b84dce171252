// Steps and questions that the page tests share. Lines and columns count from zero.
import test_tabs { BrowserTab, css, open_tab }
import ./examples { tokamak }
import ./formats { plan_file, read_plan }
import ./plan { Plan }

// The labels of the two boxes beside Stretch.
pub const tick_box = "Tick (ms)"
pub const length_box = "Milliseconds to add"

// Opens the page in a browser that has this plan saved.
pub fn open_with(plan: Plan) -> BrowserTab {
  tab = open_tab("/")
  tab.store(:unsent, "plan", plan_file(plan))
  tab.reload()
  tab
}

// Chooses a file with these contents for the Open button.
pub fn open_file(tab: BrowserTab, contents: [u8]) {
  tab.add_file("shot.json", "application/json", contents)
  tab.type(css("input[type=file]"), "shot.json")
}

pub fn cell(line: Int, column: Int) -> Text { css("#cell-{line}-{column}") }

// Opens a cell and types in it, but doesn't press Enter.
pub fn type_in(tab: BrowserTab, line: Int, column: Int, text: Str) {
  tab.click(cell(line, column))
  if not tab.is_visible("Cell value") { tab.press("enter") }
  tab.type("Cell value", text)
}

pub fn enter(tab: BrowserTab, line: Int, column: Int, text: Str) {
  type_in(tab, line, column, text)
  tab.press("enter")
}

// What one column of the open table shows, without the line for a new time.
pub fn column_of(tab: BrowserTab, column: Int) -> List<Text> {
  tab.texts(css("#sheet td:nth-child({column + 1}) .figure"))
}

pub fn problem(tab: BrowserTab) -> Text { tab.texts(css(".refused")).join("") }

// Each failure in the list, as its coil, its interval and its figures.
pub fn failures(tab: BrowserTab) -> List<Text> {
  parts = tab.texts(css(".failure .name, .failure .when, .failure .excess"))
  List.filled_by(parts.size / 3, index => parts[3 * index..3 * index + 3].join(", "))
}

pub fn choose_failure(tab: BrowserTab, showing: Str) {
  tab.click(css(".failure", showing: showing))
}

// Presses each of these keys, which have spaces between them.
pub fn press_keys(tab: BrowserTab, keys: Str) {
  for key in keys.split(' ') { tab.press(key) }
}

// What one line of the open table shows, after its first column.
pub fn row_of(tab: BrowserTab, line: Int) -> List<Text> {
  tab.texts(css("[id^=cell-{line}-]:not(:first-child) .figure"))
}

pub fn chosen_cell(tab: BrowserTab) -> Text {
  css("#{tab.attribute(css("td.current"), "id") else panic("a cell has an id")}")
}

pub fn is_in_table(tab: BrowserTab) -> Bool { tab.count(css("#sheet:focus-within")) == 1 }

pub fn set_tick(tab: BrowserTab, text: Str) {
  tab.type(tick_box, text)
  tab.press("enter")
}

// What the inspector says of whether a stretch would cure the chosen check.
pub fn answer(tab: BrowserTab) -> Text { tab.texts(css(".answer")).join("") }

pub fn forecast(tab: BrowserTab) -> List<Text> { tab.texts(css(".forecast li")) }

// The link to the length that suits every supply, if there is one.
pub fn links(tab: BrowserTab) -> List<Text> { tab.texts(css("#inspector p > .link")) }

// The example's CS then fails in DIV's interval. It needs -1797 V at 60 ms, of which 99 V is R·I,
// so it takes 28 ms more to come within -1200 V. This leaves Coils open.
pub fn weaken_cs(tab: BrowserTab) {
  tab.click("Coils")
  enter(tab, 0, 4, "-1200")
}

// DIV's voltage failure is chosen, in Currents.
pub fn open_with_weaker_cs() -> BrowserTab {
  tab = open_tab("/")
  weaken_cs(tab)
  tab.click("Currents")
  choose_failure(tab, "-282.0")
  tab
}

pub fn click_along(tab: BrowserTab, chart: Str, fraction: F64) {
  frame = css(".plot:has(svg[aria-label^='{chart}'])")
  tab.point_at(frame, tab.bounding_box(frame).width * fraction, 5.0)
  tab.pointer_down()
  tab.pointer_up()
}

// Names the chosen check's coil and its time.
pub fn heading(tab: BrowserTab) -> Text { tab.texts(css("#inspector h2")).join("") }

// The browser has no plan saved until the example is changed.
pub fn saved_plan(tab: BrowserTab) -> Plan {
  read_plan(tab.stored(:unsent, "plan") else return tokamak())
}
