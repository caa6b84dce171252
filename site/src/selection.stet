// Which table is open, where its cursor is, and which check is being inspected. The cursor and the
// inspector follow each other.
import extra/data_table/cells { Block, Cell }
import ./currents { is_typed_outside }
import ./draft
import ./report { Check, Limit }
import ./tables { Table }

const first_check = Check { interval: 0, coil: 0, limit: :voltage }

pub var open_table = Table.currents
var wanted = Cell { line: 0, column: 1 }
var wanted_check = first_check

// The corner of the selected block that's opposite the cursor.
var anchor: Cell? = none

pub live texts = @open_table.texts(draft.plan, draft.report)
pub live last = Cell { line: @texts.size - 1, column: @texts[0].size - 1 }

// A table can shrink under the cursor, which then moves to the nearest cell that's left.
pub live cursor = within(@wanted, @last)
pub live block = Block.between(@cursor, within(@anchor else @cursor, @last))

pub live inspected = Check {
  ..@wanted_check,
  interval: min(@wanted_check.interval, draft.plan.interval_count() - 1),
  coil: min(@wanted_check.coil, draft.plan.coils.size - 1),
}

fn within(cell: Cell, corner: Cell) -> Cell {
  Cell { line: min(cell.line, corner.line), column: min(cell.column, corner.column) }
}

// Forgets any cells that the table has lost, so that the cursor stays put if it grows again.
pub fn settle() {
  (@wanted, @anchor) = (@cursor, @anchor.map(corner => within(corner, @last)))
}

pub fn go_to(cell: Cell, extend: Bool = false) {
  @anchor = if extend { @anchor else @cursor } else { none }
  @wanted = cell

  interval = min(@open_table.interval_at(cell.line) else return, draft.plan.interval_count() - 1)
  coil = if cell.column == 0 { @inspected.coil } else { cell.column - 1 }
  @wanted_check = check_of_interest(cell.line, interval, coil)
}

fn check_of_interest(line: Size, interval: Size, coil: Size) -> Check {
  reading = draft.report.readings[interval][coil]
  has_currents = @open_table is :currents and line < draft.plan.rows.size
  if has_currents and is_typed_outside(draft.plan, coil, line) {
    return Check.of_current(line, coil)
  }

  limit: Limit = match @open_table {
    :heating => :heat
    :currents if reading.is_too_hot and not reading.is_over_voltage => :heat
    else => :voltage
  }

  Check { interval, coil, limit }
}

pub fn inspect(check: Check) {
  @wanted_check = check
  if @open_table.interval_at(0) is none { return }
  line = if @open_table is :currents { check.row() } else { check.interval }
  (@wanted, @anchor) = (Cell { line, column: check.coil + 1 }, none)
}

pub fn inspect_first_failure() { inspect(draft.report.failures.first() else first_check) }

task start_at_first_failure { inspect_first_failure() }

pub fn open(table: Table) {
  (@open_table, @wanted, @anchor) = (table, Cell { line: 0, column: 1 }, none)
  limit: Limit = match table {
    :voltages => :voltage
    :heating => :heat
    else => @inspected.limit
  }

  inspect(@inspected.with_limit(limit))
  scroll_to_cursor()
}

pub fn scroll_to_cursor() {
  Window.reveal_row("scroller", "{@cursor.line}")
  Window.scroll_into_view("cell-{@cursor.line}-{@cursor.column}")
}

pub fn focus_line(line: Size) {
  go_to(Cell { line, column: @cursor.column })
  Window.focus("sheet")
  scroll_to_cursor()
}
