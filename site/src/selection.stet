// Which table is open, and where its cursor is.
import extra/data_table/cells { Block, Cell }
import ./draft
import ./tables { Table }

pub var open_table = Table.currents
var wanted = Cell { line: 0, column: 1 }

// The corner of the selected block that's opposite the cursor.
var anchor: Cell? = none

pub live texts = @open_table.texts(draft.plan)
pub live last = Cell { line: @texts.size - 1, column: @texts[0].size - 1 }

// A table can shrink under the cursor, which then moves to the nearest cell that's left.
pub live cursor = within(@wanted, @last)
pub live block = Block.between(@cursor, within(@anchor else @cursor, @last))

fn within(cell: Cell, corner: Cell) -> Cell {
  Cell { line: min(cell.line, corner.line), column: min(cell.column, corner.column) }
}

pub fn go_to(cell: Cell, extend: Bool = false) {
  @anchor = if extend { @anchor else @cursor } else { none }
  @wanted = cell
}

pub fn scroll_to_cursor() {
  Window.scroll_into_view("cell-{@cursor.line}-{@cursor.column}")
}
