// Which table is open, and where its cursor is.
import extra/data_table/cells { Cell }
import ./draft
import ./tables { Table }

pub var open_table = Table.currents
var wanted = Cell { line: 0, column: 1 }

pub live texts = @open_table.texts(draft.plan)
pub live last = Cell { line: @texts.size - 1, column: @texts[0].size - 1 }

// A table can shrink under the cursor, which then moves to the nearest cell that's left.
pub live cursor = within(@wanted, @last)

fn within(cell: Cell, corner: Cell) -> Cell {
  Cell { line: min(cell.line, corner.line), column: min(cell.column, corner.column) }
}

pub fn go_to(cell: Cell) { @wanted = cell }

pub fn scroll_to_cursor() {
  Window.scroll_into_view("cell-{@cursor.line}-{@cursor.column}")
}
