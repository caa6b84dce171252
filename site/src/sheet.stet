// Draws the open table as a spreadsheet. The table has the focus, except while a cell is edited.
import extra/data_table/cells { Cell }
import ./cell_views { Contents, Heading }
import ./draft
import ./editor
import ./selection
import ./table_clipboard
import ./table_keys

// This runs for as long as the button is down, even if it's let go outside the table.
action drag() {
  restart if running

  await Window.wait_for(["pointerup", "pointercancel", "contextmenu"])
}

pub view Sheet() {
  live cursor = selection.cursor

  <div id="scroller" class="scroller">
    <table
      id="sheet"
      role="grid"
      tabindex="0"
      aria-multiselectable="true"
      aria-label={selection.open_table.title}
      aria-activedescendant="cell-{@cursor.line}-{@cursor.column}"
      on.paste={table_clipboard.paste(event)}
      on.keydown={table_keys.press(event)}
      on.pointerdown={table_keys.forget_escape()}
      on.blur={table_keys.forget_escape()}
    >
      <thead>
        <tr>
          for column, heading in selection.open_table.headings(draft.plan) key column {
            <th scope="col"><Heading column={column} text={heading}/></th>
          }
        </tr>
      </thead>
      <tbody>
        for line, texts in selection.texts key line row_height 33 {
          <tr>
            for column, text in texts key column {
              cell = Cell { line, column }
              <SheetCell
                cell={cell}
                text={text}
                is_current={cell == @cursor}
                is_selected={selection.block.has(cell)}
              />
            }
          </tr>
        }
      </tbody>
    </table>
  </div>
  if editor.problem is some(problem) {
    <p class="message refused" role="alert">{problem}</p>
  } else {
    <p class="message">{selection.open_table.hint()}</p>
  }
}

view SheetCell(cell: Cell, text: Str, is_current: Bool, is_selected: Bool) {
  var was_current = false
  var is_by_finger = false

  fn point(event: PointerEvent) {
    (@was_current, @is_by_finger) = (is_current and not event.shift, event.touch)
    drag()
    if editor.open_cell != cell { editor.leave() }
    selection.go_to(cell, extend: event.shift)
  }

  // A finger has no Enter or F2 to press, so one tap opens the current cell. A mouse takes two
  // clicks.
  fn finish_click(event: PointerEvent) {
    if @was_current and (@is_by_finger or event.click_count > 1) { editor.open_for_editing() }
  }

  <td
    id="cell-{cell.line}-{cell.column}"
    role="gridcell"
    class.current={is_current}
    aria-selected={is_selected}
    on.pointerdown={point(event)}
    on.pointerenter={
      if drag.running and editor.open_cell is none { selection.go_to(cell, extend: true) }
    }
    on.click={finish_click(event)}
  >
    <Contents cell={cell} text={text}/>
    if editor.open_cell == cell {
      <input
        id="cell-value"
        aria-label="Cell value"
        autocomplete="off"
        autofocus
        aria-invalid={editor.problem is not none}
        value={editor.under_way?.typing.text else text}
        on.input={editor.set_typed(value)}
        on.blur={editor.leave()}
      />
    }
  </td>
}
