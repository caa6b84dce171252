// The buttons that add to the open table, or take from it, at the cursor.
import icons { Icon }
import ./draft
import ./editor
import ./reshape { with_new_coil, with_row_at, without_coil, without_rows }
import ./selection

pub view TableTools() {
  <div>
    match selection.open_table {
      :currents => <RowTools/>
      :coils | :couplings => <CoilTools/>
      :voltages | :heating => {}
    }
  </div>
}

view RowTools() {
  live count = draft.plan.rows.size
  live first = selection.block.top
  live last = min(selection.block.bottom, @count - 1)

  fn insert(place: Size) {
    if editor.attempt(plan => with_row_at(plan, place)) { selection.focus_line(place) }
  }

  fn delete(from: Size, to: Size) {
    if editor.attempt(plan => without_rows(plan, from, to)) { selection.focus_line(from) }
  }

  <button class="ghost small" on.click={insert(@first)}>
    <Icon name={icons.arrow_up_to_line}/>"Insert above"
  </button>
  <button class="ghost small" on.click={insert(@last + 1)}>
    <Icon name={icons.arrow_down_to_line}/>"Insert below"
  </button>
  <button class="ghost small" disabled={@first == @count} on.click={delete(@first, @last)}>
    <Icon name={icons.trash_2}/>
    if @last > @first { "Delete rows" } else { "Delete row" }
  </button>
}

view CoilTools() {
  live place = selection.cursor.line

  fn add() {
    if editor.attempt(with_new_coil) { selection.focus_line(draft.plan.coils.size - 1) }
  }

  fn remove(coil: Size) {
    if editor.attempt(plan => without_coil(plan, coil)) { selection.focus_line(coil) }
  }

  <button class="ghost small" on.click={add()}><Icon name={icons.plus}/>"Add coil"</button>
  <button class="ghost small" on.click={remove(@place)}>
    <Icon name={icons.trash_2}/>"Remove {draft.plan.coils[@place].name}"
  </button>
}
