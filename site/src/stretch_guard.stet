// A press of Stretch makes at most one stretch: the one whose forecast was showing, on the plan
// that it was forecast for. The button submits a form, and the guard stops any other press from
// doing so.
import extra/data_table/cells { Cell }
import ./draft
import ./editor
import ./plan { Plan }
import ./report { Check }
import ./selection
import ./stretch_length { stretch_length }
import ./tables { Table }
import ./tick_box
import ./units { Span }

// The stretch that's forecast, which has no `extra` while the button is disabled.
data Offer { plan: Plan, interval: Size, extra: Span? }

// What was showing when a press began, and whether a cell or the tick was half typed.
data Press { offer: Offer, has_entry: Bool }

// The plan and the chosen cell. The notice to press again lasts until either changes.
data Situation { plan: Plan, sheet: Table, cursor: Cell, check: Check }

live situation = Situation {
  plan: draft.plan,
  sheet: selection.open_table,
  cursor: selection.cursor,
  check: selection.inspected,
}

pub helper stretch_guard(interval: Size, length: stretch_length) {
  var press: Press? = none

  // Where a press left things when it kept an entry and didn't stretch.
  var entry_kept_in: Situation? = none

  live offer = Offer { plan: draft.plan, interval, extra: length.extra }
  pub live has_offer = @offer.extra is not none
  pub live needs_second_press = @entry_kept_in is not none

  task forget_kept_entry {
    restart on @situation

    if @entry_kept_in != @situation { @entry_kept_in = none }
  }

  fn press_now() -> Press {
    Press {
      offer: @offer,
      has_entry: editor.open_cell is not none or tick_box.typing.is_half_typed(),
    }
  }

  pub fn begin_press() { @press = press_now() }

  // A half-typed cell is kept as it loses the focus, which is after the pointer goes down and
  // before the click. So a press only submits the form if the offer is still the one it began with.
  pub fn finish_press(event: PointerEvent) {
    // A key's press has no count of clicks, and begins here.
    if event.click_count == 0 { @press = none }
    began = @press.take() else press_now()

    // The rest of a double click belongs to the press that its first click made.
    if event.click_count > 1 { return event.prevent_default() }

    // Not every way of pressing a button moves the focus.
    editor.leave()
    tick_box.leave()
    if began.offer == @offer { return }
    event.prevent_default()
    if began.has_entry { @entry_kept_in = @situation }
  }

  // A new tick can rewrap the answer and move the button from under the pointer. So a half-typed
  // one holds on to the focus, and is kept as the press finishes.
  pub fn hold_focus(event: PointerEvent) {
    if tick_box.typing.is_half_typed() { event.prevent_default() }
  }
}

pub view StretchButton(guard: stretch_guard) {
  <button
    class="primary"
    disabled={not guard.has_offer}
    on.pointerdown={guard.begin_press()}
    on.mousedown={guard.hold_focus(event)}
    on.click={guard.finish_press(event)}
  >
    "Stretch"
  </button>
}
