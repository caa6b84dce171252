// Says whether a stretch would cure a supply's failure, and lets one be tried before it's made.
import extra/data_table/cells { Cell }
import ./answer { Answer }
import ./draft
import ./editor
import ./forecast { Forecast }
import ./plan { Plan }
import ./report { Check }
import ./selection
import ./stretch_curve { StretchCurve }
import ./stretch_length { LengthBox, stretch_length }
import ./tables { Table }
import ./tick
import ./tick_box { TickBox }
import ./units { Span }

// The stretch that's forecast, which has no `extra` while the button is disabled.
data Offer { plan: Plan, interval: Size, extra: Span? }

// What was showing when a press began, and whether a cell or the tick was half typed.
data Press { offer: Offer, has_entry: Bool }

// The plan and the chosen cell. The notice to press again lasts until either changes.
data Situation { plan: Plan, sheet: Table, cursor: Cell, check: Check }

live situation = Situation {
  plan: draft.plan,
  sheet: selection.open_table,
  cursor: selection.cursor,
  check: selection.inspected,
}

pub view Stretcher(own: Size, interval: Size) {
  var press: Press? = none

  // Where a press left things when it kept an entry and didn't stretch.
  var entry_kept_in: Situation? = none

  live length = stretch_length(own, interval)
  live offer = Offer { plan: draft.plan, interval, extra: @length.extra }

  task forget_kept_entry {
    restart on @situation

    if @entry_kept_in != @situation { @entry_kept_in = none }
  }

  fn press_now() -> Press {
    Press { offer: @offer, has_entry: editor.editing is not none or tick.typed is not none }
  }

  // A half-typed cell is kept as it loses the focus, which is after the pointer goes down and
  // before the click. So a press only submits the form if the offer is still the one it began with.
  fn finish_press(event: PointerEvent) {
    // A key's press has no count of clicks, and begins here.
    if event.click_count == 0 { @press = none }
    began = @press.take() else press_now()

    // The rest of a double click belongs to the press that its first click made.
    if event.click_count > 1 { return event.prevent_default() }

    // Not every way of pressing a button moves the focus.
    editor.leave()
    tick.leave()
    if began.offer == @offer { return }
    event.prevent_default()
    if began.has_entry { @entry_kept_in = @situation }
  }

  // A new tick can rewrap the answer and move the button from under the pointer. So a half-typed
  // one holds on to the focus, and is kept as the press finishes.
  fn hold_focus(event: PointerEvent) {
    if tick.typed is not none { event.prevent_default() }
  }

  fn stretch() {
    draft.change_to(draft.plan.stretched(interval, @length.extra else return))
    @length.choose(:own_cure)
  }

  <Answer own={own} interval={interval} cure={@length.cure}/>
  if @length.cure_for_all is :stretch(for_all) and @length.cure_for_all != @length.cure {
    <p>
      <button class="link" on.click={@length.choose(:for_all)}>
        "Try {for_all} ms, which suits every supply here"
      </button>
    </p>
  }
  <StretchCurve
    own={own}
    interval={interval}
    extra={@length.extra else 0}
    suggested={@length.suggested}
    on.pick={@length.choose(:typed("{value}"))}
  />
  <div class="controls">
    // This is outside the form, so that Enter in it doesn't stretch.
    <TickBox/>
    <form on.submit={stretch()}>
      <LengthBox length={@length}/>
      <button
        class="primary"
        disabled={@length.extra is none}
        on.pointerdown={@press = press_now()}
        on.mousedown={hold_focus(event)}
        on.click={finish_press(event)}
      >
        "Stretch"
      </button>
    </form>
  </div>
  if tick.problem is some(why) { <p class="danger" role="alert">{why}</p> }
  if @entry_kept_in is not none {
    <p class="kept warning" role="alert">"Your entry was kept. Press Stretch again."</p>
  }
  if @length.extra is some(extra) {
    <Forecast own={own} interval={interval} extra={extra}/>
  } else if not @length.text.is_blank() {
    <p class="danger" role="alert">
      "Type a whole number of milliseconds, from 1 to {draft.plan.room()}."
    </p>
  }
}
