// Says whether a stretch would cure a supply's failure, and lets one be tried before it's made.
import extra/data_table/cells { Cell }
import widgets/shortcuts
import ./answer { Answer }
import ./cure { shortest_cure }
import ./draft
import ./editor
import ./forecast { Forecast }
import ./plan { Plan }
import ./report { Check }
import ./selection
import ./stretch_curve { StretchCurve }
import ./tables { Table }
import ./tick
import ./undo_keys
import ./units { Span }

// Where the length in the box comes from. `typed` may have been picked on the curve. The page's
// own suggestions hold no number, so that they can't go stale.
type Length = own_cure | for_all | typed(Text)

// The stretch that's forecast, which has no `extra` while the button is disabled.
data Offer { plan: Plan, interval: Size, extra: Span? }

// What was showing when a press began, and whether a cell or the tick was half typed.
data Press { offer: Offer, has_entry: Bool }

// The plan and the chosen cell. The notice to press again lasts until either changes.
data Situation { plan: Plan, sheet: Table, cursor: Cell, check: Check }

live situation = Situation {
  plan: draft.plan,
  sheet: selection.open_table,
  cursor: selection.cursor,
  check: selection.inspected,
}

pub view Stretcher(own: Size, interval: Size) {
  var length = Length.own_cure
  var press: Press? = none

  // What Ctrl+Z goes back to, while a length is half typed.
  var before_typing: Length? = none

  // Where a press left things when it kept an entry and didn't stretch.
  var entry_kept_in: Situation? = none

  live cure = shortest_cure(draft.plan, [own], interval, tick: tick.in_force)
  live every_coil: List<Size> = List.filled_by(draft.plan.coils.size, coil => coil)
  live cure_for_all = shortest_cure(draft.plan, @every_coil, interval, tick: tick.in_force)
  live suggested: Span = if @cure is :stretch(found) { found } else { 0 }
  live text: Text = match @length {
    :typed(typed) => typed
    :for_all if @cure_for_all is :stretch(for_all) and for_all > 0 => "{for_all}"
    else => if @suggested > 0 { "{@suggested}" } else { "" }
  }

  live extra = read_stretch(@text, draft.plan.room())
  live offer = Offer { plan: draft.plan, interval, extra: @extra }

  task forget_typed_length {
    restart on own, interval

    choose(:own_cure)
  }

  task forget_kept_entry {
    restart on @situation

    if @entry_kept_in != @situation { @entry_kept_in = none }
  }

  fn choose(chosen: Length) { (@length, @before_typing) = (chosen, none) }

  fn type_length(typed: Str) {
    @before_typing = @before_typing else @length
    @length = :typed(typed)
  }

  fn press_in_box(event: KeyEvent) {
    if @before_typing is some(earlier) and undo_keys.takes_back_typing(event) { choose(earlier) }
  }

  fn press_now() -> Press {
    Press { offer: @offer, has_entry: editor.editing is not none or tick.typed is not none }
  }

  // A half-typed cell is kept as it loses the focus, which is after the pointer goes down and
  // before the click. So a press only submits the form if the offer is still the one it began with.
  fn finish_press(event: PointerEvent) {
    // A key's press has no count of clicks, and begins here.
    if event.click_count == 0 { @press = none }
    began = @press.take() else press_now()

    // The rest of a double click belongs to the press that its first click made.
    if event.click_count > 1 { return event.prevent_default() }

    // Not every way of pressing a button moves the focus.
    editor.leave()
    tick.leave()
    if began.offer == @offer { return }
    event.prevent_default()
    if began.has_entry { @entry_kept_in = @situation }
  }

  // A new tick can rewrap the answer and move the button from under the pointer. So a half-typed
  // one holds on to the focus, and is kept as the press finishes.
  fn hold_focus(event: PointerEvent) {
    if tick.typed is not none { event.prevent_default() }
  }

  fn stretch() {
    draft.change_to(draft.plan.stretched(interval, @extra else return))
    choose(:own_cure)
  }

  <Answer own={own} interval={interval} cure={@cure}/>
  if @cure_for_all is :stretch(for_all) and @cure_for_all != @cure {
    <p>
      <button class="link" on.click={choose(:for_all)}>
        "Try {for_all} ms, which suits every supply here"
      </button>
    </p>
  }
  <StretchCurve
    own={own}
    interval={interval}
    extra={@extra else 0}
    suggested={@suggested}
    on.pick={choose(:typed("{value}"))}
  />
  <div class="controls">
    <TickBox/>
    <form on.submit={stretch()}>
      <label class="input">
        "Add"
        <input
          aria-label="Milliseconds to add"
          inputmode="numeric"
          autocomplete="off"
          value={@text}
          on.input={type_length(value)}
          on.keydown={press_in_box(event)}
          on.blur={@before_typing = none}
        />
        "ms"
      </label>
      <button
        class="primary"
        disabled={@extra is none}
        on.pointerdown={@press = press_now()}
        on.mousedown={hold_focus(event)}
        on.click={finish_press(event)}
      >
        "Stretch"
      </button>
    </form>
  </div>
  if tick.problem is some(why) { <p class="danger" role="alert">{why}</p> }
  if @entry_kept_in is not none {
    <p class="kept warning" role="alert">"Your entry was kept. Press Stretch again."</p>
  }
  if @extra is some(extra) {
    <Forecast own={own} interval={interval} extra={extra}/>
  } else if not @text.is_blank() {
    <p class="danger" role="alert">
      "Type a whole number of milliseconds, from 1 to {draft.plan.room()}."
    </p>
  }
}

fn read_stretch(text: Str, room: Span) -> Span? {
  extra = try text.trim().to_int()
  if 1 <= extra <= room { extra } else { none }
}

// It's outside the form, so that Enter in it doesn't stretch.
view TickBox() {
  fn press(event: KeyEvent) {
    match shortcuts.keys_of(event) else "" {
      "enter" => tick.keep()
      "escape" => tick.cancel()
      else => if tick.typed is not none and undo_keys.takes_back_typing(event) { tick.cancel() }
    }
  }

  <label class="input tick">
    "Tick (ms)"
    <input
      inputmode="numeric"
      autocomplete="off"
      value={tick.typed else "{tick.in_force}"}
      on.input={tick.set_typed(value)}
      on.keydown={press(event)}
      on.blur={tick.leave()}
    />
  </label>
}
