// The box in which the tick is typed.
import widgets/shortcuts
import ./tick
import ./undo_keys

pub view TickBox() {
  fn press(event: KeyEvent) {
    match shortcuts.keys_of(event) else "" {
      "enter" => tick.keep()
      "escape" => tick.cancel()
      else => if tick.typed is not none and undo_keys.takes_back_typing(event) { tick.cancel() }
    }
  }

  <label class="input tick">
    "Tick (ms)"
    <input
      inputmode="numeric"
      autocomplete="off"
      value={tick.typed else "{tick.in_force}"}
      on.input={tick.set_typed(value)}
      on.keydown={press(event)}
      on.blur={tick.leave()}
    />
  </label>
}
