// The box in which the tick is typed. Its text counts only once it's kept, or the 100 on the way to
// 1001 would be taken for the tick.
import widgets/shortcuts
import ./tick
import ./typing { Typing }
import ./units { Tick, longest_tick }

pub var typing = Typing {}

fn read_tick(text: Str) -> Tick? { Tick.of(try text.trim().to_int()) }

fn keep() {
  text = @typing.text.take() else return
  if read_tick(text) is some(next) {
    tick.change_to(next)
  } else {
    @typing.refusal = "A tick is a whole number of milliseconds, from 1 to {longest_tick}. It's still {tick.in_force} ms."
  }
}

pub fn leave() {
  // A refusal at Enter has been shown in the panel already, and needs no toast.
  @typing.refusal = none
  keep()
  @typing.abandon()
}

fn press(event: KeyEvent) {
  match shortcuts.keys_of(event) else "" {
    "enter" => keep()
    "escape" => @typing.drop()
    else => @typing.handle_undo_keys(event)
  }
}

pub view TickBox() {
  <label class="input tick">
    "Tick (ms)"
    <input
      inputmode="numeric"
      autocomplete="off"
      value={@typing.text else "{tick.in_force}"}
      on.input={@typing = Typing { text: value }}
      on.keydown={press(event)}
      on.blur={leave()}
    />
  </label>
}
