// Decides how long a stretch is offered for one supply in one interval, and draws its box.
import ./cure { shortest_cure }
import ./draft
import ./tick
import ./typing { Typing }
import ./units { Span }

// Where the length in the box comes from. `typed` may have been picked on the curve. The page's
// own suggestions hold no number, so that they can't go stale.
pub type Length = own_cure | for_all | typed(Text)

pub helper stretch_length(own: Size, interval: Size) {
  var length = Length.own_cure
  var typing = Typing {}

  live every_coil: List<Size> = List.filled_by(draft.plan.coils.size, coil => coil)
  pub live cure = shortest_cure(draft.plan, [own], interval, tick: tick.in_force)
  pub live cure_for_all = shortest_cure(draft.plan, @every_coil, interval, tick: tick.in_force)
  pub live suggested: Span = if @cure is :stretch(found) { found } else { 0 }

  live kept_text: Text = match @length {
    :typed(typed) => typed
    :for_all if @cure_for_all is :stretch(for_all) and for_all > 0 => "{for_all}"
    else => if @suggested > 0 { "{@suggested}" } else { "" }
  }

  pub live text: Text = @typing.text else @kept_text

  // The milliseconds to add, which are none unless the box has a length that fits.
  pub live extra = read_stretch(@text, draft.plan.room())

  task forget_typed_length {
    restart on own, interval

    choose(:own_cure)
  }

  pub fn choose(chosen: Length) { (@length, @typing) = (chosen, Typing {}) }

  pub fn set_typed(typed: Str) { @typing.text = typed }

  pub fn press(event: KeyEvent) { @typing.handle_undo_keys(event) }

  pub fn leave() { choose(:typed(@typing.text else return)) }
}

fn read_stretch(text: Str, room: Span) -> Span? {
  extra = try text.trim().to_int()
  if 1 <= extra <= room { extra } else { none }
}

pub view LengthBox(length: stretch_length) {
  <label class="input">
    "Add"
    <input
      aria-label="Milliseconds to add"
      inputmode="numeric"
      autocomplete="off"
      value={length.text}
      on.input={length.set_typed(value)}
      on.keydown={length.press(event)}
      on.blur={length.leave()}
    />
    "ms"
  </label>
}
