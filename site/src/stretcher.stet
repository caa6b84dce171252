// Lays out the panel in which a stretch is tried before it's made, and makes it.
import ./answer { Answer }
import ./draft
import ./forecast { Forecast }
import ./stretch_curve { StretchCurve }
import ./stretch_guard { StretchButton, stretch_guard }
import ./stretch_length { LengthBox, stretch_length }
import ./tick_box { TickBox }

pub view Stretcher(own: Size, interval: Size) {
  live length = stretch_length(own, interval)
  live guard = stretch_guard(interval, @length)

  fn stretch() {
    draft.change_to(draft.plan.stretched(interval, @length.extra else return))
    @length.choose(:own_cure)
  }

  <Answer own={own} interval={interval} cure={@length.cure}/>
  if @length.cure_for_all is :stretch(for_all) and @length.cure_for_all != @length.cure {
    <p>
      <button class="link" on.click={@length.choose(:for_all)}>
        "Try {for_all} ms, which suits every supply here"
      </button>
    </p>
  }
  <StretchCurve
    own={own}
    interval={interval}
    extra={@length.extra else 0}
    suggested={@length.suggested}
    on.pick={@length.choose(:typed("{value}"))}
  />
  <div class="controls">
    // This is outside the form, so that Enter in it doesn't stretch.
    <TickBox/>
    <form on.submit={stretch()}>
      <LengthBox length={@length}/>
      <StretchButton guard={@guard}/>
    </form>
  </div>
  if tick_box.typing.refusal is some(why) { <p class="danger" role="alert">{why}</p> }
  if @guard.needs_second_press {
    <p class="kept warning" role="alert">"Your entry was kept. Press Stretch again."</p>
  }
  if @length.extra is some(extra) {
    <Forecast own={own} interval={interval} extra={extra}/>
  } else if not @length.text.is_blank() {
    <p class="danger" role="alert">
      "Type a whole number of milliseconds, from 1 to {draft.plan.room()}."
    </p>
  }
}
