// Says whether a stretch would cure a supply's failure, and why not if none would.
import ./cure { Cure }
import ./draft
import ./obstacles { needs_reversal, obstacle_to }
import ./tick
import ./units { Tick }
import ./voltage { load_on }

const past_hour = "nothing cures it before the shot would run past one hour"

pub view Answer(own: Size, interval: Size, cure: Cure) {
  if cure == :stretch(0) {
    <h3>"Stretch this interval"</h3>
    <p class="answer">
      "{draft.plan.coils[own].name} is within its voltage limit here, and needs no stretch."
    </p>
  } else {
    <h3>"Would stretching cure it?"</h3>
    <p class="answer"><Verdict own={own} interval={interval} cure={cure}/></p>
  }
}

view Verdict(own: Size, interval: Size, cure: Cure) {
  step = cure.search_step(tick.in_force)

  match cure {
    :stretch(extra) => {
      length = draft.plan.length(interval) + extra
      <b class="success">"Yes."</b>
      {sentence("the shortest cure adds {extra} ms, making it {length} ms long", step: step)}
    }
    :none_up_to(longest) | :off_tick(_, longest)
        if cure.stopped_early(draft.plan.room(), tick.in_force) => {
      <b class="warning">"Not by up to {longest} ms."</b>
      {sentence("the search stopped there, since the pulls on this coil nearly cancel", step: step)}
    }
    :off_tick(shortest, longest) => {
      why = if shortest > longest { past_hour } else { "every stretch is too short or too long" }
      <b class="danger">"No."</b>
      {sentence(why, step: step)}
    }
    :none_up_to(_) => {
      <b class="danger">"No."</b>
      <Reasons own={own} interval={interval}/>
    }
  }
  if cure is :off_tick(_, _) { " There's a cure with a tick of 1 ms." }
}

view Reasons(own: Size, interval: Size) {
  (load, room) = (load_on(draft.plan, own, interval), draft.plan.room())

  if needs_reversal(load, room) { " The supply can't reverse its voltage as this ramp needs." }
  match obstacle_to(load, room) {
    :resistance(end) => {
      steady = load.steady(end)
      " However slow the ramp, resistance alone takes {load.range.size_figure(steady)} V."

      // A smaller current would still be on the wrong side of a limit of 0.
      if load.range.limit_for(steady) > 0.0 { " Lower the current." }
    }
    :one_way => {}
    :hour => { {sentence(past_hour)} }
  }
}

// Makes a clause into the answer's next sentence. If only whole ticks were tried, it says so.
fn sentence(clause: Str, step: Tick = 1) -> Text {
  if step > 1 { return " In ticks of {step} ms, {clause}." }
  " {clause[..1].upper_ascii()}{clause[1..]}."
}
