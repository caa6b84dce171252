// Explains the chosen check: what the coil needs in that interval, and where that comes from.
import ./breakdown { Breakdown }
import ./cell_views { CoilName }
import ./cooling { cool_scale }
import ./currents { is_outside_at, is_typed_outside }
import ./draft
import ./figures { tenths }
import ./gauge { Gauge, gauge_at, gauge_for }
import ./report { Check }
import ./selection
import ./shares { heat_shares, voltage_shares }
import ./stretcher { Stretcher }
import ./voltage { load_on }
import ./wording { current_figure, current_rating, when }

pub view Inspector() {
  live check = selection.inspected

  <section id="inspector" class="panel" aria-label="Inspector">
    <header>
      <h2><CoilName coil={@check.coil}/> ", {when(draft.plan, @check)}"</h2>
      <div class="segmented" role="group" aria-label="Limit">
        <button
          class="small"
          aria-pressed={@check.limit is :current}
          on.click={
            if @check.limit is not :current { selection.inspect(@check.with_limit(:current)) }
          }
        >
          "Current"
        </button>
        <button
          class="small"
          aria-pressed={@check.limit is :voltage}
          on.click={selection.inspect(@check.with_limit(:voltage))}
        >
          "Voltage"
        </button>
        <button
          class="small"
          aria-pressed={@check.limit is :heat}
          on.click={selection.inspect(@check.with_limit(:heat))}
        >
          "Heat"
        </button>
      </div>
    </header>
    match @check.limit {
      :current => <CurrentDetails check={@check}/>
      :voltage => <VoltageDetails own={@check.coil} interval={@check.interval}/>
      :heat => <HeatDetails own={@check.coil} interval={@check.interval}/>
    }
  </section>
}

view CurrentDetails(check: Check) {
  (coil, row) = (draft.plan.coils[check.coil], draft.plan.rows[check.row()])
  reading = draft.report.readings[check.interval][check.coil]
  is_failure = is_typed_outside(draft.plan, check.coil, check.row())

  <dl>
    <div class="dial" class.over={is_failure}>
      <dt>"At {row.time} ms"</dt>
      <dd class="reading">"{current_figure(check, reading)} kA"</dd>
    </div>
    <div class="dial">
      <dt>"Allowed"</dt>
      <dd class="reading">{current_rating(coil)}</dd>
    </div>
  </dl>
  if is_failure {
    <h3>"Would stretching cure it?"</h3>
    <p class="answer">
      <b class="danger">"No."</b>
      " No stretch cures it, since a stretch leaves typed currents alone. Type one that's within "
      "{coil.name}'s range."
    </p>
  } else if is_outside_at(coil, reading.ramp, check.end_in(reading)) {
    <p class="answer">
      "This blank follows a typed current that's outside {coil.name}'s range. That current is the "
      "failure."
    </p>
  } else {
    <p class="answer">"{coil.name}'s current is within its range here."</p>
  }
}

view VoltageDetails(own: Size, interval: Size) {
  live load = load_on(draft.plan, own, interval)

  (coil, end) = (draft.plan.coils[own], @load.worse_end())
  (from, to) = (draft.plan.rows[interval].time, draft.plan.rows[interval + 1].time)

  <dl>
    <Dial label="At {from} ms" gauge={gauge_at(coil, @load.start)} unit="V"/>
    <Dial label="At {to} ms" gauge={gauge_at(coil, @load.finish)} unit="V"/>
  </dl>
  <h3>"What contributes at {if end is :start { from } else { to }} ms"</h3>
  <Breakdown
    shares={voltage_shares(draft.plan, own, interval, end)}
    limit={@load.range.larger_limit()}
    source="Source"
    unit="Volts"
    empty="Nothing asks for any voltage here."
  />
  <Stretcher own={own} interval={interval}/>
}

view HeatDetails(own: Size, interval: Size) {
  (coil, readings) = (draft.plan.coils[own], draft.report.readings)
  so_far = gauge_for(coil, readings[interval][own], :heat)
  total = gauge_for(coil, readings[readings.size - 1][own], :heat)

  <dl>
    <Dial label="By {draft.plan.rows[interval + 1].time} ms" gauge={so_far} unit="kJ"/>
    <Dial label="Whole shot" gauge={total} unit="kJ"/>
  </dl>
  <h3>"Only {coil.name}'s own current heats it"</h3>
  <Breakdown
    shares={heat_shares(draft.plan, own)}
    limit={F64(coil.max_heat)}
    source="Interval"
    unit="kJ"
    empty="Nothing heats this coil."
  />
  if total.is_over { <HeatAdvice own={own}/> }
}

view HeatAdvice(own: Size) {
  live scale = cool_scale(draft.plan, own)

  percent = if @scale == 0 { "less than 0.1" } else { tenths(F64(@scale) / 10.0) }

  <h3>"Would stretching cure it?"</h3>
  <p class="answer">
    <b class="danger">"No."</b>
    " A longer ramp never makes less heat. Shorten the hottest intervals, or scale "
    "{draft.plan.coils[own].name}'s currents down to {percent}%."
  </p>
}

view Dial(label: Str, gauge: Gauge, unit: Str) {
  <div class="dial" class.over={gauge.is_over}>
    <dt>{label}</dt>
    <dd class="reading">"{gauge.figure()} {unit}"</dd>
    <dd>{gauge.standing()}</dd>
  </div>
}
