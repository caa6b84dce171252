// Current, voltage and heat over the whole shot, with the inspected coil and interval picked out.
import ./cell_views { CoilName }
import ./draft
import ./plot { Axis, Plot, Trace }
import ./report { Check }
import ./scale { Scale }
import ./selection
import ./traces { Quantity, time_at }
import ./wording { failure_names }

live times = Scale {
  low: F64(draft.plan.rows[0].time),
  high: F64(draft.plan.rows[draft.plan.rows.size - 1].time),
}

pub view Charts() {
  <section class="panel" aria-label="Charts">
    <div class="legend">
      for index, coil in draft.plan.coils key index {
        <button
          class="ghost small"
          aria-label="Follow {coil.name}"
          aria-pressed={index == selection.inspected.coil}
          on.click={selection.inspect(Check { ..selection.inspected, coil: index })}
        >
          <CoilName coil={index}/>
        </button>
      }
    </div>
    for quantity in Quantity.all { <Chart quantity={quantity}/> }
    <Axis scale={@times} parts={7} unit="ms"/>
  </section>
}

view Chart(quantity: Quantity) {
  live traces = List.filled_by(draft.plan.coils.size, coil => Trace {
    coil,
    points: quantity.points(draft.plan, draft.report, coil),
  })

  live check = selection.inspected
  live limits = quantity.limit_lines(draft.plan.coils[@check.coil])
  live levels =
    Scale.around(@traces.flat_map(trace => trace.points.map(point => point.1)) + @limits)
  live has_other_limits = draft.plan.coils.map(coil => quantity.limit_lines(coil) != @limits)
  live has_one_way_supply =
    draft.plan.coils.any(coil => coil.lowest_voltage() == 0 or coil.max_voltage == 0)

  fn pick(time: F64) {
    interval = draft.plan.rows[1..draft.plan.rows.size - 1].count(row => F64(row.time) < time)
    selection.inspect(Check {
      interval,
      coil: @check.coil,
      limit: quantity.limit else @check.limit,
    })
  }

  <h3>
    {quantity.title}
    <small>
      {quantity.unit}
      if quantity is :voltage and @has_one_way_supply { ", or of the other where one is 0" }
    </small>
  </h3>
  <Plot
    label={quantity.title}
    across={@times}
    up={@levels}
    traces={@traces}
    chosen={@check.coil}
    limits={@limits}
    on.pick={pick(value)}
  >
    <span
      class="band"
      style.left="{@times.percent(time_at(draft.plan, @check.interval, 0.0))}%"
      style.right="{100.0 - @times.percent(time_at(draft.plan, @check.interval, 1.0))}%"
    ></span>
    for index, failure in draft.report.failures key index {
      if quantity.has_flag_for(failure.limit) {
        <Flag
          quantity={quantity}
          failure={failure}
          levels={@levels}
          is_hollow={@has_other_limits[failure.coil]}
        />
      }
    }
  </Plot>
}

// The list of failures does the same for the keyboard, so Tab passes over these. One is hollow if
// the dashed lines aren't its own coil's limits, since it may then be between them.
view Flag(quantity: Quantity, failure: Check, levels: Scale, is_hollow: Bool) {
  reading = draft.report.readings[failure.interval][failure.coil]
  along = if failure.end_in(reading) is :start { 0.0 } else { 1.0 }

  <button
    class="plain flag"
    class.hollow={is_hollow}
    tabindex="-1"
    aria-label="Inspect {failure_names(draft.plan, [failure])}"
    style.left="{@times.percent(time_at(draft.plan, failure.interval, along))}%"
    style.bottom="{levels.percent(quantity.level(draft.plan.coils[failure.coil], reading, along))}%"
    on.click={selection.inspect(failure)}
  ></button>
}
