// How a supply's peak voltage would change as its interval is stretched.
import ./draft
import ./plot { Axis, Plot, Trace }
import ./scale { Scale }
import ./units { Span }
import ./voltage { load_on }

const pieces = 60

// `extra` is the stretch that's being tried, and `suggested` sets how far the chart goes.
pub view StretchCurve(own: Size, interval: Size, extra: Span, suggested: Span, on.pick: Int) {
  live load = load_on(draft.plan, own, interval)
  live reach =
    max(max(draft.plan.length(interval), 2 * suggested), extra).clamp(1, max(draft.plan.room(), 1))
  live points = List.filled_by(pieces + 1, piece => {
    sample = @reach * piece / pieces
    (F64(sample), @load.peak(sample).abs())
  })

  limit = F64(draft.plan.coils[own].max_voltage)
  across = Scale { low: 0.0, high: F64(@reach) }
  up = Scale.around(@points.map(point => point.1) + [limit])

  <div class="curve">
    <Plot
      label="Peak volts for each stretch"
      across={across}
      up={up}
      traces={[Trace { coil: own, points: @points }]}
      chosen={own}
      limits={[limit]}
      on.pick={on.pick(value.round().to_int_clamped(1, @reach))}
    >
      <span class="caption">"Peak volts, by the time that's added"</span>
      <span
        class="tried"
        style.left="{across.percent(F64(extra))}%"
        style.bottom="{up.percent(@load.peak(extra).abs())}%"
      ></span>
    </Plot>
    <Axis scale={across} parts={6} unit="+ms"/>
  </div>
}
