// How a supply's voltage would change as its interval is stretched. One line without a sign does
// for equal limits. Otherwise each end has its own, since either may leave the range on either
// side.
import ./draft
import ./plot { Axis, Plot, Trace }
import ./ramps { End }
import ./scale { Scale }
import ./units { Span }
import ./voltage { load_on }

const pieces = 60

// `extra` is the stretch that's being tried, and `suggested` sets how far the chart goes.
pub view StretchCurve(own: Size, interval: Size, extra: Span, suggested: Span, on.pick: Int) {
  live load = load_on(draft.plan, own, interval)
  live reach =
    max(max(draft.plan.length(interval), 2 * suggested), extra).clamp(1, max(draft.plan.room(), 1))
  live samples: List<Span> = List.filled_by(pieces + 1, piece => @reach * piece / pieces)
  live is_symmetric = @load.range.is_symmetric()
  live lines: List<List<(F64, F64)>> = if @is_symmetric {
    [@samples.map(sample => (F64(sample), @load.peak(sample).abs()))]
  } else {
    End.all.map(end => @samples.map(sample => (F64(sample), @load.at(end).volts(sample))))
  }

  (lowest, highest) = (F64(@load.range.lowest), F64(@load.range.highest))
  limits: List<F64> = if @is_symmetric { [highest] } else { [lowest, highest] }
  tried = if @is_symmetric { @load.peak(extra).abs() } else { @load.peak(extra) }
  subject = if @is_symmetric { "Peak volts" } else { "Volts at both ends" }
  across = Scale { low: 0.0, high: F64(@reach) }
  up = Scale.around(@lines.flat_map(points => points.map(point => point.1)) + limits)

  <div class="curve">
    <div class="caption">"{subject}, by the time that's added"</div>
    <Plot
      label="{subject} for each stretch"
      across={across}
      up={up}
      traces={@lines.map(points => Trace { coil: own, points })}
      chosen={own}
      limits={limits}
      on.pick={on.pick(value.round().to_int_clamped(1, @reach))}
    >
      <span
        class="tried"
        style.left="{across.percent(F64(extra))}%"
        style.bottom="{up.percent(tried)}%"
      ></span>
    </Plot>
    <Axis scale={across} parts={6} unit="+ms"/>
  </div>
}
