// A line chart. Its drawing is 100 units each way and stretches to fit, so its labels are HTML.
import ./coil_colors { color_count, color_of }
import ./figures { trimmed }
import ./scale { Scale }

pub data Trace { coil: Size, points: List<(F64, F64)> }

// `limits` are drawn as dashed lines. `on.pick` has the place along `across` that was clicked.
pub view Plot(
  label: Str,
  across: Scale,
  up: Scale,
  traces: [Trace],
  chosen: Size,
  limits: [F64],
  children: view(),
  on.pick: F64,
) {
  <div class="plot">
    for graduation in up.graduations(5) key "{graduation}" {
      <span class="level" style.bottom="{up.percent(graduation)}%">
        <span>{label_for(graduation)}</span>
      </span>
    }
    <div
      class="drawing"
      role="presentation"
      on.click={on.pick(across.value_at(event.x / max(event.width, 1.0)))}
    >
      <svg
        viewBox="0 0 100 100"
        preserveAspectRatio="none"
        role="img"
        aria-label={label}
        class.crowded={traces.size > color_count}
      >
        for index, trace in traces key index { <Line trace={trace} across={across} up={up}/> }
        for index, limit in limits key index {
          height = 100.0 - up.percent(limit)
          <line class="limit" x1="0" x2="100" y1={height} y2={height}/>
        }
        // The chosen coil's lines are drawn again, so that they're on top.
        for index, trace in traces.filter(trace => trace.coil == chosen) key index {
          <Line class="chosen" trace={trace} across={across} up={up}/>
        }
      </svg>
    </div>
    children()
  </div>
}

view Line(trace: Trace, across: Scale, up: Scale, ...polyline) {
  live points = points_text(trace, across, up)

  <polyline class="coil-{color_of(trace.coil)}" points={@points} .../>
}

pub view Axis(scale: Scale, parts: Int, unit: Str) {
  <div class="axis" aria-hidden="true">
    <span class="unit">{unit}</span>
    for graduation in scale.graduations(parts) key "{graduation}" {
      <span class="graduation" style.left="{scale.percent(graduation)}%">
        {label_for(graduation)}
      </span>
    }
  </div>
}

fn label_for(value: F64) -> Text {
  if value.abs() >= 1e6 {
    "{trimmed((value / 1e6).to_fixed(6))}M"
  } else {
    trimmed(value.to_fixed(4))
  }
}

fn points_text(trace: Trace, across: Scale, up: Scale) -> Text {
  trace.points
    .map(((x, y)) => "{across.percent(x).to_fixed(2)},{(100.0 - up.percent(y)).to_fixed(2)}")
    .join(" ")
}
