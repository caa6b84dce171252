// What a stretch would cure, break or make worse, which is shown before it's made.
import ./draft
import ./gauge { gauge_for }
import ./trial { Trial }
import ./units { Span }
import ./wording { failure_names, worsened_names }

pub view Forecast(own: Size, interval: Size, extra: Span) {
  live trial = Trial(draft.report, interval, extra)

  (coil, rows) = (draft.plan.coils[own], @trial.report.plan.rows)
  gauge = gauge_for(coil, @trial.report.readings[interval][own], :voltage)

  <ul class="forecast">
    <li>
      "{coil.name} would peak at {gauge.figure()} V, and the shot would end at {rows[rows.size - 1].time} ms."
    </li>
    if not @trial.cured.is_empty() {
      <li class="success">"Cures {failure_names(draft.plan, @trial.cured)}."</li>
    }
    if @trial.caused.is_empty() {
      <li>"Causes no new failure."</li>
    } else {
      <li class="danger">"Puts {failure_names(draft.plan, @trial.caused)} over the limit."</li>
    }
    if not @trial.worsened.is_empty() {
      <li class="warning">
        "Makes worse: {worsened_names(draft.report, @trial.report, @trial.worsened)}."
      </li>
    }
  </ul>
}
