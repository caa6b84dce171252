// The list of exceeded limits, from which one is chosen to inspect.
import icons { Icon }
import ./cell_views { CoilName, LimitIcon }
import ./draft
import ./gauge { gauge_for }
import ./more_below { MoreBelow }
import ./report { Check }
import ./selection
import ./wording { current_figure, current_rating, when }

pub view Failures() {
  live failures = draft.report.failures

  <section class="panel" aria-label="Failures">
    <h2 id="verdict" role="status" class={if @failures.is_empty() { "success" } else { "danger" }}>
      if @failures.is_empty() {
        <Icon name={icons.circle_check}/>
        "Every ramp is within its limits"
      } else {
        <Icon name={icons.triangle_alert}/>
        "{@failures.size.with_noun("limit", "limits")} exceeded"
      }
    </h2>
    if draft.plan.impossible_pair() is some((first, second)) {
      <p class="doubt warning">
        "Check the couplings: {first} and {second} are coupled more tightly than real coils can be."
      </p>
    }
    <MoreBelow>
      <ul>
        for index, failure in @failures key index row_height 32 {
          <li><FailureButton failure={failure}/></li>
        }
      </ul>
    </MoreBelow>
  </section>
}

fn choose(failure: Check) {
  selection.inspect(failure)

  // On a narrow screen the table is above this list, and going there would hide the explanation.
  if Window.matches_media("(min-width: 1050px)") { selection.scroll_to_cursor() }
}

view FailureButton(failure: Check) {
  coil = draft.plan.coils[failure.coil]
  reading = draft.report.readings[failure.interval][failure.coil]
  (figure, rating) = if failure.limit is :current {
    (current_figure(failure, reading), current_rating(coil))
  } else {
    gauge = gauge_for(coil, reading, failure.limit)
    (gauge.figure(), gauge.rating())
  }

  <button
    class="plain failure"
    aria-pressed={failure == selection.inspected}
    on.click={choose(failure)}
  >
    <LimitIcon limit={failure.limit}/>
    <CoilName coil={failure.coil}/>
    <span class="when">{when(draft.plan, failure)}</span>
    <span class="excess"><b class="danger">{figure}</b> " / {rating}"</span>
  </button>
}
