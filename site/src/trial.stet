// What a stretch would do to the whole plan. It moves the blanks in other intervals and adds heat,
// so it can cause one failure as it cures another.
import ./plan { Plan }
import ./report { Check, Report }
import ./units { Span }

pub data Trial { plan: Plan, report: Report, cured: List<Check>, caused: List<Check> }

// A coil that overheats an interval sooner or later still has the same problem.
fn problem_of(failure: Check) -> Check {
  if failure.limit is :heat { Check { ..failure, interval: 0 } } else { failure }
}

fn only_in(report: Report, other: Report) -> List<Check> {
  problems = Set.of(other.failures.map(problem_of))
  report.failures.filter(failure => not problems.has(problem_of(failure)))
}

// `before` is the plan's own report.
pub fn Trial.new(plan: Plan, before: Report, interval: Size, extra: Span) -> Trial {
  stretched = plan.stretched(interval, extra)
  after = Report(stretched)
  Trial {
    plan: stretched,
    cured: only_in(before, after),
    caused: only_in(after, before),
    report: after,
  }
}
