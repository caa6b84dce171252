// What a stretch would do to the whole plan. It moves the blanks in other intervals and adds heat,
// so it can cause one failure as it cures another.
import ./heating { is_overheated }
import ./plan { Plan }
import ./report { Check, Report, is_failure, overheating_is_a_failure }
import ./units { Span }
import ./voltage { load_on }

part proofs/trial

pub data Trial { report: Report, cured: List<Check>, caused: List<Check> }

// Whether the supply is over its limit in that interval, or the coil by the end of the shot.
spec fn has_problem(plan: Plan, check: Check) -> Bool {
  check.interval < plan.interval_count() and check.coil < plan.coils.size and match check.limit {
    :voltage => load_on(plan, check.coil, check.interval).exceeds(0)
    :heat => is_overheated(plan, check.coil, plan.interval_count() - 1)
  }
}

// A coil that overheats an interval sooner or later still has the same problem.
fn problem_of(failure: Check) -> Check {
  if failure.limit is :heat { Check { ..failure, interval: 0 } } else { failure }
}

fn only_in(report: Report, other: Report) -> List<Check> {
  require report.readings.size == other.readings.size
  claim every check: Check {
    result.has(check) == (is_failure(report.plan, check) and not has_problem(other.plan, check))
  }

  claim if result.is_empty() {
    every check: Check {
      if has_problem(report.plan, check) { has_problem(other.plan, check) }
    }
  }

  problems = Set.of(other.failures.map(problem_of))
  prove every failure in report.failures {
    problems.has(problem_of(failure)) == has_problem(other.plan, failure)
  } by {
    problems_are_listed(other, failure)
  }

  prove every check: Check {
    if has_problem(report.plan, check) { lists_problem(report, check) }
  } by {
    problems_are_listed(report, check)
  }

  report.failures.filter(failure => not problems.has(problem_of(failure)))
}

pub fn Trial.new(before: Report, interval: Size, extra: Span) -> Trial {
  require interval < before.plan.interval_count() and extra <= before.plan.room()

  spec was = before.plan
  spec now = was.stretched(interval, extra)
  claim result.report.plan == now
  claim every check: Check {
    result.cured.has(check) == (is_failure(was, check) and not has_problem(now, check))
  }

  claim every check: Check {
    result.caused.has(check) == (is_failure(now, check) and not has_problem(was, check))
  }

  // Nobody who's told "Causes no new failure" finds a limit exceeded that was kept before.
  claim if result.caused.is_empty() {
    every check: Check {
      if has_problem(now, check) { has_problem(was, check) }
    }
  }

  claim never panics except ["deep recursion"]

  after = Report(before.plan.stretched(interval, extra))
  Trial { cured: only_in(before, after), caused: only_in(after, before), report: after }
}
