// What a stretch would do to the whole plan. It moves the blanks in other intervals and adds heat,
// so it can cause one failure, or make it worse, as it cures another.
import ./figures { trimmed }
import ./heating { is_overheated }
import ./plan { Plan }
import ./ranges { Range, least_difference }
import ./report { Check, Report, are_in_order, is_failure, overheating_is_a_failure }
import ./units { Span }
import ./voltage { load_on }

part proofs/trial

// Rises are ranked in steps of a limit. It's a power of two, so that a round share is never halfway
// between two steps.
const steps_in_limit = 1_073_741_824.0

pub data Trial { report: Report, cured: List<Check>, caused: List<Check>, worsened: List<Check> }

// Whether the check fails in that interval, or for heat by the end of the shot.
spec fn has_problem(plan: Plan, check: Check) -> Bool {
  check.interval < plan.interval_count() and check.coil < plan.coils.size and match check.limit {
    :current => is_failure(plan, check)
    :voltage => load_on(plan, check.coil, check.interval).exceeds(0)
    :heat => is_overheated(plan, check.coil, plan.interval_count() - 1)
  }
}

// A coil that overheats an interval sooner or later still has the same problem.
fn problem_of(failure: Check) -> Check {
  if failure.limit is :heat { Check { ..failure, interval: 0 } } else { failure }
}

fn only_in(report: Report, other: Report) -> List<Check> {
  require report.readings.size == other.readings.size
  claim every check: Check {
    result.has(check) == (is_failure(report.plan, check) and not has_problem(other.plan, check))
  }

  claim if result.is_empty() {
    every check: Check {
      if has_problem(report.plan, check) { has_problem(other.plan, check) }
    }
  }

  problems = Set.of(other.failures.map(problem_of))
  prove every failure in report.failures {
    problems.has(problem_of(failure)) == has_problem(other.plan, failure)
  } by {
    problems_are_listed(other, failure)
  }

  prove every check: Check {
    if has_problem(report.plan, check) { lists_problem(report, check) }
  } by {
    problems_are_listed(report, check)
  }

  report.failures.filter(failure => not problems.has(problem_of(failure)))
}

// Whether a value has gone further out, and changed its figure, in which 110 and 110.0 are the
// same.
fn is_visible_rise(from: F64, to: F64, range: Range) -> Bool {
  claim if result { range.excess(to) > range.excess(from) }

  range.excess(to) > range.excess(from) + least_difference
    and trimmed(range.size_figure(from)) != trimmed(range.size_figure(to))
}

// A typed current has no size to compare, since no stretch changes it.
fn is_comparable(before: Report, after: Report, check: Check) -> Bool {
  check.limit is not :current
    and check.interval < min(before.plan.interval_count(), after.plan.interval_count())
    and check.coil < min(before.plan.coils.size, after.plan.coils.size)
}

fn has_grown(before: Report, after: Report, check: Check) -> Bool {
  require is_comparable(before, after, check)

  was = before.gauge_of(check)
  is_visible_rise(was.value, after.gauge_of(check).value, was.range)
}

// Orders checks by their rise as a share of their larger limit. That's rounded to a whole number of
// steps, so that equal shares tie.
fn rank_of(before: Report, after: Report, check: Check) -> i128 {
  require is_comparable(before, after, check)

  limit = before.gauge_of(check).range.larger_limit()
  share = (after.size_of(check) - before.size_of(check)) / limit
  (share * steps_in_limit).round().ordered_bits()
}

spec fn is_worse(before: Report, after: Report, check: Check) -> Bool {
  check.limit is not :current
    and is_failure(before.plan, check)
    and has_problem(after.plan, check)
    and has_grown(before, after, check)
}

// The largest rise is first, and ties are in the order of the list of failures.
spec fn are_ranked(before: Report, after: Report, checks: [Check]) -> Bool {
  (every check in checks { is_comparable(before, after, check) })
    and every later in 0..checks.size {
      every earlier in 0..later {
        (first, second) = (checks[earlier], checks[later])
        (more, less) = (rank_of(before, after, first), rank_of(before, after, second))
        more > less or (more == less and first.is_before(second))
      }
    }
}

fn worse_in(after: Report, before: Report) -> List<Check> {
  require before.readings.size == after.readings.size
  claim every check: Check { result.has(check) == is_worse(before, after, check) }
  claim every check in result { is_comparable(before, after, check) }
  claim are_in_order(result)

  problems = Set.of(after.failures.map(problem_of))
  prove every failure in before.failures {
    problems.has(problem_of(failure)) == has_problem(after.plan, failure)
  } by {
    problems_are_listed(after, failure)
  }

  before.failures.filter(
    failure => failure.limit is not :current
      and problems.has(problem_of(failure))
      and has_grown(before, after, failure)
  )
}

fn ranked(before: Report, after: Report, take checks: List<Check>) -> List<Check> {
  proved require are_in_order(checks)
    and every check in checks { is_comparable(before, after, check) }
  claim is_permutation(result, old checks) and are_ranked(before, after, result)

  checks.sort_by(check => -rank_of(before, after, check))
  checks
}

pub fn Trial.new(before: Report, interval: Size, extra: Span) -> Trial {
  require interval < before.plan.interval_count() and extra <= before.plan.room()

  spec was = before.plan
  spec now = was.stretched(interval, extra)
  claim result.report.plan == now
  claim every check: Check {
    result.cured.has(check) == (is_failure(was, check) and not has_problem(now, check))
  }

  claim every check: Check {
    result.caused.has(check) == (is_failure(now, check) and not has_problem(was, check))
  }

  // Nobody who's told "Causes no new failure" finds a limit exceeded that was kept before.
  claim if result.caused.is_empty() {
    every check: Check {
      if has_problem(now, check) { has_problem(was, check) }
    }
  }

  claim every check: Check {
    result.worsened.has(check) == is_worse(before, result.report, check)
  }

  claim are_ranked(before, result.report, result.worsened)

  // No stretch adds or removes a current failure, and no forecast speaks of one.
  claim every check: Check {
    if check.limit is :current {
      result.report.failures.has(check) == before.failures.has(check)
        and not (result.cured.has(check) or result.caused.has(check) or result.worsened.has(check))
    }
  }

  // Nobody is warned off a stretch by a failure that it eases, or leaves as it was.
  claim every check in result.worsened { result.report.size_of(check) > before.size_of(check) }

  claim never panics except ["deep recursion"]

  after = Report(before.plan.stretched(interval, extra))
  Trial {
    cured: only_in(before, after),
    caused: only_in(after, before),
    worsened: ranked(before, after, worse_in(after, before)),
    report: after,
  }
}
