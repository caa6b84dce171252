part of trial

spec fn lists_problem(report: Report, check: Check) -> Bool {
  any failure in report.failures { problem_of(failure) == problem_of(check) }
}

proof fn problems_are_listed(report: Report, check: Check) {
  require check.interval < report.plan.interval_count()
  claim lists_problem(report, check) == has_problem(report.plan, check)

  if check.limit is not :heat {
    prove lists_problem(report, check) == report.failures.has(check)
  } else if check.coil < report.plan.coils.size {
    overheating_is_a_failure(report.plan, check.coil, report.plan.interval_count() - 1)
  }
}
