// Reads a driver's log as an inspector would, without the library's clocks.

import /src/rest { Duty, RestRules }

// Checks a log that ends in an hour of driving.
pub fn inspect(log: [Duty], rules: RestRules) {
  shift = after_last_run(log, rules.rest_hours, duty => duty == :off)
  expect shift.count(duty => duty == :driving) <= rules.max_driving
  expect shift.size - (shift.find_where(duty => duty != :off) else 0) <= rules.max_shift

  stint = after_last_run(log, rules.break_hours, duty => duty != :driving)
  expect stint.count(duty => duty == :driving) <= rules.max_without_break

  cycle = after_last_run(log, rules.restart_hours, duty => duty == :off)
  expect cycle.count(duty => duty != :off) <= rules.max_cycle
}

fn after_last_run(log: [Duty], hours: Int, counts: fn(Duty) -> Bool) -> [Duty] {
  for end in reverse hours..log.size {
    if log[end - hours..end].all(duty => counts(duty)) { return log[end..] }
  }

  log
}
