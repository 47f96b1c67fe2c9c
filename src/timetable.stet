// Says hour by hour how a trip goes, for the proofs. It reads the log as an inspector would, and
// shares no code with the forecast or the truck, which are both proved to agree with it.
//
// A log has an entry for each hour since the game began, so its size is the time.

import ./freight { Appointment, Freight }
import ./rest {
  Duty, Logbook, RestRules, hours_until_rested, longest_rest, may_drive, may_drive_on, repeated,
}

// The log after some more hours of driving, by a driver who drives whenever the rules allow it.
pub spec fn after_driving(log: [Duty], rules: RestRules, hours: Int) -> [Duty] {
  decreases (max(hours, 0), hours_until_rested(log, rules))
  claim result.size >= log.size + max(hours, 0)

  if hours <= 0 { return log }
  if may_drive(log, rules) {
    after_driving(log + [:driving], rules, hours - 1)
  } else {
    after_driving(log + [:off], rules, hours)
  }
}

// The log when work begins at a dock that's some hours of driving away.
pub spec fn until_docked(log: [Duty], rules: RestRules, hours: Int, opens: Int) -> [Duty] {
  arrived = after_driving(log, rules, hours)
  arrived + repeated(:off, opens - arrived.size)
}

// The log when that work ends, if the dock doesn't hold the truck up.
pub spec fn after_call(log: [Duty], rules: RestRules, hours: Int, stop: Appointment) -> [Duty] {
  claim result.size > log.size

  until_docked(log, rules, hours, stop.opens) + repeated(:at_dock, stop.dock_hours)
}

// Whether the truck docks in time for both appointments, if no dock holds it up.
pub spec fn is_on_time(
  log: [Duty],
  rules: RestRules,
  empty_hours: Int,
  loaded_hours: Int,
  freight: Freight,
) -> Bool {
  until_docked(log, rules, empty_hours, freight.pickup.opens).size <= freight.pickup.closes
    and planned_delivery(log, rules, empty_hours, loaded_hours, freight) <= freight.delivery.closes
}

// The hour at which work begins at the delivery dock, if the pickup doesn't hold the truck up.
pub spec fn planned_delivery(
  log: [Duty],
  rules: RestRules,
  empty_hours: Int,
  loaded_hours: Int,
  freight: Freight,
) -> Int {
  at_pickup = until_docked(log, rules, empty_hours, freight.pickup.opens)
  loaded = at_pickup + repeated(:at_dock, freight.pickup.dock_hours)
  until_docked(loaded, rules, loaded_hours, freight.delivery.opens).size
}

// The most that some hours of driving can take, which is with the longest rest before each.
pub spec fn slowest_run(rules: RestRules, hours: Int) -> Int { hours * (longest_rest(rules) + 1) }

pub proof fn never_slower(log: [Duty], rules: RestRules, hours: Int) {
  require hours >= 0
  decreases (hours, hours_until_rested(log, rules))
  claim after_driving(log, rules, hours).size <= log.size + slowest_run(rules, hours)
  claim if hours > 0 {
    after_driving(log, rules, hours).size
      <= log.size + hours_until_rested(log, rules) + 1 + slowest_run(rules, hours - 1)
  }

  if hours > 0 {
    if may_drive(log, rules) {
      never_slower(log + [:driving], rules, hours - 1)
    } else {
      never_slower(log + [:off], rules, hours)
    }
  }
}

// Driving for as long as the clocks allow at once is the same as deciding each hour.
pub proof fn stint_at_once(logbook: Logbook, stint: Int, hours: Int) {
  require 0 <= stint <= hours and stint <= logbook.driving_left()
  claim after_driving(logbook.hours, logbook.rules, hours)
    == after_driving(logbook.hours + repeated(:driving, stint), logbook.rules, hours - stint)

  if stint > 0 {
    stint_at_once(logbook, stint - 1, hours)
    may_drive_on(logbook, stint - 1)
  }
}
