// The limits on driving, and the clocks and logbook that keep a driver inside them.

import ./units { Period }

// The limits on driving. The defaults follow the rules for trucks in the United States.
pub data RestRules {
  // The most hours of driving between two rests.
  max_driving: Period = 11,
  // There's no driving once this many hours have passed since work began after a rest.
  max_shift: Period = 14,
  // This many hours off duty in a row are a rest.
  rest_hours: Period = 10,
  // The most hours of driving between two breaks.
  max_without_break: Period = 8,
  // This many hours in a row without driving are a break, even at a dock.
  break_hours: Period = 1,
  // There's no driving after this many hours on duty since the last restart.
  max_cycle: Period = 70,
  // This many hours off duty in a row are a restart.
  restart_hours: Period = 34,
}

// How a driver spends an hour. Time at a dock is work, so it uses up the shift and the cycle.
pub type Duty = off | at_dock | driving

// How much of each limit a driver has used. The defaults are those of one who's fully rested.
pub data Clocks {
  driven: Int = 0,
  shift: Int = 0,
  since_break: Int = 0,
  cycle: Int = 0,
  off_in_a_row: Int = 0,
  parked_in_a_row: Int = 0,
}

fn Clocks.spend(edit self, rules: RestRules, duty: Duty, hours: Int) {
  require hours >= 1

  // A shift begins with work, and then runs on through any time off that's too short for a rest.
  if duty != :off or @shift > 0 { @shift += hours }

  if duty == :driving {
    @driven += hours
    @since_break += hours
    @parked_in_a_row = 0
  } else {
    @parked_in_a_row += hours
    if @parked_in_a_row >= rules.break_hours { @since_break = 0 }
  }

  if duty == :off {
    @off_in_a_row += hours
    if @off_in_a_row >= rules.rest_hours { (@driven, @shift) = (0, 0) }
    if @off_in_a_row >= rules.restart_hours { @cycle = 0 }
  } else {
    @cycle += hours
    @off_in_a_row = 0
  }
}

// A driver's record. The hours themselves are only kept for the proofs.
pub type Logbook {
  pub readonly rules: RestRules,
  pub readonly clocks: Clocks = Clocks {},
  pub readonly hours: ProofOnly<List<Duty>> = proof_only([]),
}
  // **Rest.** No hour of driving ever passes a limit.
  claim is_legal(@hours, @rules)
  claim agrees(@clocks, @hours, @rules)

pub fn Logbook.new(rules: RestRules) -> Logbook { Logbook { rules } }

// Returns how many hours in a row the driver could drive, starting now.
pub fn Logbook.driving_left(self) -> Int {
  // The clocks never stop a driver whom the rules would let drive.
  claim (result > 0) == may_drive(@hours, @rules)

  today = min(@rules.max_driving - @clocks.driven, @rules.max_shift - @clocks.shift)
  until_break = @rules.max_without_break - @clocks.since_break
  max(0, min(today, min(until_break, @rules.max_cycle - @clocks.cycle)))
}

// What a driver with miles to go does next: drive if that's allowed, and otherwise rest.
pub fn Logbook.duty_on_road(self) -> Duty {
  if @driving_left() > 0 { :driving } else { :off }
}

pub fn Logbook.record(edit self, duty: Duty, hours: Int = 1) {
  require hours >= 1
  proved require duty != :driving or hours <= @driving_left()
  claim @hours == old @hours + repeated(duty, hours) and @rules == old @rules

  proof run_of_hours(@hours, @rules, duty, hours)
  @clocks.spend(@rules, duty, hours)
  @hours = proof_only(@hours + repeated(duty, hours))
}

pub spec fn repeated(duty: Duty, hours: Int) -> [Duty] {
  claim result.size == max(hours, 0) and every each in result { each == duty }

  if hours <= 0 { [] } else { repeated(duty, hours - 1) + [duty] }
}

// Whether every hour of driving in a log ended inside all four limits. This and the functions below
// read the log as an inspector would, without the clocks.
pub spec fn is_legal(log: [Duty], rules: RestRules) -> Bool {
  last = log.last() else return true
  is_legal(log[..log.size - 1], rules) and (last != :driving or is_inside_limits(log, rules))
}

// Whether one more hour of driving would be legal.
pub spec fn may_drive(log: [Duty], rules: RestRules) -> Bool {
  opaque

  // Enough time off always lets a driver go on, whatever the rules are.
  claim result or 0 <= hours_until_rested(log + [:off], rules) < hours_until_rested(log, rules)

  is_inside_limits(log + [:driving], rules)
}

// How much more time off would complete a break, a rest and a restart.
pub spec fn hours_until_rested(log: [Duty], rules: RestRules) -> Int {
  claim 0 <= result <= longest_rest(rules)

  max(0, longest_rest(rules) - off_at_end(log))
}

pub spec fn longest_rest(rules: RestRules) -> Int {
  max(rules.break_hours, max(rules.rest_hours, rules.restart_hours))
}

spec fn is_inside_limits(log: [Duty], rules: RestRules) -> Bool {
  shift = since_time_off(log, rules.rest_hours)
  shift.count(duty => duty == :driving) <= rules.max_driving
    and shift.size <= rules.max_shift
    and driving_since_break(log, rules.break_hours) <= rules.max_without_break
    and since_time_off(log, rules.restart_hours).count(duty => duty != :off) <= rules.max_cycle
}

// The end of the log, from the first work after the last run of `needed` hours off.
spec fn since_time_off(log: [Duty], needed: Int) -> [Duty] {
  last = log.last() else return []
  before = since_time_off(log[..log.size - 1], needed)
  if last == :off and (before.size == 0 or off_at_end(log) >= needed) {
    []
  } else {
    before + [last]
  }
}

spec fn driving_since_break(log: [Duty], needed: Int) -> Int {
  last = log.last() else return 0
  before = driving_since_break(log[..log.size - 1], needed)
  if last == :driving { before + 1 } else if parked_at_end(log) >= needed { 0 } else { before }
}

spec fn off_at_end(log: [Duty]) -> Int {
  claim result >= 0

  if log.last() is some(:off) { off_at_end(log[..log.size - 1]) + 1 } else { 0 }
}

spec fn parked_at_end(log: [Duty]) -> Int {
  claim result >= off_at_end(log)

  if log.last() is some(:off | :at_dock) { parked_at_end(log[..log.size - 1]) + 1 } else { 0 }
}

spec fn agrees(clocks: Clocks, log: [Duty], rules: RestRules) -> Bool {
  shift = since_time_off(log, rules.rest_hours)
  clocks.driven == shift.count(duty => duty == :driving)
    and clocks.shift == shift.size
    and clocks.since_break == driving_since_break(log, rules.break_hours)
    and clocks.cycle == since_time_off(log, rules.restart_hours).count(duty => duty != :off)
    and clocks.off_in_a_row == off_at_end(log)
    and clocks.parked_in_a_row == parked_at_end(log)
}

pub proof fn may_drive_on(logbook: Logbook, hours: Int) {
  require 0 <= hours < logbook.driving_left()
  claim may_drive(logbook.hours + repeated(:driving, hours), logbook.rules)

  run_of_hours(logbook.hours, logbook.rules, :driving, hours + 1)
}

// Says how a run of hours with one duty changes each of the inspector's counts.
proof fn run_of_hours(log: [Duty], rules: RestRules, duty: Duty, hours: Int) {
  require hours >= 1

  spec longer = log + repeated(duty, hours)
  spec shift = since_time_off(log, rules.rest_hours)
  spec cycle = since_time_off(log, rules.restart_hours)
  claim off_at_end(longer) == if duty == :off { off_at_end(log) + hours } else { 0 }
  claim parked_at_end(longer) == if duty == :driving { 0 } else { parked_at_end(log) + hours }
  claim since_time_off(longer, rules.rest_hours)
    == if duty == :off and (shift.size == 0 or off_at_end(longer) >= rules.rest_hours) {
      []
    } else {
      shift + repeated(duty, hours)
    }

  claim since_time_off(longer, rules.restart_hours)
    == if duty == :off and (cycle.size == 0 or off_at_end(longer) >= rules.restart_hours) {
      []
    } else {
      cycle + repeated(duty, hours)
    }

  claim driving_since_break(longer, rules.break_hours)
    == if duty == :driving {
      driving_since_break(log, rules.break_hours) + hours
    } else if parked_at_end(longer) >= rules.break_hours {
      0
    } else {
      driving_since_break(log, rules.break_hours)
    }

  claim if is_legal(log, rules) and (duty != :driving or is_inside_limits(longer, rules)) {
    is_legal(longer, rules)
  }

  if hours > 1 { run_of_hours(log, rules, duty, hours - 1) }
}
