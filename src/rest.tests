// Follows a plan with a letter for each hour, and returns what the driver did. In the plan, D is
// the wish to drive. In both, w is work at a dock, and a dot is time off.
fn follow(plan: Str, rules: RestRules = RestRules {}) -> Text {
  var logbook = Logbook.new(rules), done = ""
  for letter in plan.bytes {
    duty: Duty = match letter {
      'D' => logbook.duty_on_road()
      'w' => :at_dock
      else => :off
    }

    logbook.record(duty)
    done.add(match duty {
      :driving => "D"
      :at_dock => "w"
      :off => "."
    })
  }

  done
}

test "a day is eight hours of driving, a break, three more and a rest" {
  expect follow("D".repeat(24)) == "DDDDDDDD.DDD..........DD"
}

test "a long hold at a dock uses up the shift" {
  expect follow("DDwwwwwwwwwwDDDDDDDDDDDDD") == "DDwwwwwwwwwwDD..........D"
}

test "an hour at a dock is a break" { expect follow("DDDDDDDwDDDDD") == "DDDDDDDwDDDD." }

test "time off that's too short for a rest doesn't stop the shift's clock" {
  expect follow("DDD.........DDD") == "DDD.........DD."
}

test "waiting before any work doesn't start the shift" {
  expect follow(".........DDDDDDDD") == ".........DDDDDDDD"
}

test "a full cycle needs a restart, and dock work counts toward it" {
  rules = RestRules { max_cycle: 5, rest_hours: 2, restart_hours: 4 }
  expect follow("wwDDDDDDDDD", rules) == "wwDDD....DD"
}

test "by default, a cycle is 70 hours of work and a restart is 34 hours off" {
  nearly_full = "w".repeat(69) + ".".repeat(10)
  expect follow(nearly_full + "D".repeat(36)) == nearly_full + "D" + ".".repeat(34) + "D"
}

type Run = Int where 1 <= it <= 40

test "spending hours together is the same as one at a time" (runs: List<(Duty, Run)>) {
  var together = Clocks {}, singly = Clocks {}
  for (duty, hours) in runs {
    together.spend(RestRules {}, duty, hours)
    for _ in 0..hours { singly.spend(RestRules {}, duty, 1) }
    expect together == singly
  }
}
