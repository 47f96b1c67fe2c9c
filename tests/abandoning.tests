// When a carrier leaves a slow dock, and what becomes of a load that's abandoned after its pickup
// has closed.

import /src/board { Load }
import /src/carrier { Carrier }
import /src/freight { Appointment }
import /src/samples { akron, berea, cairo, carrier_in, stop }
import /src/units { Hours }
import /truckers { Abandonment, Report, Simulation }
import ./helpers {
  first, good_lane, load_for, long_haul, long_haul_game, new_game, offer, other_van, run_for,
  run_until, scenario_with, usual_van, van,
}

test "a carrier leaves a dock that outlasts its patience, and only the next carrier is paid" {
  var game =
    Simulation.new(scenario_with([carrier_in(akron), Carrier { ..carrier_in(akron), patience: 5 }]))
  load = game.post(Load { ..load_for(), pickup_delay: 5 })
  game.offer(load, 700, van)
  expect run_for(edit game, 5).abandonments.is_empty()
  expect game.advance().abandonments == [Abandonment { load, carrier: van, reason: :held_at_dock }]

  game.offer(load, 900, none)
  expect run_for(edit game, 60).deliveries.map(each => each.carrier) == [other_van]
  expect game.books().carrier_pay == 900
}

test "a carrier with no patience can accept a load and abandon it in one report" {
  pickup_delay: Hours = each(1, 0)
  var game = new_game(Carrier { ..usual_van(), patience: 0 })
  pickup = Appointment { ..stop(akron, 0, 0), dock_hours: 1 }
  offer(edit game, Load { ..load_for(pickup, stop(berea, 0, 30)), pickup_delay }, 500)
  expect run_until(edit game, 10)
    == if pickup_delay == 1 {
      ["1: accepts 0", "1: abandons 0 for held_at_dock", "2: misses 0"]
    } else {
      ["1: accepts 0", "1: loads 0", "5: delivers 0, 0 late"]
    }
}

test "a carrier that has waited for its pickup still leaves one that outlasts its patience" {
  var game = long_haul_game(usual_van(), [good_lane])
  offer(edit game, Load { ..long_haul(48), pickup_delay: 5 }, 3_270.60)
  expect run_until(edit game, 200)
    == ["1: accepts 0", "54: abandons 0 for held_at_dock", "55: misses 0"]
}

test "a load that's abandoned after its pickup has closed is missed in the next report" {
  var game = new_game(carrier_in(akron))
  offer(edit game, Load { ..load_for(stop(akron, 0, 1)), pickup_delay: 5 }, 700)
  _ = run_for(edit game, 5)
  report = game.advance()
  expect report.abandonments.size == 1 and report.missed.is_empty()
  expect game.advance() == Report { missed: [first], margin: 0 }
}

// It's hour 6, and the van has just left a dock whose appointment closed at hour 4. The other van
// has the patience to sit out its delay.
fn game_after_walkout() -> Simulation {
  var game = Simulation.new(scenario_with([usual_van(), Carrier { ..usual_van(), patience: 8 }]))
  load = game.post(Load { ..load_for(stop(akron, 0, 4), stop(cairo, 0, 30)), pickup_delay: 5 })
  game.offer(load, 1_000, van)
  expect run_until(edit game, 6) == ["1: accepts 0", "6: abandons 0 for held_at_dock"]
  expect game.status(load) == :open
  game
}

test "a load that's abandoned after closing is missed a report later, unless it's postponed enough" {
  var game = game_after_walkout()
  if each(false, true) { game.postpone(first, 1) }
  expect run_until(edit game, 20) == ["7: misses 0"]
}

test "a load that's abandoned after closing can be quoted and offered, but nobody picks it up" {
  var game = game_after_walkout()
  expect game.quote(first, other_van) == :refuses(:misses_pickup)
  game.offer(first, 9_000, other_van)
  expect run_until(edit game, 20) == ["7: refuses 0 for misses_pickup", "7: misses 0"]
}

test "a load that's abandoned after closing can be postponed, and hauled by another carrier" {
  var game = game_after_walkout()
  game.postpone(first, 10)
  expect game.quote(first, van) == :refuses(:abandoned_before)
  game.offer(first, 1_200, other_van)
  expect run_until(edit game, 60) == ["7: accepts 0", "17: loads 0", "39: delivers 0, 0 late"]
}

test "a load that's traded in its closing hour outlasts one that nobody took" {
  var game = new_game(usual_van())
  load = load_for(stop(akron, 4, 4), stop(cairo, 4, 30))
  offer(edit game, load, 1_000)
  _ = game.post(load)
  _ = run_until(edit game, 4)
  offer(edit game, load, 2_000)
  expect run_until(edit game, 5) == ["5: accepts 2", "5: abandons 0 for better_load", "5: misses 1"]
  expect run_until(edit game, 6) == ["6: loads 2", "6: misses 0"]
}
