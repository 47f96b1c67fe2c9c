// A driver falls due home on the way to a pickup, and keeps the load or leaves it.

import /src/board { Load }
import /src/samples { akron, berea, cairo, dover, stop }
import /src/units { Hours, LoadId, Price, Usd }
import /truckers { Abandonment, Simulation }
import ./helpers {
  CityLane, first, good_lane, homebody, lane, load_for, long_haul, long_haul_game, new_game, offer,
  offer_asking, offer_with_gain, quote_for, run_for, run_until, second, switching_cost, usual_van,
  van,
}

test "a carrier that was already due home when it accepted keeps the load" {
  var game = long_haul_game(usual_van(akron, each(168, 300), home: berea), [good_lane])
  offer_with_gain(edit game, long_haul(120), 0)
  expect run_until(edit game, 150) == ["1: accepts 0", "122: loads 0", "149: delivers 0, 0 late"]
}

test "a carrier that will fall due home before loading asks for that, and then hauls the load" {
  var game = long_haul_game(usual_van(akron, 160, home: berea))
  expect quote_for(game, long_haul(24)).asking == 3_036.07
  offer(edit game, long_haul(24), 3_036.07)
  expect run_until(edit game, 200) == ["1: accepts 0", "26: loads 0", "53: delivers 0, 0 late"]
}

test "falling due as expected doesn't lower what a load counts for" {
  // The discount for the lane from Cairo lapses when it falls due, so the gain now is the lower
  // one.
  var game = long_haul_game(usual_van(akron, 160, home: berea), [lane(cairo, berea, 1_900)])
  offer_with_gain(edit game, long_haul(120), 100)
  expect run_until(edit game, each(7, 8)) == ["1: accepts 0"] and switching_cost(game) == 100 + 150
}

test "a carrier that falls due home hauls a load that pays well" {
  var game = long_haul_game(usual_van(akron, 160, home: berea))
  offer(edit game, long_haul(24), 5_000)
  expect run_until(edit game, 200) == ["1: accepts 0", "26: loads 0", "53: delivers 0, 0 late"]
}

test "a driver who expects to fall due before its next load asks for that, and then hauls it" {
  var game = new_game(usual_van(hours_away: 162))
  offer(edit game, load_for(stop(akron, 0, 4), stop(berea, 0, 30)), 500)
  _ = run_until(edit game, 1)

  // That's $440 for the miles, $330 for 22 hours, and $0.50 * 1,200 * 190 / 168 for home.
  offer_asking(edit game, load_for(stop(berea, 6, 20), stop(cairo, 6, 60)), 1_448.57, starts_at: 6)
  expect run_until(edit game, 2) == ["2: accepts 1", "2: loads 0"]
  expect run_until(edit game, 60)
    == ["6: delivers 0, 0 late", "8: loads 1", "28: delivers 1, 0 late"]
}

test "a driver who falls due because of a delay can abandon its next load as it takes it up" {
  delivery_delay: Hours = each(0, 6)
  var game = new_game(usual_van(hours_away: 158))
  offer(edit game, Load { ..load_for(stop(akron, 0, 4), stop(berea, 0, 30)), delivery_delay }, 500)
  _ = run_until(edit game, 1)
  offer_asking(edit game, load_for(stop(berea, 6, 20), stop(cairo, 6, 60)), 991.42, starts_at: 6)
  expect run_until(edit game, 2) == ["2: accepts 1", "2: loads 0"]
  expect run_until(edit game, 60)
    == if delivery_delay == 0 {
      ["6: delivers 0, 0 late", "8: loads 1", "28: delivers 1, 0 late"]
    } else {
      ["12: abandons 1 for wants_home", "12: delivers 0, 0 late", "21: misses 1"]
    }
}

test "a driver who was due when it booked ahead keeps the load, though it never gets its time off" {
  var game = new_game(usual_van(berea, 168))
  offer(edit game, Load { ..load_for(stop(berea), stop(akron)), pickup_delay: 9 }, 500)
  _ = run_until(edit game, 1)
  offer_asking(edit game, load_for(stop(akron, 42), stop(cairo)), 797.32, starts_at: 42)
  expect run_until(edit game, 60)
    == ["2: accepts 1", "6: abandons 0 for held_at_dock", "44: loads 1", "57: delivers 1, 0 late"]
}

test "a driver who was due when it booked ahead can fall due anew, once it has had its time off" {
  var game = new_game(usual_van(akron, 168))
  offer_asking(edit game, load_for(stop(akron, 36, 40), stop(cairo)), 797.32, starts_at: 36)
  expect run_until(edit game, each(1, 36)) == ["1: accepts 0"]
  game.postpone(first, 200)
  expect run_until(edit game, 210) == ["204: abandons 0 for wants_home"]
}

test "a driver who falls due home on the way to a pickup abandons a thin load" {
  // It expects to load after 99 hours away, but a delay on the load before makes that 101.
  var game = new_game(homebody(akron, 93))
  offer(edit game, Load { ..load_for(stop(akron), stop(akron)), delivery_delay: 2 }, 100)
  _ = game.advance()
  offer(edit game, load_for(stop(berea), stop(dover)), 2_200)
  report = run_for(edit game, 6)
  expect report.acceptances.size == 1
  expect report.abandonments == [Abandonment { load: second, carrier: van, reason: :wants_home }]
}

// It's hour 1, and the van has a load within Akron. It expects to be free at hour 4, so it could be
// at home in Berea at 10. But the dock will hold it until hour 7.
fn game_delayed_in_akron(hours_away: Hours, lanes: [CityLane] = []) -> Simulation {
  var game = long_haul_game(usual_van(akron, hours_away, home: berea), lanes)
  offer(edit game, Load { ..load_for(stop(akron), stop(akron)), delivery_delay: 3 }, 500)
  expect run_until(edit game, 1) == ["1: accepts 0"]
  game
}

fn next_haul() -> Load { load_for(stop(berea, 0, 20), stop(cairo)) }

// The trip would end 209 hours into the tour, and being due adds 1,400 miles to the charge for
// home: $0.50 * 1,400 * 209 / 168 = $870.83. The van's hours get dearer as it nears Berea, and the
// discount for the lane from Cairo lapses when it falls due, so the gain now is the lower one.
test "falling due home takes just what it adds off the gain when accepted" {
  gain: Usd = each(720.82, 720.83, 2_000)
  var game = game_delayed_in_akron(157, [good_lane, lane(cairo, berea, 1_700)])
  offer_with_gain(edit game, next_haul(), gain)
  expect run_until(edit game, 10) == ["2: accepts 1", "2: loads 0", "7: delivers 0, 0 late"]
  expect switching_cost(game) == gain + 150

  news = run_until(edit game, 11)
  if gain == 720.82 {
    expect news == ["11: abandons 1 for wants_home"]
  } else {
    expect news == [] and switching_cost(game) == gain - 870.83 + 150
  }
}

// At hour 11 the carrier would ask $2,739.04 for this load, with $870.83 of that for being due.
test "being due home isn't taken off the gain now a second time" {
  pay: Price = each(2_589.03, 2_589.04)
  var game = game_delayed_in_akron(157)
  offer(edit game, next_haul(), pay)
  _ = run_until(edit game, 10)
  expect run_until(edit game, 15)
    == [if pay == 2_589.04 { "15: loads 1" } else { "11: abandons 1 for wants_home" }]
}

test "a carrier that has fallen due home doesn't swap its load for the same one at less pay" {
  var game = game_delayed_in_akron(each(157, 160))
  offer(edit game, next_haul(), 5_000)
  _ = run_until(edit game, 11)
  expect quote_for(game, next_haul()).asking == 5_150
  offer(edit game, next_haul(), 4_900)
  expect run_until(edit game, 12) == ["12: refuses 2 for better_load"]
}

test "a carrier with a next load doesn't leave for home, however little that one gains it" {
  var game = game_delayed_in_akron(157)
  offer_with_gain(edit game, next_haul(), 0)
  _ = run_until(edit game, 7)
  offer_with_gain(edit game, load_for(stop(cairo), stop(berea)), each(0, 5_000))
  expect run_until(edit game, 10) == ["8: accepts 2"]
  expect run_until(edit game, 15) == ["15: loads 1"] and game.truck(van).next_load == LoadId(2)
}

test "a driver who falls due during a postponement leaves, unless the load pays for that" {
  pay: Price = each(1_356.36, 2_000)
  var game = new_game(usual_van(hours_away: 143))
  offer(edit game, load_for(stop(berea, 24, 28), stop(cairo, 24, 60)), pay)
  expect game.quote(first, van) is :asks(quote) and quote.asking == 1_356.36
  expect run_until(edit game, 5) == ["1: accepts 0"]
  game.postpone(first, 24)
  expect run_until(edit game, 70)
    == if pay == 2_000 {
      ["50: loads 0", "60: delivers 0, 0 late"]
    } else {
      ["25: abandons 0 for wants_home", "53: misses 0"]
    }
}

test "a driver can fall due while it waits at home for a pickup, and then takes its time off" {
  var game = new_game(usual_van())
  offer(edit game, load_for(stop(akron, 2, 8), stop(cairo, 2, 40)), 1_200)
  expect run_until(edit game, 1) == ["1: accepts 0"]
  game.postpone(first, 168)
  expect run_until(edit game, 100) == []
  expect game.truck(van).place.is_in(akron) and game.truck(van).hours_away == 100

  expect run_until(edit game, 168) == ["168: abandons 0 for wants_home"]
  expect game.truck(van).is_on_home_time
  expect run_until(edit game, 203) == ["177: misses 0"] and game.truck(van).is_on_home_time
  expect run_until(edit game, 204) == []
  expect game.truck(van).hours_away == 0 and not game.truck(van).is_on_home_time
}

// It's hour 30. The van fell due at hour 25, while it waited for a thin load that was postponed.
fn game_due_with_next_load() -> Simulation {
  var game = new_game(usual_van(hours_away: 143))
  offer(edit game, load_for(stop(berea, 24, 28), stop(cairo, 24, 60)), 1_356.36)
  expect run_until(edit game, 1) == ["1: accepts 0"]
  offer(edit game, load_for(stop(cairo, 36, 70), stop(berea, 36, 110)), 1_500)
  expect run_until(edit game, 5) == ["2: accepts 1"]
  game.postpone(first, 24)
  expect run_until(edit game, 30) == []
  game
}

test "a driver who falls due during a postponement stays, if it holds a next load" {
  var game = game_due_with_next_load()
  expect run_until(edit game, 90)
    == ["50: loads 0", "60: delivers 0, 0 late", "62: loads 1", "82: delivers 1, 0 late"]
}

test "a driver who gives back its next load can leave for home from the report after that" {
  var game = game_due_with_next_load()
  game.postpone(first, 24)
  expect run_until(edit game, 40)
    == ["31: abandons 1 for earlier_load", "32: abandons 0 for wants_home"]
}
