// When a carrier keeps a load that it has accepted, and when it leaves it.

import /src/board { Load }
import /src/carrier { Carrier }
import /src/samples { akron, berea, cairo, stop }
import /src/units { Hours, LoadId, Price, Usd }
import /truckers { Simulation }
import ./helpers {
  CityLane, lane, load_for, long_haul, long_haul_game, offer, offer_with_gain, quote_for, run_until,
  second, switching_cost, usual_van, van,
}

const good_lane = lane(berea, cairo, 1_900)

test "a carrier hauls a load that it accepted at just its asking price" {
  var game = long_haul_game(usual_van(), [good_lane])
  expect quote_for(game, long_haul(48)).asking == 3_270.60
  offer(edit game, Load { ..long_haul(48), customer_pays: 6_000 }, 3_270.60)
  expect run_until(edit game, 200) == ["1: accepts 0", "50: loads 0", "77: delivers 0, 0 late"]
  expect game.books().margin == 2_729.40
}

test "a carrier sits out the long wait that it agreed to" {
  var game = long_haul_game(usual_van(), [good_lane])
  expect quote_for(game, long_haul(120)).asking == 4_659.93
  offer(edit game, Load { ..long_haul(120), customer_pays: 6_000 }, 5_600)
  expect run_until(edit game, 200) == ["1: accepts 0", "122: loads 0", "149: delivers 0, 0 late"]
  expect game.books().margin == 400
}

fn load_to_akron() -> Load { load_for(stop(berea, 10, 40), stop(akron, 10, 90)) }

test "a second load has to beat the first one's gain when accepted by the whole loyalty" {
  var game = long_haul_game(usual_van(), [good_lane])
  offer(edit game, long_haul(48), 3_600)
  expect run_until(edit game, 10) == ["1: accepts 0"]

  quote = quote_for(game, load_to_akron())
  expect quote.switching == 479.40 and quote.asking == 2_052.11
  offer(edit game, load_to_akron(), 2_052.10)
  expect run_until(edit game, 11) == ["11: refuses 1 for better_load"]

  game.withdraw(second)
  expect run_until(edit game, 200) == ["41: misses 1", "50: loads 0", "77: delivers 0, 0 late"]
}

test "a second load that beats it by just the loyalty wins the truck" {
  var game = long_haul_game(usual_van(), [good_lane])
  offer(edit game, long_haul(48), 3_600)
  expect run_until(edit game, 10) == ["1: accepts 0"]

  offer(edit game, load_to_akron(), 2_052.11)
  expect run_until(edit game, 11) == ["11: accepts 1", "11: abandons 0 for better_load"]
}

test "a carrier with no loyalty keeps its load against one that's only as good" {
  var game = long_haul_game(Carrier { ..usual_van(), loyalty: 0 })
  for _ in 0..2 { offer(edit game, long_haul(24), 3_000) }
  expect run_until(edit game, 5) == ["1: accepts 0", "1: refuses 1 for better_load"]

  expect quote_for(game, long_haul(24)).asking == 3_000.01
  offer(edit game, long_haul(24), 3_000.01)
  expect run_until(edit game, 6) == ["6: accepts 2", "6: abandons 0 for better_load"]
}

test "a carrier that has waited for its pickup still leaves one that outlasts its patience" {
  var game = long_haul_game(usual_van(), [good_lane])
  offer(edit game, Load { ..long_haul(48), pickup_delay: 5 }, 3_270.60)
  expect run_until(edit game, 200)
    == ["1: accepts 0", "54: abandons 0 for held_at_dock", "55: misses 0"]
}

test "a carrier that will fall due home before loading asks for that, and then hauls the load" {
  var game = long_haul_game(usual_van(akron, 160, home: berea))
  expect quote_for(game, long_haul(24)).asking == 3_036.07
  offer(edit game, long_haul(24), 3_036.07)
  expect run_until(edit game, 200) == ["1: accepts 0", "26: loads 0", "53: delivers 0, 0 late"]
}

test "falling due as expected doesn't lower what a load counts for" {
  // The discount for the lane from C lapses when it falls due, so the gain now is the lower one.
  var game = long_haul_game(usual_van(akron, 160, home: berea), [lane(cairo, berea, 1_900)])
  offer_with_gain(edit game, long_haul(120), 100)
  expect run_until(edit game, each(7, 8)) == ["1: accepts 0"] and switching_cost(game) == 100 + 150
}

test "a carrier that falls due home hauls a load that pays well" {
  var game = long_haul_game(usual_van(akron, 160, home: berea))
  offer(edit game, long_haul(24), 5_000)
  expect run_until(edit game, 200) == ["1: accepts 0", "26: loads 0", "53: delivers 0, 0 late"]
}

test "a load that won the truck from another counts for its whole gain" {
  var game = long_haul_game(usual_van(), [good_lane])
  offer_with_gain(edit game, long_haul(48), 100)
  _ = run_until(edit game, 1)
  offer_with_gain(edit game, long_haul(48), 250)
  expect run_until(edit game, 8) == ["2: accepts 1", "2: abandons 0 for better_load"]
  expect switching_cost(game) == 250 + 150
}

test "a load counts for its gain now, once that's more" {
  // With no other freight, the price falls by $70 for each hour of driving and $15 for each other.
  var game = long_haul_game(Carrier { ..usual_van(), home_pull: 0 })
  offer_with_gain(edit game, long_haul(48), 0)
  _ = run_until(edit game, 8)
  expect switching_cost(game) == 6 * 70 + 2 * 15 + 150
}

// It's hour 1, and the van has a load within Akron. It expects to be free at hour 4, so it could be
// at home in Berea at 10. But the dock will hold it until hour 7.
fn game_delayed_in_akron(hours_away: Hours, lanes: [CityLane] = []) -> Simulation {
  var game = long_haul_game(usual_van(akron, hours_away, home: berea), lanes)
  offer(edit game, Load { ..load_for(stop(akron), stop(akron)), delivery_delay: 3 }, 500)
  expect run_until(edit game, 1) == ["1: accepts 0"]
  game
}

fn next_haul() -> Load { load_for(stop(berea, 0, 20), stop(cairo)) }

// The trip would end 209 hours into the tour, and being due adds 1,400 miles to the charge for
// home: $0.50 * 1,400 * 209 / 168 = $870.83. The van's hours get dearer as it nears B, and the
// discount for the lane from C lapses when it falls due, so the gain now is the lower one.
test "falling due home takes just what it adds off the gain when accepted" {
  gain: Usd = each(720.82, 720.83, 2_000)
  var game = game_delayed_in_akron(157, [good_lane, lane(cairo, berea, 1_700)])
  offer_with_gain(edit game, next_haul(), gain)
  expect run_until(edit game, 10) == ["2: accepts 1", "2: loads 0", "7: delivers 0, 0 late"]
  expect switching_cost(game) == gain + 150

  news = run_until(edit game, 11)
  if gain == 720.82 {
    expect news == ["11: abandons 1 for wants_home"]
  } else {
    expect news == [] and switching_cost(game) == gain - 870.83 + 150
  }
}

// At hour 11 the carrier would ask $2,739.04 for this load, with $870.83 of that for being due.
test "being due home isn't taken off the gain now a second time" {
  pay: Price = each(2_589.03, 2_589.04)
  var game = game_delayed_in_akron(157)
  offer(edit game, next_haul(), pay)
  _ = run_until(edit game, 10)
  expect run_until(edit game, 15)
    == [if pay == 2_589.04 { "15: loads 1" } else { "11: abandons 1 for wants_home" }]
}

test "a carrier that has fallen due home doesn't swap its load for the same one at less pay" {
  var game = game_delayed_in_akron(each(157, 160))
  offer(edit game, next_haul(), 5_000)
  _ = run_until(edit game, 11)
  expect quote_for(game, next_haul()).asking == 5_150
  offer(edit game, next_haul(), 4_900)
  expect run_until(edit game, 12) == ["12: refuses 2 for better_load"]
}

// The van is 100 miles short of B when it falls due, so the 1,500 miles would cost it $1,650.
test "a carrier with a next load doesn't leave for home, even if that one's pay covers the miles" {
  pay: Price = each(1_649.99, 5_000)
  var game = game_delayed_in_akron(157)
  offer_with_gain(edit game, next_haul(), 0)
  _ = run_until(edit game, 7)
  offer(edit game, load_for(stop(cairo), stop(berea)), pay)
  expect run_until(edit game, 10) == ["8: accepts 2"]
  expect run_until(edit game, 15) == ["15: loads 1"] and game.truck(van).next_load == LoadId(2)
}

test "a carrier that was already due home when it accepted keeps the load" {
  var game = long_haul_game(usual_van(akron, each(168, 300), home: berea), [good_lane])
  offer_with_gain(edit game, long_haul(120), 0)
  expect run_until(edit game, 150) == ["1: accepts 0", "122: loads 0", "149: delivers 0, 0 late"]
}
