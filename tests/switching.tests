// When a carrier keeps a load that it has accepted, and when a better one wins the truck.

import /src/board { Books, Load }
import /src/carrier { Carrier }
import /src/samples { akron, berea, cairo, carrier_in, stop }
import /src/units { Price }
import /truckers { Abandonment, Refusal }
import ./helpers {
  busy_lanes, first, good_lane, load_for, long_haul, long_haul_game, new_game, offer,
  offer_with_gain, quote_for, run_for, run_until, second, switching_cost, usual_van, van,
}

test "a carrier hauls a load that it accepted at just its asking price" {
  var game = long_haul_game(usual_van(), [good_lane])
  expect quote_for(game, long_haul(48)).asking == 3_270.60
  offer(edit game, Load { ..long_haul(48), customer_pays: 6_000 }, 3_270.60)
  expect run_until(edit game, 200) == ["1: accepts 0", "50: loads 0", "77: delivers 0, 0 late"]
  expect game.books().margin == 2_729.40
}

test "a carrier sits out the long wait that it agreed to" {
  var game = long_haul_game(usual_van(), [good_lane])
  expect quote_for(game, long_haul(120)).asking == 4_659.93
  offer(edit game, Load { ..long_haul(120), customer_pays: 6_000 }, 5_600)
  expect run_until(edit game, 200) == ["1: accepts 0", "122: loads 0", "149: delivers 0, 0 late"]
  expect game.books().margin == 400
}

fn load_to_akron() -> Load { load_for(stop(berea, 10, 40), stop(akron, 10, 90)) }

test "a second load has to beat the first one's gain when accepted by the whole loyalty" {
  var game = long_haul_game(usual_van(), [good_lane])
  offer(edit game, long_haul(48), 3_600)
  expect run_until(edit game, 10) == ["1: accepts 0"]

  quote = quote_for(game, load_to_akron())
  expect quote.switching == 479.40 and quote.asking == 2_052.11
  offer(edit game, load_to_akron(), 2_052.10)
  expect run_until(edit game, 11) == ["11: refuses 1 for better_load"]

  game.withdraw(second)
  expect run_until(edit game, 200) == ["41: misses 1", "50: loads 0", "77: delivers 0, 0 late"]
}

test "a second load that beats it by just the loyalty wins the truck" {
  var game = long_haul_game(usual_van(), [good_lane])
  offer(edit game, long_haul(48), 3_600)
  expect run_until(edit game, 10) == ["1: accepts 0"]

  offer(edit game, load_to_akron(), 2_052.11)
  expect run_until(edit game, 11) == ["11: accepts 1", "11: abandons 0 for better_load"]
}

test "a carrier with no loyalty keeps its load against one that's only as good" {
  var game = long_haul_game(Carrier { ..usual_van(), loyalty: 0 })
  for _ in 0..2 { offer(edit game, long_haul(24), 3_000) }
  expect run_until(edit game, 5) == ["1: accepts 0", "1: refuses 1 for better_load"]

  expect quote_for(game, long_haul(24)).asking == 3_000.01
  offer(edit game, long_haul(24), 3_000.01)
  expect run_until(edit game, 6) == ["6: accepts 2", "6: abandons 0 for better_load"]
}

test "a load that won the truck from another counts for its whole gain" {
  var game = long_haul_game(usual_van(), [good_lane])
  offer_with_gain(edit game, long_haul(48), 100)
  _ = run_until(edit game, 1)
  offer_with_gain(edit game, long_haul(48), 250)
  expect run_until(edit game, 8) == ["2: accepts 1", "2: abandons 0 for better_load"]
  expect switching_cost(game) == 250 + 150
}

test "a load counts for its gain now, once that's more" {
  // With no other freight, the price falls by $70 for each hour of driving and $15 for each other.
  var game = long_haul_game(Carrier { ..usual_van(), home_pull: 0 })
  offer_with_gain(edit game, long_haul(48), 0)
  _ = run_until(edit game, 8)
  expect switching_cost(game) == 6 * 70 + 2 * 15 + 150
}

test "a carrier abandons a load for one that's better by its loyalty, and doesn't come back" {
  var game = new_game(carrier_in(berea))
  load = Load { ..load_for(stop(akron, 4, 20)), customer_pays: 1_000 }
  offer(edit game, load, 1_000)
  _ = game.advance()

  // The two loads are alike, and the carrier's loyalty is $150.
  offer(edit game, load, 1_149.99)
  expect game.quote(second, van) is :asks(quote) and quote.asking == 1_150
  expect game.advance().refusals == [Refusal { load: second, carrier: van, reason: :better_load }]

  game.offer(second, 1_150, none)
  switch = game.advance()
  expect switch.abandonments == [Abandonment { load: first, carrier: van, reason: :better_load }]
  expect switch.acceptances.map(each => each.load) == [second] and game.status(first) == :open

  game.offer(first, 9_000, none)
  expect run_for(edit game, 60).refusals
    == [Refusal { load: first, carrier: van, reason: :abandoned_before }]
  expect game.books() == Books { revenue: 1_000, carrier_pay: 1_150, margin: -150 }
}

// Returns how many of 30 games lose a booked truck to another broker before its pickup.
fn fall_offs(pay: Price) -> Int {
  var count = 0
  for seed in 0..30 {
    var game = new_game(Carrier { ..carrier_in(cairo), loyalty: 20 }, busy_lanes(640), seed)
    offer(edit game, load_for(stop(cairo, 4), stop(akron)), pay)
    count += run_for(edit game, 4).abandonments.count(each => each.reason == :better_load)
  }

  count
}

test "a thin price can lose the truck to another broker, and a generous one keeps it" {
  expect fall_offs(700) >= 5 and fall_offs(800) == 0
}

test "no pay tempts a carrier once loading has begun" {
  var game = new_game(carrier_in(akron))
  offer(edit game, load_for(), 650)
  _ = run_for(edit game, each(1, 2, 5, 14))
  offer(edit game, load_for(stop(akron, 0, 20)), 1_000_000)
  expect game.advance().refusals == [Refusal { load: second, carrier: van, reason: :busy }]
}
