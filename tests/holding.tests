// When a carrier keeps a load that it has accepted, and when it leaves it.

import /src/board { Load }
import /src/carrier { Carrier }
import /src/freight { Rig }
import /src/market { City, Lane }
import /src/pricing { Quote }
import /src/roads { Road }
import /src/samples { dry_freight, stop }
import /src/scenario { Scenario }
import /src/units { CarrierId, CityId, Hour, Hours, LoadId, Price, Usd }
import /truckers { Simulation }
import ./news { run_until }

// A --300-- B --700-- C
const a = CityId(0)
const b = CityId(1)
const c = CityId(2)
const van = CarrierId(0)

fn game_with(
  lanes_from_b: List<Lane>,
  carrier: Carrier,
  lanes_from_c: List<Lane> = [],
) -> Simulation {
  Simulation.new(Scenario {
    cities: [City { lanes: [] }, City { lanes: lanes_from_b }, City { lanes: lanes_from_c }],
    roads: [Road { from: a, to: b, miles: 300 }, Road { from: b, to: c, miles: 700 }],
    carriers: [carrier],
    seed: each(0..3),
  })
}

fn van_from_a() -> Carrier {
  Carrier { rig: Rig { trailer: :dry_van }, home: a, starts_in: a }
}

// It lives in B, and is due there once it has been away for 168 hours.
fn van_away_for(hours: Hours) -> Carrier {
  Carrier { ..van_from_a(), home: b, starting_hours_away: hours }
}

fn lane(to: CityId, pay: Price) -> Lane { Lane { to, needs: :dry_van, pay, loads_per_week: 20 } }

fn game_with_lane(carrier: Carrier = van_from_a()) -> Simulation {
  game_with([lane(c, 1_900)], carrier)
}

fn game_near_tours_end() -> Simulation { game_with([], van_away_for(160)) }

fn b_to_c(opens: Hour) -> Load {
  freight = dry_freight(stop(b, opens, opens + 4), stop(c, opens + 20, opens + 40))
  Load { freight, customer_pays: 6_000 }
}

fn b_to_a() -> Load {
  Load { freight: dry_freight(stop(b, 10, 40), stop(a, 10, 90)), customer_pays: 6_000 }
}

fn quote_for(game: Simulation, load: LoadId) -> Quote {
  :asks(quote) = game.quote(load, van) else panic("it can take the load")
  quote
}

// Posts a load and offers it. Returns what the carrier was asking.
fn offer(edit game: Simulation, load: Load, pay: Price) -> Quote {
  id = game.post(load)
  game.offer(id, pay, none)
  quote_for(game, id)
}

fn offer_with_gain(edit game: Simulation, load: Load, gain: Usd) {
  id = game.post(load)
  quote = quote_for(game, id)
  game.offer(id, Price(quote.asking - quote.switching + gain), none)
}

fn switching(game: Simulation) -> Usd {
  var trial = copy game
  load = trial.post(b_to_a())
  quote_for(trial, load).switching
}

test "a carrier hauls a load that it accepted at just its asking price" {
  var game = game_with_lane()
  expect offer(edit game, b_to_c(48), 3_270.60).asking == 3_270.60
  expect run_until(edit game, 200) == ["1: accepts 0", "50: loads 0", "77: delivers 0, 0 late"]
  expect game.books().margin == 2_729.40
}

test "a carrier sits out the long wait that it agreed to" {
  var game = game_with_lane()
  expect offer(edit game, b_to_c(120), 5_600).asking == 4_659.93
  expect run_until(edit game, 200) == ["1: accepts 0", "122: loads 0", "149: delivers 0, 0 late"]
  expect game.books().margin == 400
}

test "a second load has to beat the first one's gain when accepted by the whole loyalty" {
  var game = game_with_lane()
  _ = offer(edit game, b_to_c(48), 3_600)
  expect run_until(edit game, 10) == ["1: accepts 0"]

  quote = offer(edit game, b_to_a(), 2_052.10)
  expect quote.switching == 479.40 and quote.asking == 2_052.11
  expect run_until(edit game, 11) == ["11: refuses 1 for better_load"]

  game.withdraw(LoadId(1))
  expect run_until(edit game, 200) == ["41: misses 1", "50: loads 0", "77: delivers 0, 0 late"]
}

test "a second load that beats it by just the loyalty wins the truck" {
  var game = game_with_lane()
  _ = offer(edit game, b_to_c(48), 3_600)
  expect run_until(edit game, 10) == ["1: accepts 0"]

  _ = offer(edit game, b_to_a(), 2_052.11)
  expect run_until(edit game, 11) == ["11: accepts 1", "11: abandons 0 for better_load"]
}

test "a carrier with no loyalty keeps its load against one that's only as good" {
  var game = game_with([], Carrier { ..van_from_a(), loyalty: 0 })
  for _ in 0..2 { _ = offer(edit game, b_to_c(24), 3_000) }
  expect run_until(edit game, 5) == ["1: accepts 0", "1: refuses 1 for better_load"]

  expect offer(edit game, b_to_c(24), 3_000.01).asking == 3_000.01
  expect run_until(edit game, 6) == ["6: accepts 2", "6: abandons 0 for better_load"]
}

test "a carrier that has waited for its pickup still leaves one that outlasts its patience" {
  var game = game_with_lane()
  _ = offer(edit game, Load { ..b_to_c(48), pickup_delay: 5 }, 3_270.60)
  expect run_until(edit game, 200)
    == ["1: accepts 0", "54: abandons 0 for held_at_dock", "55: misses 0"]
}

test "a carrier that will fall due home before loading asks for that, and then hauls the load" {
  var game = game_near_tours_end()
  expect offer(edit game, b_to_c(24), 3_036.07).asking == 3_036.07
  expect run_until(edit game, 200) == ["1: accepts 0", "26: loads 0", "53: delivers 0, 0 late"]
}

test "falling due as expected doesn't lower what a load counts for" {
  // The discount for the lane from C lapses when it falls due, so the gain now is the lower one.
  var game = game_with([], van_away_for(160), [lane(b, 1_900)])
  offer_with_gain(edit game, b_to_c(120), 100)
  expect run_until(edit game, each(7, 8)) == ["1: accepts 0"] and switching(game) == 100 + 150
}

test "a carrier that falls due home hauls a load that pays well" {
  var game = game_near_tours_end()
  _ = offer(edit game, b_to_c(24), 5_000)
  expect run_until(edit game, 200) == ["1: accepts 0", "26: loads 0", "53: delivers 0, 0 late"]
}

test "a load that won the truck from another counts for its whole gain" {
  var game = game_with_lane()
  offer_with_gain(edit game, b_to_c(48), 100)
  _ = run_until(edit game, 1)
  offer_with_gain(edit game, b_to_c(48), 250)
  expect run_until(edit game, 8) == ["2: accepts 1", "2: abandons 0 for better_load"]
  expect switching(game) == 250 + 150
}

test "a load counts for its gain now, once that's more" {
  // With no other freight, the price falls by $70 for each hour of driving and $15 for each other.
  var game = game_with([], Carrier { ..van_from_a(), home_pull: 0 })
  offer_with_gain(edit game, b_to_c(48), 0)
  _ = run_until(edit game, 8)
  expect switching(game) == 6 * 70 + 2 * 15 + 150
}

// It's hour 1, and the van has a load within A. It expects to be free at hour 4, so it could be in
// B at 10, an hour before it falls due. But the dock will hold it until hour 7.
fn delayed_in_a(take game: Simulation) -> Simulation {
  freight = dry_freight(stop(a), stop(a))
  _ = offer(edit game, Load { freight, customer_pays: 500, delivery_delay: 3 }, 500)
  expect run_until(edit game, 1) == ["1: accepts 0"]
  game
}

fn b_to_c_soon() -> Load {
  Load { freight: dry_freight(stop(b, 0, 20), stop(c)), customer_pays: 6_000 }
}

// The trip would end 209 hours into the tour, and being due adds 1,400 miles to the charge for
// home: $0.50 * 1,400 * 209 / 168 = $870.83. The van's hours get dearer as it nears B, and the
// discount for the lane from C lapses when it falls due, so the gain now is the lower one.
test "falling due home takes just what it adds off the gain when accepted" {
  gain: Usd = each(720.82, 720.83, 2_000)
  var game = delayed_in_a(game_with([lane(c, 1_900)], van_away_for(157), [lane(b, 1_700)]))
  offer_with_gain(edit game, b_to_c_soon(), gain)
  expect run_until(edit game, 10) == ["2: accepts 1", "2: loads 0", "7: delivers 0, 0 late"]
  expect switching(game) == gain + 150

  news = run_until(edit game, 11)
  if gain == 720.82 {
    expect news == ["11: abandons 1 for wants_home"]
  } else {
    expect news == [] and switching(game) == gain - 870.83 + 150
  }
}

// At hour 11 the carrier would ask $2,739.04 for this load, with $870.83 of that for being due.
test "being due home isn't taken off the gain now a second time" {
  pay: Price = each(2_589.03, 2_589.04)
  var game = delayed_in_a(game_with([], van_away_for(157)))
  _ = offer(edit game, b_to_c_soon(), pay)
  _ = run_until(edit game, 10)
  expect run_until(edit game, 15)
    == [if pay == 2_589.04 { "15: loads 1" } else { "11: abandons 1 for wants_home" }]
}

test "a carrier that has fallen due home doesn't swap its load for the same one at less pay" {
  var game = delayed_in_a(game_with([], van_away_for(each(157, 160))))
  _ = offer(edit game, b_to_c_soon(), 5_000)
  _ = run_until(edit game, 11)
  expect offer(edit game, b_to_c_soon(), 4_900).asking == 5_150
  expect run_until(edit game, 12) == ["12: refuses 2 for better_load"]
}

// The van is 100 miles short of B when it falls due, so the 1,500 miles would cost it $1,650.
test "a carrier with a next load doesn't leave for home, even if that one's pay covers the miles" {
  pay: Price = each(1_649.99, 5_000)
  var game = delayed_in_a(game_with([], van_away_for(157)))
  offer_with_gain(edit game, b_to_c_soon(), 0)
  _ = run_until(edit game, 7)
  _ = offer(edit game, Load { freight: dry_freight(stop(c), stop(b)), customer_pays: 6_000 }, pay)
  expect run_until(edit game, 10) == ["8: accepts 2"]
  expect run_until(edit game, 15) == ["15: loads 1"] and game.truck(van).next_load == LoadId(2)
}

test "a carrier that was already due home when it accepted keeps the load" {
  var game = game_with_lane(van_away_for(each(168, 300)))
  offer_with_gain(edit game, b_to_c(120), 0)
  expect run_until(edit game, 150) == ["1: accepts 0", "122: loads 0", "149: delivers 0, 0 late"]
}
