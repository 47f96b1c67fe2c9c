// A carrier's free hour, and the next load that it may book for then.

import /src/board { Load }
import /src/samples { akron, berea, cairo, stop }
import /src/units { CityId, Hour, Hours, Price }
import /truckers { Simulation }
import ./helpers {
  first, load_for, new_game, offer, offer_asking, quote_for, run_until, second, usual_van, van,
  verdict_on,
}

// It's hour 1, and the van has just accepted a load from Akron to Cairo.
fn game_with_first_load(pickup_delay: Hours = 0, delivery_delay: Hours = 0) -> Simulation {
  var game = new_game(usual_van())
  load = load_for(stop(akron, 0, 4), stop(cairo, 0, 30))
  offer(edit game, Load { ..load, pickup_delay, delivery_delay }, 1_000)
  expect run_until(edit game, 1) == ["1: accepts 0"]
  game
}

// It's hour 1, and the van has just accepted a load that gets it home as it falls due.
fn game_heading_home() -> Simulation {
  var game = new_game(usual_van(berea, 162))
  offer(edit game, load_for(stop(berea, 0, 4), stop(akron, 0, 30)), 500)
  expect run_until(edit game, 1) == ["1: accepts 0"]
  game
}

fn is_free(game: Simulation, at: Int?, city: CityId?) -> Bool {
  game.truck(van).free_at == at and game.truck(van).free_in == city
}

test "a truck with a load has a free hour, and an empty one has none" {
  expect is_free(new_game(usual_van()), none, none)

  var game = game_with_first_load()
  expect is_free(game, 15, cairo)
  expect run_until(edit game, 15) == ["2: loads 0", "15: delivers 0, 0 late"]
  expect is_free(game, none, none)
}

test "a carrier foresees no delay, and expects one more hour once a dock's hours are up" {
  var game = game_with_first_load(delivery_delay: 10)
  for (now, free_at) in [(1, 15), (14, 15), (15, 16), (19, 20)] {
    _ = run_until(edit game, now)
    expect is_free(game, free_at, cairo)
  }
}

test "a driver who will be at home and due isn't free until its time off ends" {
  var game = game_heading_home()
  expect is_free(game, 42, akron)
  expect run_until(edit game, each(6, 7, 41)) == ["2: loads 0", "6: delivers 0, 0 late"]
  expect is_free(game, 42, akron)
  _ = run_until(edit game, 42)
  expect is_free(game, none, none)
}

// It's hour 4, and the van has just booked a load back from Cairo.
fn game_with_next_load(delivery_delay: Hours = 0) -> Simulation {
  var game = game_with_first_load(delivery_delay: delivery_delay)
  _ = run_until(edit game, 3)
  offer_asking(edit game, load_for(stop(cairo, 16, 20), stop(berea, 16, 60)), 767.15, starts_at: 15)
  expect run_until(edit game, 4) == ["4: accepts 1"]
  game
}

test "a loaded truck books its next load, and takes it up when it's empty" {
  var game = game_with_next_load()
  expect game.truck(van).load == first and game.truck(van).next_load == second
  expect is_free(game, 15, cairo)

  expect run_until(edit game, 15) == ["15: delivers 0, 0 late"]
  expect game.truck(van).load == second and game.truck(van).next_load is none
  expect is_free(game, 38, berea)

  expect run_until(edit game, 38) == ["18: loads 1", "38: delivers 1, 0 late"]
  expect is_free(game, none, none) and game.books().margin == 4_232.85
}

test "a next load's discount for going home goes by the hours away at the free hour" {
  var game = game_with_first_load()
  _ = run_until(edit game, 3)
  expect quote_for(game, load_for(stop(cairo, 16, 20), stop(berea, 16, 60))).home == -17.85
}

test "a carrier that holds a next load is busy to other freight that fits" {
  var game = game_with_next_load(), load = load_for(stop(berea, 60, 70), stop(akron, 60, 90))
  _ = run_until(edit game, 5)
  expect verdict_on(game, load) == :refuses(:busy)

  load.freight.needs = :flatbed
  expect verdict_on(game, load) == :refuses(:wrong_trailer)
}

test "a next load has to allow for the shift that the present one uses up" {
  var game = game_with_first_load()
  _ = run_until(edit game, 3)
  expect verdict_on(game, load_for(stop(cairo, 15, 16), stop(berea, 15, 34))) == :refuses(:busy)
  expect quote_for(game, load_for(stop(cairo, 15, 16), stop(berea, 15, 35))).asking == 752.15
}

test "a next load is given back in the first hour that a delay puts it out of reach" {
  var game = game_with_next_load(delivery_delay: 10)
  expect run_until(edit game, 19) == [] and is_free(game, 20, cairo)
  expect run_until(edit game, 20) == ["20: abandons 1 for earlier_load"]
  expect game.status(second) == :open and game.truck(van).next_load is none
  expect game.quote(second, van) == :refuses(:busy)

  expect run_until(edit game, 60) == ["21: misses 1", "25: delivers 0, 0 late"]
  expect game.books().carrier_pay == 1_000
}

test "a next load that's still in reach after a delay is delivered on time" {
  var game = game_with_next_load(delivery_delay: 5)
  expect run_until(edit game, 60)
    == ["20: delivers 0, 0 late", "22: loads 1", "42: delivers 1, 0 late"]
}

test "a carrier that abandons its load keeps the next only if the pay covers the miles from there" {
  pay: Price = each(989.99, 990)
  var game = game_with_first_load(pickup_delay: 9)
  offer(edit game, load_for(stop(cairo, 16, 40), stop(berea, 16, 70)), pay)
  expect run_until(edit game, 5) == ["2: accepts 1"]
  expect run_until(edit game, 38)
    == if pay == 990 {
      ["6: abandons 0 for held_at_dock", "7: misses 0", "28: loads 1", "38: delivers 1, 0 late"]
    } else {
      ["6: abandons 0 for held_at_dock", "6: abandons 1 for earlier_load", "7: misses 0"]
    }
}

// It's hour 1, and the van is on its way to a pickup in Berea.
fn game_before_pickup() -> Simulation {
  var game = new_game(usual_van())
  offer(edit game, load_for(stop(berea, 10, 14), stop(cairo, 10, 40)), 1_200)
  expect run_until(edit game, 1) == ["1: accepts 0"]
  game
}

fn clashing_load() -> Load { load_for(stop(berea, 10, 14), stop(akron, 10, 40)) }

fn following_load() -> Load { load_for(stop(cairo, 30, 40), stop(berea, 30, 70)) }

test "a carrier only weighs a switch for a load that can't follow its present one" {
  var game = game_before_pickup()
  quote = quote_for(game, clashing_load())
  expect (quote.asking, quote.switching, quote.starts_at) == (746.23, 356.67, 1)

  offer_asking(edit game, following_load(), 731.91, starts_at: 32)
  expect run_until(edit game, 2) == ["2: accepts 1"]
  expect verdict_on(game, clashing_load()) == :refuses(:busy)
  expect verdict_on(game, following_load()) == :refuses(:busy)
  expect run_until(edit game, 60)
    == ["12: loads 0", "32: delivers 0, 0 late", "34: loads 1", "54: delivers 1, 0 late"]
}

test "a wider pickup can lose the truck, since the load is then only weighed as a next one" {
  closes: Hour = each(14, 60)
  var game = game_before_pickup()
  load = load_for(stop(berea, 10, closes), stop(akron, 10, 80))
  quote = quote_for(game, load)
  offer(edit game, load, 800)
  if closes == 14 {
    expect (quote.asking, quote.starts_at) == (746.23, 1)
    expect run_until(edit game, 2) == ["2: accepts 1", "2: abandons 0 for better_load"]
  } else {
    expect (quote.asking, quote.starts_at) == (862.39, 32)
    expect run_until(edit game, 2) == ["2: refuses 1 for empty_miles"]
  }
}

test "once a next load is the present one, a better load can win the truck from it" {
  var game = game_with_next_load()
  offer(edit game, load_for(stop(cairo, 16, 20), stop(berea, 16, 60)), 917.15)
  expect run_until(edit game, 15) == ["5: refuses 2 for busy", "15: delivers 0, 0 late"]
  expect run_until(edit game, 16) == ["16: accepts 2", "16: abandons 1 for better_load"]
}

test "of a switch and a next load, a carrier takes the one that pays furthest above its price" {
  // The switch pays $100 above its price, and the next load a cent less or more than that.
  pay: Price = each(831.90, 831.92)
  var game = game_before_pickup()
  offer(edit game, clashing_load(), 846.23)
  offer(edit game, following_load(), pay)
  expect run_until(edit game, 2)
    == if pay == 831.92 {
      ["2: accepts 2", "2: refuses 1 for better_load"]
    } else {
      ["2: accepts 1", "2: refuses 2 for better_load", "2: abandons 0 for better_load"]
    }
}

test "a driver books ahead during its time off, and still has all of it" {
  var game = game_heading_home()
  _ = run_until(edit game, 7)
  too_soon = load_for(stop(akron, 6, 41), stop(berea, 6, 70))
  expect verdict_on(game, too_soon) == :refuses(:home_time)

  offer_asking(edit game, load_for(stop(akron, 6, 42), stop(berea, 6, 70)), 201.78, starts_at: 42)
  expect run_until(edit game, 41) == ["8: accepts 1"] and game.truck(van).hours_away == 168
  expect verdict_on(game, too_soon) == :refuses(:busy)
  expect run_until(edit game, 42) == [] and game.truck(van).hours_away == 0
  expect run_until(edit game, 60) == ["44: loads 1", "48: delivers 1, 0 late"]
}

test "a delay that brings on time off costs a next load that was to come before it" {
  var game = new_game(usual_van(berea, 160))
  home_run = load_for(stop(berea, 0, 4), stop(akron, 0, 30))
  offer(edit game, Load { ..home_run, delivery_delay: 4 }, 500)
  _ = run_until(edit game, 1)
  offer(edit game, load_for(stop(akron, 6, 30), stop(berea)), 500)
  expect run_until(edit game, 10)
    == ["2: accepts 1", "2: loads 0", "7: abandons 1 for earlier_load", "10: delivers 0, 0 late"]
}

test "a next load that a postponement cost can be postponed too, and go back to its carrier" {
  var game = new_game(usual_van())
  offer(edit game, load_for(stop(akron, 2, 4), stop(cairo, 2, 30)), 1_000)
  expect run_until(edit game, 1) == ["1: accepts 0"]
  offer(edit game, load_for(stop(cairo, 16, 20), stop(berea, 16, 60)), 1_000)
  expect run_until(edit game, 2) == ["2: accepts 1"]
  game.postpone(first, 24)
  expect run_until(edit game, 3) == ["3: abandons 1 for earlier_load"]

  game.postpone(second, 24)
  expect game.quote(second, van) is :asks(quote) and (quote.asking, quote.starts_at) == (721.20, 41)
  if each(true, false) {
    game.offer(second, 1_000, none)
    expect run_until(edit game, 41) == ["4: accepts 1", "28: loads 0", "41: delivers 0, 0 late"]
    expect run_until(edit game, 70) == ["43: loads 1", "63: delivers 1, 0 late"]
  } else {
    expect run_until(edit game, 70) == ["28: loads 0", "41: delivers 0, 0 late", "45: misses 1"]
  }
}

test "a next load that was given back for time off can go back to its carrier for after that" {
  var game = new_game(usual_van(berea, 161))
  home_run = load_for(stop(berea, 0, 4), stop(akron, 0, 30))
  offer(edit game, Load { ..home_run, delivery_delay: 1 }, 500)
  _ = run_until(edit game, 1)
  offer(edit game, load_for(stop(akron, 10, 40), stop(cairo, 10, 80)), 2_900)
  expect run_until(edit game, 6) == ["2: accepts 1", "2: loads 0", "6: abandons 1 for earlier_load"]

  game.postpone(second, 4)
  expect game.quote(second, van) is :asks(quote) and (quote.asking, quote.starts_at) == (797.32, 43)
  game.offer(second, each(797.32, 2_900), none)
  expect run_until(edit game, 60)
    == ["7: accepts 1", "7: delivers 0, 0 late", "45: loads 1", "58: delivers 1, 0 late"]
}

test "a carrier that takes back a load that it gave back is barred if it then abandons it" {
  var game = game_with_first_load(pickup_delay: 9)
  offer(edit game, Load { ..load_for(stop(cairo), stop(berea)), pickup_delay: 9 }, 900)
  expect run_until(edit game, 6)
    == ["2: accepts 1", "6: abandons 0 for held_at_dock", "6: abandons 1 for earlier_load"]

  game.offer(second, 3_000, none)
  expect run_until(edit game, 40)
    == ["7: accepts 1", "7: misses 0", "32: abandons 1 for held_at_dock"]
  expect game.quote(second, van) == :refuses(:abandoned_before)
}
