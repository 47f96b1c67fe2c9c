// A customer postpones a load.

import /src/board { Load }
import /src/problem { Problem }
import /src/samples { akron, berea, cairo, stop }
import /src/units { Hour, Hours, LoadId, Period }
import /truckers { Simulation }
import ./helpers { first, load_for, new_game, offer, run_until, second, usual_van, van }

test "a postponed load is quoted and missed as if it had been posted with the new times" {
  var game = new_game(usual_van())
  load = game.post(load_for(stop(berea, 0, 1), stop(cairo, 0, 30)))
  expect game.quote(load, van) == :refuses(:misses_pickup)

  game.postpone(load, 3)
  expect game.quote(load, van) is :asks(quote) and quote.asking == 797.32
  twin = game.post(load_for(stop(berea, 3, 4), stop(cairo, 3, 33)))
  expect game.quote(load, van) == game.quote(twin, van)
  expect run_until(edit game, 10) == ["5: misses 0", "5: misses 1"]
}

test "it's too late to postpone a load that has been missed" {
  var game = new_game(usual_van())
  load = game.post(load_for(stop(berea, 0, 1), stop(cairo, 0, 30)))
  expect run_until(edit game, 2) == ["2: misses 0"]
  expect problem_with(edit game, load, 3) == :too_late(load)
}

fn problem_with(edit game: Simulation, load: LoadId, hours: Period) -> Problem? {
  game.postpone(load, hours) catch problem { return problem }
  none
}

test "an offer stands through postponements, which add up, and is refused afresh after each" {
  var game = new_game(usual_van())
  offer(edit game, load_for(stop(berea, 0, 1), stop(cairo, 0, 30)), 1_500)
  expect run_until(edit game, 1) == ["1: refuses 0 for misses_pickup"]
  game.postpone(first, 1)
  expect run_until(edit game, 2) == ["2: refuses 0 for misses_pickup"]
  game.postpone(first, 2)
  expect run_until(edit game, 20) == ["3: accepts 0", "6: loads 0", "16: delivers 0, 0 late"]
}

test "a refusal isn't repeated if the postponement is turned down, or is another load's" {
  var game = new_game(usual_van())
  for _ in 0..2 {
    offer(edit game, load_for(stop(akron), stop(berea, 0, 999_999)), 1)
  }

  expect run_until(edit game, 1) == ["1: refuses 0 for low_pay", "1: refuses 1 for low_pay"]
  expect problem_with(edit game, first, 2) == :past_last_hour
  game.postpone(second, 1)
  expect run_until(edit game, 5) == ["2: refuses 1 for low_pay"]
}

test "a load that was abandoned at the dock can be postponed, and its carrier still shuns it" {
  var game = new_game(usual_van())
  load = Load { ..load_for(stop(akron, 0, 8), stop(cairo, 0, 30)), pickup_delay: 9 }
  offer(edit game, load, 1_000)
  expect run_until(edit game, 7) == ["1: accepts 0", "6: abandons 0 for held_at_dock"]
  game.postpone(first, 10)
  expect game.quote(first, van) == :refuses(:abandoned_before)
  expect run_until(edit game, 30) == ["19: misses 0"]
}

test "neither appointment can be postponed past the last hour" {
  var game = new_game(usual_van())
  load = game.post(
    each(
      load_for(stop(akron, 0, 4), stop(berea, 0, 999_990)),
      load_for(stop(akron, 0, 999_990), stop(berea, 0, 30)),
    )
  )

  expect problem_with(edit game, load, 11) == :past_last_hour
  game.postpone(load, 10)
  expect problem_with(edit game, load, 1) == :past_last_hour
}

test "a load that was never posted can't be postponed" {
  var game = new_game(usual_van())
  _ = game.post(load_for(stop(akron), stop(berea)))
  load = LoadId(each(7, 1, -1))
  expect problem_with(edit game, load, 1) == :unknown_load(load)
}

// It's hour 1, and the van has just accepted a load that it will start loading at hour 10.
fn game_with_booking(pickup_delay: Hours = 0, delivery_closes: Hour = 40) -> Simulation {
  var game = new_game(usual_van())
  load = load_for(stop(berea, 10, 14), stop(cairo, 10, delivery_closes))
  offer(edit game, Load { ..load, late_fee_per_hour: 100, pickup_delay }, 1_200)
  expect run_until(edit game, 1) == ["1: accepts 0"]
  game
}

test "a postponed booking is hauled at the new times, for the same pay" {
  var game = game_with_booking()
  expect run_until(edit game, each(5, 10)) == [] and game.truck(van).free_at == 32
  game.postpone(first, 24)
  expect game.truck(van).free_at == 46
  expect run_until(edit game, 60) == ["36: loads 0", "46: delivers 0, 0 late"]
  expect game.books().margin == 1_800
}

test "it's too late to postpone a load once its loading has begun" {
  var game = game_with_booking()
  news = run_until(edit game, each(11, 20, 31, 40))
  expect problem_with(edit game, first, 24) == :too_late(first)
  expect news + run_until(edit game, 60) == ["12: loads 0", "32: delivers 0, 0 late"]
}

test "a postponed load keeps its dock delay, and its late fee counts from the new times" {
  var game = game_with_booking(pickup_delay: 4, delivery_closes: 30)
  game.postpone(first, 1)
  expect run_until(edit game, 60) == ["17: loads 0", "37: delivers 0, 4 late"]
  expect game.books().revenue == 2_600
}

test "a postponed booking still counts for its gain when accepted" {
  var game = game_with_booking()
  other = game.post(load_for(stop(berea, 10, 14), stop(akron, 10, 40)))
  expect game.quote(other, van) is :asks(before) and before.switching == 356.67

  // That was its gain now, which the wait wipes out. When it accepted, it asked $550 for the miles,
  // $480 for 32 hours and $47.61 for home, and so gained $122.39. Its loyalty is $150.
  game.postpone(first, 100)
  expect game.quote(other, van) is :asks(after) and after.switching == 272.39
}

test "a postponement is turned down if the wait would use up the shift and make the carrier late" {
  // The trip leaves 2 hours of the shift, and a wait of 10 hours is a rest.
  hours: Period = each(1..=11)
  var game = new_game(usual_van())
  offer(edit game, load_for(stop(berea, 2, 2), stop(cairo, 2, 12)), 1_200)
  expect run_until(edit game, each(1, 2)) == ["1: accepts 0"]

  is_granted = hours <= 2 or hours >= 10
  expect problem_with(edit game, first, hours)
    == if is_granted { none } else { :would_be_late(first) }
  wait = if is_granted { hours } else { 0 }
  expect run_until(edit game, 40) == ["{4 + wait}: loads 0", "{14 + wait}: delivers 0, 0 late"]
}

test "postponing a next load saves it from a delay on the load before" {
  is_postponed = each(false, true)
  var game = new_game(usual_van())
  offer(
    edit game,
    Load { ..load_for(stop(akron, 0, 4), stop(cairo, 0, 30)), delivery_delay: 10 },
    1_000,
  )
  _ = run_until(edit game, 3)
  offer(edit game, load_for(stop(cairo, 16, 20), stop(berea, 16, 60)), 767.15)
  expect run_until(edit game, 19) == ["4: accepts 1"]
  if is_postponed { game.postpone(second, 6) }
  expect run_until(edit game, 60)
    == if is_postponed {
      ["25: delivers 0, 0 late", "27: loads 1", "47: delivers 1, 0 late"]
    } else {
      ["20: abandons 1 for earlier_load", "21: misses 1", "25: delivers 0, 0 late"]
    }
}

// It's hour 2. The van will haul a load to Berea from hour 4 to 10, and has booked one straight
// back.
fn game_with_round_trip() -> Simulation {
  var game = new_game(usual_van())
  offer(edit game, load_for(stop(akron, 4, 4), stop(berea, 4, 30)), 1_000)
  _ = run_until(edit game, 1)
  offer(edit game, load_for(stop(berea, 10, 10), stop(akron, 10, 14)), 1_000)
  expect run_until(edit game, 2) == ["2: accepts 1"] and game.truck(van).next_load == second
  game
}

test "a postponement that would put a next load out of its carrier's reach is turned down" {
  // The two loads leave 4 hours of the shift.
  hours: Period = each(1..=11)
  var game = game_with_round_trip()
  is_granted = hours <= 4 or hours >= 10
  expect problem_with(edit game, second, hours)
    == if is_granted { none } else { :would_be_late(second) }
  wait = if is_granted { hours } else { 0 }
  expect run_until(edit game, 10) == ["6: loads 0", "10: delivers 0, 0 late"]
  expect run_until(edit game, 40) == ["{12 + wait}: loads 1", "{16 + wait}: delivers 1, 0 late"]
}

test "postponing the present load costs the next one, unless that's postponed enough too" {
  var game = game_with_round_trip()
  game.postpone(first, 24)
  times = each(0, 1, 2)
  for _ in 0..times { game.postpone(second, 12) }

  if times == 2 {
    expect run_until(edit game, 60)
      == ["30: loads 0", "34: delivers 0, 0 late", "36: loads 1", "40: delivers 1, 0 late"]
  } else {
    expect run_until(edit game, 3) == ["3: abandons 1 for earlier_load"]
    expect run_until(edit game, 60)
      == ["{11 + times * 12}: misses 1", "30: loads 0", "34: delivers 0, 0 late"]
  }
}

test "postponing both of a truck's loads by the same hours can still cost it the second" {
  var game = new_game(usual_van())
  offer(edit game, load_for(stop(berea, 3, 4), stop(akron, 3, 30)), 1_000)
  expect run_until(edit game, 1) == ["1: accepts 0"]
  offer(edit game, load_for(stop(akron, 9, 10), stop(berea, 9, 13)), 1_000)
  expect run_until(edit game, 2) == ["2: accepts 1"]

  // The two loads leave 1 hour of the shift, and 9 more hours make the wait in Berea a rest.
  hours: Period = each(1, 2, 9)
  game.postpone(first, hours)
  game.postpone(second, hours)
  expect run_until(edit game, 30) == match hours {
    1 => ["6: loads 0", "10: delivers 0, 0 late", "12: loads 1", "16: delivers 1, 0 late"]
    2 => ["3: abandons 1 for earlier_load", "7: loads 0", "11: delivers 0, 0 late", "13: misses 1"]
    else => ["14: loads 0", "18: delivers 0, 0 late", "20: loads 1", "24: delivers 1, 0 late"]
  }
}

test "a postponement with several problems gets the first" {
  var game = new_game(usual_van())
  offer(edit game, load_for(stop(berea, 2, 999_998), stop(cairo, 2, 12)), 1_200)
  _ = run_until(edit game, 1)
  expect problem_with(edit game, first, 3) == :past_last_hour
  _ = run_until(edit game, 3)
  expect problem_with(edit game, first, 3) == :too_late(first)
}
