// Which offers a carrier accepts, and the reasons that it gives for refusing the others.

import /src/board { Load }
import /src/carrier { Carrier }
import /src/pricing { Reason }
import /src/samples { akron, berea, cairo, carrier_in, stop }
import /src/units { CarrierId, Price }
import /truckers { Refusal, Report, Simulation }
import ./helpers {
  first, load_for, new_game, offer, other_van, quote_for, run_for, run_until, scenario_with, second,
  usual_van, van,
}

test "a standing offer is accepted once the wait is short enough" {
  var game = new_game(carrier_in(akron))
  offer(edit game, load_for(stop(akron, 20)), 700)
  expect run_for(edit game, 15)
    == Report { refusals: [Refusal { load: first, carrier: van, reason: :long_wait }] }
  expect game.advance().acceptances.size == 1
}

test "a carrier doesn't plan a later start, so it can say it needs rest and then accept" {
  // The delivery is at hour 20, so setting out before hour 6 would use up the 14-hour shift.
  var game = new_game(carrier_in(akron))
  offer(edit game, load_for(stop(berea, 10, 10), stop(cairo, 0, 20)), 2_000)
  expect run_for(edit game, 6)
    == Report { refusals: [Refusal { load: first, carrier: van, reason: :needs_rest }] }
  expect game.advance().acceptances.size == 1
  expect run_for(edit game, 20).deliveries.map(each => each.hours_late) == [0]
}

test "when several carriers want a load, one gets it, and not always the same one" {
  var winners = Set<CarrierId>()
  for seed in 0..20 {
    var game = Simulation.new(scenario_with(List.filled(3, carrier_in(akron)), seed: seed))
    offer(edit game, load_for(), 900)
    report = run_for(edit game, 40)
    expect report.acceptances.size == 1 and report.deliveries.size == 1
    winners.add(report.acceptances[0].carrier)
  }

  expect winners.size == 3
}

test "an offer to one carrier isn't seen by the others" {
  var game = Simulation.new(scenario_with([carrier_in(akron), carrier_in(akron, :flatbed)]))
  load = game.post(load_for())
  game.offer(load, 900, other_van)
  expect run_for(edit game, 5)
    == Report { refusals: [Refusal { load, carrier: other_van, reason: :wrong_trailer }] }
}

test "a carrier takes the load that gains it most, and not the one that pays most" {
  var game = new_game(carrier_in(akron))
  (long, short) = (first, second)
  offer(edit game, load_for(stop(akron, 0, 5)), 700)
  offer(edit game, load_for(delivery: stop(berea)), 300)
  report = run_for(edit game, 2)
  expect report.acceptances.map(each => each.load) == [short]
  expect report.refusals.map(each => (each.load, each.reason))
    == [(long, Reason.better_load), (long, Reason.busy)]
}

test "of two offers that are as far above its prices, a carrier takes the load posted first" {
  pay: Price = each(301.78, 301.79)
  var game = new_game(usual_van())
  long = game.post(load_for(stop(akron, 0, 0), stop(cairo, 0, 30)))
  short = game.post(load_for(stop(akron, 0, 0), stop(berea, 0, 30)))
  expect game.quote(long, van) is :asks(for_long) and for_long.asking == 797.32
  expect game.quote(short, van) is :asks(for_short) and for_short.asking == 201.78

  game.offer(short, pay, none)
  game.offer(long, 897.32, none)
  expect run_until(edit game, 1)
    == if pay == 301.78 {
      ["1: accepts 0", "1: refuses 1 for better_load", "1: misses 1"]
    } else {
      ["1: accepts 1", "1: refuses 0 for better_load", "1: misses 0"]
    }
}

test "a refusal is reported once for each offer and reason, until the load is missed" {
  var game = new_game(carrier_in(berea))
  offer(edit game, load_for(stop(akron, 0, 5)), 100)
  expect run_for(edit game, 2).refusals.map(each => each.reason) == [:low_pay]

  game.offer(first, 200, none)
  report = run_for(edit game, 4)
  expect report.refusals.map(each => each.reason) == [:low_pay, :misses_pickup]
  expect report.missed == [first] and game.status(first) == :missed
}

// Returns why a carrier refuses a first offer, or none if it accepts.
fn refusal_by(carrier: Carrier, load: Load, pay: Price) -> Reason? {
  var game = new_game(carrier)
  offer(edit game, load, pay)
  report = game.advance()
  expect report.refusals.size + report.acceptances.size == 1
  report.refusals.first()?.reason
}

test "a distant truck blames the empty miles, and not pay that covers the haul" {
  (carrier, load) =
    (usual_van(cairo, home: cairo), load_for(stop(berea, 0, 24), stop(akron, 0, 60)))
  quote = quote_for(new_game(carrier), load)
  expect (quote.haul, quote.running_cost, quote.asking) == (200, 550, 780.83)
  expect refusal_by(carrier, load, 199.99) == :low_pay
  expect refusal_by(carrier, load, each(200, 549.99, 550)) == :empty_miles
}

test "the empty miles are named until their cost is covered, even if the wait is a larger extra" {
  (carrier, load) =
    (usual_van(cairo, home: cairo), load_for(stop(berea, 48, 52), stop(akron, 48, 90)))
  expect quote_for(new_game(carrier), load).asking == 1_440.35
  expect refusal_by(carrier, load, 549.99) == :empty_miles
  expect refusal_by(carrier, load, 550) == :long_wait
}

test "whatever the discount, pay that doesn't cover the loaded miles is too low" {
  (carrier, load) = (usual_van(cairo, 160), load_for(stop(berea, 0, 24), stop(akron, 0, 60)))
  quote = quote_for(new_game(carrier), load)
  expect (quote.home, quote.asking) == (-238.09, 550)
  expect refusal_by(carrier, load, 109.99) == :low_pay
  expect refusal_by(carrier, load, 110) == :empty_miles
  expect refusal_by(carrier, load, 550) is none
}
