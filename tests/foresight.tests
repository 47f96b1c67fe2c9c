// Checks what a carrier expects against what happens, by playing generated games side by side.

import /src/board { Load }
import /src/carrier { Carrier }
import /src/rest { RestRules }
import /src/samples { Digit, Few, berea, cairo, stop }
import /src/scenario { Scenario }
import /src/truck { Verdict }
import /src/units { CityId, Price }
import /truckers { Abandonment, Simulation }
import ./helpers { first, lane, load_for, scenario_with, second, usual_van, van }

// Any town but Dover.
type NearTown = Int where 0 <= it < 3

data Delays { pickup: Digit, delivery: Digit }

// One carrier, a first load that pays too well to be traded, and a second that may follow it.
data Story {
  tour: Few,
  home_hours: Few,
  rest_hours: Few,
  cycle: Few,
  towns: [NearTown; 5],
  notice: Digit,
  pickup_slack: Few,
  delivery_slack: Few,
}

// It's hour 1, and the second load is posted but not offered.
fn Story.begin(self, delays: Delays) -> Simulation {
  carrier = Carrier {
    ..usual_van(CityId(@towns[0])),
    tour_hours: @tour * 4,
    home_hours: @home_hours,
    loyalty: 10_000,
  }

  var game = Simulation.new(Scenario {
    ..scenario_with([carrier], [lane(berea, cairo, 1_000, loads_per_week: 28)]),
    rules: RestRules { rest_hours: @rest_hours, max_cycle: @cycle * 5, restart_hours: 11 },
  })

  _ = game.post(Load {
    ..load_for(stop(CityId(@towns[1])), stop(CityId(@towns[2]))),
    pickup_delay: delays.pickup,
    delivery_delay: delays.delivery,
  })

  pickup = stop(CityId(@towns[3]), @notice * 4, @notice * 4 + @pickup_slack * 3)
  delivery = stop(CityId(@towns[4]), 0, pickup.closes + @delivery_slack * 3)
  _ = game.post(load_for(pickup, delivery))
  game.offer(first, 100_000, none)
  expect game.advance().acceptances.size == 1
  game
}

// It's none once the second load has been missed.
fn verdict(game: Simulation) -> Verdict? {
  if game.status(second) == :missed { none } else { game.quote(second, van) }
}

fn free_hour(game: Simulation) -> Int { game.truck(van).free_at else game.now() }

test "a next load is quoted just when, and just as, it would be at the free hour" (story: Story) {
  var game = story.begin(Delays { pickup: 0, delivery: 0 }), earlier = List<Verdict?>()
  free_at = free_hour(game)
  while game.now() < free_at {
    earlier.push(verdict(game))
    _ = game.advance()
  }

  expect game.truck(van).free_at is none
  for answer in earlier {
    if verdict(game) is some(:asks(_)) {
      expect answer == verdict(game)
    } else if answer is some(:asks(quote)) {
      expect quote.starts_at < free_at
    }
  }
}

test "games with different delays look the same until a dock lets one truck go" (
  story: Story,
  delays: [Delays; 2],
) {
  var one = story.begin(delays[0]), other = story.begin(delays[1])
  while one.truck(van).stage == other.truck(van).stage and one.truck(van).load is not none {
    expect one.truck(van) == other.truck(van) and verdict(one) == verdict(other)
    _ = one.advance()
    _ = other.advance()
  }
}

test "a next load is given back just when it could no longer be booked, and is never late" (
  story: Story,
  delays: Delays,
) {
  // In this game the second load is never offered, so it can be quoted each hour.
  var unbooked = story.begin(delays)
  some(:asks(quote)) = verdict(unbooked) else return
  if quote.starts_at == unbooked.now() { return }

  var game = copy unbooked
  game.offer(second, Price(quote.asking), none)
  while unbooked.truck(van).free_at is not none {
    has_abandoned = not unbooked.advance().abandonments.is_empty()
    should_keep = verdict(unbooked) is some(:asks(now))
      and now.starts_at == free_hour(unbooked)
      and (not has_abandoned or quote.asking >= now.running_cost)

    given_back = Abandonment { load: second, carrier: van, reason: :earlier_load }
    expect game.advance().abandonments.has(given_back) == not should_keep
    expect game.truck(van).hours_away == unbooked.truck(van).hours_away
    if not should_keep { return }
  }

  expect game.truck(van).next_load is none and game.truck(van).load == second
  while game.status(second) is :booked(_) { _ = game.advance() }
  expect game.status(second) is :delivered(delivery) and delivery.hours_late == 0
}
