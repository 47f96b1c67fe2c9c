// How the wish to get home shows in a carrier's price.

import /src/board { Load }
import /src/carrier { Carrier }
import /src/samples { akron, berea, cairo, dover, stop }
import /src/units { Hour, Hours, Price, Usd }
import ./helpers {
  homebody, lane, load_for, new_game, offer, offer_asking, quote_for, run_until, usual_van, van,
}

// It makes a van's hours dear wherever it is, but only a van in Dover is ever offered it.
const rich_lane = lane(dover, cairo, 5_000, loads_per_week: 7)

fn load_home(opens: Hour = 0) -> Load {
  load_for(stop(cairo, opens, opens + 4), stop(akron, opens, opens + 40))
}

test "the longer a driver is away, the more it asks to go further, and the less to go home" {
  // Either trip is 500 miles, and takes 15 hours, which count toward a charge but not a discount.
  (outward, homeward) = (load_for(stop(cairo), stop(dover)), load_for(stop(cairo), stop(akron)))
  expect quote_for(new_game(homebody(cairo, 5)), outward).asking == 650 + 50
  expect quote_for(new_game(homebody(cairo, 5)), homeward).asking == 637.50
  expect quote_for(new_game(homebody(cairo, 25)), outward).asking == 650 + 100
  expect quote_for(new_game(homebody(cairo, 25)), homeward).asking == 587.50

  // Once it's due home, the 1,000 miles there and back count too.
  expect quote_for(new_game(homebody(cairo, 105)), outward).home == 900
  expect quote_for(new_game(homebody(cairo, 105)), homeward).home == -262.50
}

test "the way home from between cities includes the rest of the road" {
  var game = new_game(homebody(cairo, 5))
  offer(edit game, load_for(stop(berea), stop(cairo)), 5_000)
  _ = game.advance()

  // It's 450 miles from home, and has been away for 6 hours.
  load = game.post(load_for(stop(berea, 0, 20), stop(akron)))
  expect game.quote(load, van) is :asks(quote) and quote.home == -13.50
}

test "a driver who will be due by the hour that loading begins prices the load that way" {
  (hours_away, asking): (Hours, Price) = each((143, 1_356.36), (144, 1_893.57), (160, 1_965))
  var game = new_game(usual_van(hours_away: hours_away))
  offer_asking(edit game, load_for(stop(berea, 24, 28), stop(cairo, 24, 60)), asking, starts_at: 0)
  expect run_until(edit game, 60) == ["1: accepts 0", "26: loads 0", "36: delivers 0, 0 late"]
}

test "the discount for going home is the same, however long the load keeps the driver away" {
  (opens, asking): (Hour, Usd) = each((0, 550), (168, 3_045))
  quote = quote_for(new_game(usual_van(cairo, 168)), load_home(opens))
  expect (quote.home, quote.asking) == (-250, asking)
}

test "a driver who longs for home still charges for a long wait to go there" {
  var game = new_game(Carrier { ..usual_van(cairo, 48), tour_hours: 48, home_pull: 2 })
  quote = quote_for(game, load_home(1_000))
  expect (quote.home, quote.asking) == (-1_000, 14_775)

  offer(edit game, load_home(1_000), 550)
  expect run_until(edit game, 1) == ["1: refuses 0 for long_wait"]
}

const lane_to_berea = lane(cairo, berea, 1_000, loads_per_week: 7)

test "a driver who's due takes a load home, and doesn't charge for the freight that it's leaving" {
  var game = new_game(usual_van(cairo, 168), [lane_to_berea], seed: each(0..5))
  quote = quote_for(game, load_home())
  expect (quote.asking, quote.haul, quote.reload, quote.home) == (550, 775, 0, -250)

  offer(edit game, load_home(), 1_200)
  expect run_until(edit game, 1) == ["1: accepts 0"]
}

test "a driver who's due pays no heed to the freight at either end of a load" {
  (from, to) = each((cairo, berea), (berea, cairo))
  lanes = [lane(from, to, 2_000, loads_per_week: 7)]
  game = new_game(usual_van(berea, 168), lanes[..each(0, 1)])
  expect quote_for(game, load_for(stop(berea, 0, 4), stop(cairo, 0, 40))).asking == 1_262.85
}

test "a driver who isn't yet due counts on its likely loads, even if it will be due by loading" {
  quote = quote_for(new_game(usual_van(cairo, 100), [lane_to_berea]), load_home())
  expect (quote.asking, quote.reload, quote.home) == (1_461.20, 835, -148.80)
  expect quote_for(new_game(usual_van(cairo, 167), [lane_to_berea]), load_home(10)).reload == 835
}

test "for a next load, a driver counts on its likely loads unless it's due at its free hour" {
  // The first load takes 6 hours.
  hours_away: Hours = each(161, 162)
  var game = new_game(usual_van(akron, hours_away), [rich_lane])
  offer(edit game, load_for(stop(akron, 0, 4), stop(berea, 0, 30)), 5_000)
  expect run_until(edit game, 1) == ["1: accepts 0"]

  quote = quote_for(game, load_for(stop(berea, 6, 20), stop(cairo, 6, 60)))
  expect quote.starts_at == 6
  if hours_away == 162 {
    expect (quote.asking, quote.reload) == (1_448.57, 0)
  } else {
    expect quote.reload < 0
  }
}

test "a driver who's due takes another broker's load home, whatever freight it leaves behind" {
  // It's offered every hour, and never pays less than $560.
  lane_home = lane(cairo, akron, 700, loads_per_week: 168)
  var game = new_game(usual_van(cairo, 168), [lane_home, rich_lane])
  _ = game.advance()
  expect game.truck(van).stage == :loading
}

test "once a driver is due, a held load's gain now leaves out the likely loads" {
  var game = new_game(usual_van(cairo, 164), [rich_lane])
  offer(edit game, load_home(10), 5_000)
  expect run_until(edit game, 4) == ["1: accepts 0"]

  // It would now ask $550 for the miles and $315 for 21 hours, less $250 for home.
  expect quote_for(game, load_home(10)).switching == 5_000 - 615 + 150
}
