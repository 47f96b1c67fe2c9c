import ./src/carrier { Carrier }
import ./src/freight { Appointment, Rig }
import ./src/market { Lane, LoadsPerWeek }
import ./src/pricing { Quote }
import ./src/units { Hours }
import ./src/samples {
  akron, berea, cairo, carrier_in, cities_with, dover, dry_freight, sample_roads, stop,
}

const ann = CarrierId(0)
const bob = CarrierId(1)

// There's no other freight, so a carrier asks $1 a mile and $10 an hour. For Akron to Cairo, that's
// $650 from a rested driver in Akron.
fn scenario_with(carriers: [Carrier]) -> Scenario {
  Scenario { cities: cities_with([]), roads: sample_roads(), carriers }
}

fn game_with(carriers: [Carrier]) -> Simulation { Simulation.new(scenario_with(carriers)) }

fn load_for(pickup: Appointment = stop(akron), delivery: Appointment = stop(cairo)) -> Load {
  Load { freight: dry_freight(pickup, delivery), customer_pays: 1_000, late_fee_per_hour: 10 }
}

fn Simulation.broadcast(edit self, load: Load, pay: Price) -> LoadId {
  id = @post(load)
  @offer(id, pay, none)
  id
}

// Runs some hours, and joins their reports.
fn Simulation.run(edit self, hours: Int) -> Report {
  var all = Report {}
  for _ in 0..hours {
    report = @advance()
    all.acceptances += report.acceptances
    all.refusals += report.refusals
    all.abandonments += report.abandonments
    all.pickups += report.pickups
    all.deliveries += report.deliveries
    all.missed += report.missed
    all.margin = report.margin
  }

  all
}

test "a fair offer is accepted, hauled and paid for once" {
  var game = game_with([carrier_in(akron)])
  load = game.broadcast(load_for(), 650)
  booking = Booking { load, carrier: ann, pay: 650 }
  expect game.advance() == Report { acceptances: [booking] }
  expect game.run(13) == Report { pickups: [booking] }

  delivery = Delivery {
    load,
    carrier: ann,
    hours_late: 0,
    revenue: 1_000,
    carrier_pay: 650,
    margin: 350,
  }

  expect game.advance() == Report { deliveries: [delivery], margin: 350 }
  expect game.run(50) == Report { margin: 350 }
  expect game.status(load) == :delivered(delivery)
}

test "a refusal is reported once for each offer and reason, until the load is missed" {
  var game = game_with([carrier_in(berea)])
  load = game.broadcast(load_for(stop(akron, 0, 5)), 100)
  expect game.run(2).refusals.map(each => each.reason) == [:low_pay]

  game.offer(load, 200, none)
  report = game.run(4)
  expect report.refusals.map(each => each.reason) == [:low_pay, :misses_pickup]
  expect report.missed == [load] and game.status(load) == :missed
}

test "a standing offer is accepted once the wait is short enough" {
  var game = game_with([carrier_in(akron)])
  load = game.broadcast(load_for(stop(akron, 20)), 700)
  expect game.run(15) == Report { refusals: [Refusal { load, carrier: ann, reason: :long_wait }] }
  expect game.advance().acceptances.size == 1
}

test "a carrier doesn't plan a later start, so it can say it needs rest and then accept" {
  // The delivery is at hour 20, so setting out before hour 6 would use up the 14-hour shift.
  var game = game_with([carrier_in(akron)])
  load = game.broadcast(load_for(stop(berea, 10, 10), stop(cairo, 0, 20)), 2_000)
  expect game.run(6) == Report { refusals: [Refusal { load, carrier: ann, reason: :needs_rest }] }
  expect game.advance().acceptances.size == 1
  expect game.run(20).deliveries.map(each => each.hours_late) == [0]
}

test "when several carriers want a load, one gets it, and not always the same one" {
  var winners = Set<CarrierId>()
  for seed in 0..20 {
    var game = Simulation.new(Scenario { ..scenario_with(List.filled(3, carrier_in(akron))), seed })
    _ = game.broadcast(load_for(), 900)
    report = game.run(40)
    expect report.acceptances.size == 1 and report.deliveries.size == 1
    winners.add(report.acceptances[0].carrier)
  }

  expect winners.size == 3
}

test "an offer to one carrier isn't seen by the others" {
  var game = game_with([carrier_in(akron), carrier_in(akron, :flatbed)])
  load = game.post(load_for())
  game.offer(load, 900, bob)
  expect game.run(5)
    == Report { refusals: [Refusal { load, carrier: bob, reason: :wrong_trailer }] }
}

test "a carrier takes the load that gains it most, and not the one that pays most" {
  var game = game_with([carrier_in(akron)])
  long = game.broadcast(load_for(stop(akron, 0, 5)), 700)
  short = game.broadcast(load_for(delivery: stop(berea)), 300)
  report = game.run(2)
  expect report.acceptances.map(each => each.load) == [short]
  expect report.refusals.map(each => (each.load, each.reason))
    == [(long, :better_load), (long, :busy)]
}

test "carriers can't see a dock delay coming, and the broker pays for the lateness" {
  var game = game_with([carrier_in(berea)])
  _ = game.broadcast(Load { ..load_for(stop(berea), stop(dover, 0, 31)), pickup_delay: 4 }, 1_500)
  [delivery] = game.run(60).deliveries else panic("it's delivered once")
  expect (delivery.hours_late, delivery.revenue, delivery.margin) == (4, 960, -540)
}

test "an offer can be withdrawn until it's accepted" {
  var game = game_with([carrier_in(akron)])
  load = game.broadcast(load_for(), 900)
  game.withdraw(load)
  expect game.advance() == Report {}

  game.offer(load, 900, none)
  _ = game.advance()
  expect game.withdraw(load) fails :not_open(_)
  expect game.offer(load, 950, none) fails :not_open(_)
}

test "a quote is the least that the carrier accepts" {
  var game = game_with([carrier_in(berea)])
  load = game.post(load_for())
  :asks(quote) = game.quote(load, ann) else panic("it can take the load")
  is_enough = each(true, false)
  game.offer(load, Price(if is_enough { quote.asking } else { quote.asking - 0.01 }), ann)
  expect game.advance().acceptances.is_empty() == not is_enough
}

test "the game can show where a truck is and what it's doing" {
  var game = game_with([carrier_in(akron)])
  load = game.broadcast(load_for(), 900)
  _ = game.run(5)
  expect game.miles(akron, cairo) == 500
  expect game.truck(ann) == TruckView {
    place: Place { from: berea, to: cairo, miles_left: 350 },
    duty: :driving,
    driving_left: 5,
    stage: :to_delivery,
    load,
    next_load: none,
    free_at: 15,
    free_in: cairo,
    hours_away: 5,
    is_on_home_time: false,
  }
}

// It lives in Akron, and is out for 100 hours at a time.
fn homebody(city: CityId, starting_hours_away: Hours) -> Carrier {
  Carrier {
    ..carrier_in(city),
    tour_hours: 100,
    home_hours: 24,
    home_pull: 0.50,
    starting_hours_away,
  }
}

fn asked_by(carrier: Carrier, load: Load) -> Quote {
  var game = game_with([carrier])
  :asks(quote) = game.quote(game.post(load), ann) else panic("it can take the load")
  quote
}

test "the longer a driver is away, the more it asks to go further, and the less to go home" {
  // Either trip is 500 miles, and takes 15 hours, which count toward a charge but not a discount.
  (outward, homeward) = (load_for(stop(cairo), stop(dover)), load_for(stop(cairo), stop(akron)))
  expect asked_by(homebody(cairo, 5), outward).asking == 650 + 50
  expect asked_by(homebody(cairo, 5), homeward).asking == 637.50
  expect asked_by(homebody(cairo, 25), outward).asking == 650 + 100
  expect asked_by(homebody(cairo, 25), homeward).asking == 587.50

  // Once it's due home, the 1,000 miles there and back count too.
  expect asked_by(homebody(cairo, 105), outward).home == 900
  expect asked_by(homebody(cairo, 105), homeward).home == -262.50
}

test "a driver who's due home refuses a fair load, drives home, and stays for its time off" {
  var game = game_with([homebody(berea, 100)])
  _ = game.broadcast(load_for(stop(berea, 0, 25)), 600)
  expect game.run(2).refusals.map(each => each.reason) == [:wants_home]
  expect game.truck(ann).place == Place.in_city(akron) and game.truck(ann).is_on_home_time

  _ = game.broadcast(load_for(stop(akron, 0, 25)), 5_000)
  report = game.run(24)
  expect report.acceptances.is_empty() and report.refusals.all(each => each.reason == :home_time)
  expect game.truck(ann).hours_away == 0
  _ = game.broadcast(load_for(stop(akron, 0, 26)), 5_000)
  expect game.advance().acceptances.size == 1
}

test "a driver's second time off at home is as long as its first" {
  var game = game_with([homebody(akron, 100)])
  _ = game.run(24)
  _ = game.broadcast(load_for(stop(akron), stop(berea)), 5_000)

  // It's due after 100 hours, and Berea is two hours from home.
  _ = game.run(101)
  expect not game.truck(ann).is_on_home_time
  _ = game.advance()

  var hours_off = 0
  while game.truck(ann).is_on_home_time {
    _ = game.advance()
    hours_off += 1
  }

  expect hours_off == 24
}

test "the way home from between cities includes the rest of the road" {
  var game = game_with([homebody(cairo, 5)])
  _ = game.broadcast(load_for(stop(berea), stop(cairo)), 5_000)
  _ = game.advance()

  // It's 450 miles from home, and has been away for 6 hours.
  load = game.post(load_for(stop(berea, 0, 20), stop(akron)))
  expect game.quote(load, ann) is :asks(quote) and quote.home == -13.50
}

test "waiting at home isn't time away" {
  var game = game_with([homebody(akron, 10), homebody(berea, 10)])
  _ = game.run(5)
  expect game.truck(ann).hours_away == 10 and game.truck(bob).hours_away == 15
}

// A dry van with every setting at its default, so it's due home after 168 hours, and stays for 36.
fn usual_van(home: CityId = akron, starts_in: CityId = akron, hours_away: Hours = 0) -> Carrier {
  Carrier { rig: Rig { trailer: :dry_van }, home, starts_in, starting_hours_away: hours_away }
}

test "a driver who isn't due has its time off by waiting at home, and then hauls what it accepts" {
  var game = game_with([usual_van(hours_away: 165)])
  for hour in 1..=40 {
    _ = game.advance()
    expect game.truck(ann).hours_away == if hour < 36 { 165 } else { 0 }
    expect not game.truck(ann).is_on_home_time
  }

  load = game.broadcast(load_for(stop(akron, 60, 64), stop(cairo, 70, 100)), 1_127.08)
  booking = Booking { load, carrier: ann, pay: 1_127.08 }
  expect game.quote(load, ann) is :asks(quote) and quote.asking == 1_127.08
  expect game.advance() == Report { acceptances: [booking] }
  expect game.run(20) == Report {}
  expect game.advance() == Report { pickups: [booking] } and game.now() == 62
  expect game.run(12) == Report {}
  expect game.advance().deliveries.map(each => each.hours_late) == [0] and game.now() == 75
}

test "a load ends a wait at home, and shorter waits don't add up" {
  var game = game_with([usual_van(hours_away: 100)])
  _ = game.run(30)
  _ = game.broadcast(load_for(stop(akron, 30, 34), stop(akron, 30, 60)), 500)
  expect game.advance().acceptances.size == 1
  expect game.run(2).deliveries.is_empty()
  expect game.advance().deliveries.size == 1 and game.truck(ann).hours_away == 104

  _ = game.run(35)
  expect game.now() == 69 and game.truck(ann).hours_away == 104
  _ = game.advance()
  expect game.truck(ann).hours_away == 0
}

test "the hour in which an empty truck drives off from home is time away" {
  cities = cities_with([(cairo, dover, 2_500)])
  var game = Simulation.new(Scenario { ..scenario_with([homebody(akron, 0)]), cities })
  _ = game.advance()
  expect game.truck(ann).duty == :driving and game.truck(ann).hours_away == 1
}

test "an empty truck doesn't set out for home until it's due there" {
  var game = game_with([homebody(cairo, 99)])
  _ = game.advance()
  expect game.truck(ann).place == Place.in_city(cairo)

  _ = game.advance()
  expect game.truck(ann).place == Place { from: cairo, to: berea, miles_left: 350 }
}

// Returns why a carrier refuses a first offer, or none if it accepts.
fn refusal_by(carrier: Carrier, load: Load, pay: Price) -> Reason? {
  var game = game_with([carrier])
  _ = game.broadcast(load, pay)
  report = game.advance()
  expect report.refusals.size + report.acceptances.size == 1
  report.refusals.first()?.reason
}

test "a distant truck blames the empty miles, and not pay that covers the haul" {
  (van, load) = (usual_van(cairo, cairo), load_for(stop(berea, 0, 24), stop(akron, 0, 60)))
  quote = asked_by(van, load)
  expect (quote.haul, quote.running_cost, quote.asking) == (200, 550, 780.83)
  expect refusal_by(van, load, 199.99) == :low_pay
  expect refusal_by(van, load, each(200, 549.99, 550)) == :empty_miles
}

test "the empty miles are named until their cost is covered, even if the wait is a larger extra" {
  (van, load) = (usual_van(cairo, cairo), load_for(stop(berea, 48, 52), stop(akron, 48, 90)))
  expect asked_by(van, load).asking == 1_440.35
  expect refusal_by(van, load, 549.99) == :empty_miles
  expect refusal_by(van, load, 550) == :long_wait
}

test "whatever the discount, pay that doesn't cover the loaded miles is too low" {
  (van, load) = (usual_van(akron, cairo, 160), load_for(stop(berea, 0, 24), stop(akron, 0, 60)))
  quote = asked_by(van, load)
  expect (quote.home, quote.asking) == (-238.09, 550)
  expect refusal_by(van, load, 109.99) == :low_pay
  expect refusal_by(van, load, 110) == :empty_miles
  expect refusal_by(van, load, 550) is none
}

// Other brokers offer a run from Cairo for each (to, pay, loads a week).
fn game_with_lanes(carrier: Carrier, lanes: [(CityId, Price, LoadsPerWeek)]) -> Simulation {
  var cities = cities_with([])
  for (to, pay, loads_per_week) in lanes {
    cities[Int(cairo)].lanes.push(Lane { to, needs: :dry_van, pay, loads_per_week })
  }

  Simulation.new(Scenario { ..scenario_with([carrier]), cities })
}

// The 400 miles from Cairo to Berea cost the usual van $440.
test "a truck doesn't chase a lane that would earn it nothing, or give a discount to get there" {
  var game = game_with_lanes(usual_van(), [(berea, each(440, 10), 20)])
  load = game.post(load_for(stop(akron, 0, 4), stop(cairo, 0, 60)))
  expect game.quote(load, ann) is :asks(quote) and (quote.asking, quote.reload) == (797.32, 0)

  _ = game.run(24)
  expect game.truck(ann).place == Place.in_city(akron)
}

test "a lane that clears the cost of its miles by a cent counts, however far away it is" {
  var game = game_with_lanes(usual_van(), [(berea, 440.01, 20)])
  load = game.post(load_for(stop(akron, 0, 4), stop(cairo, 0, 60)))
  expect game.quote(load, ann) is :asks(quote) and quote.asking == 550

  _ = game.run(11)
  expect game.truck(ann).place == Place.in_city(cairo)
}

test "a lane that would earn nothing doesn't water down a good one" {
  lanes: List<(CityId, Price, LoadsPerWeek)> = [(berea, 1_500, 7), (akron, 10, 20)]
  var game = game_with_lanes(usual_van(cairo, cairo), lanes[..each(1, 2)])
  load = game.post(load_for(stop(cairo, 0, 4), stop(akron, 0, 60)))
  expect game.quote(load, ann) is :asks(quote) and quote.asking == 1_960.42
}

test "a lane that would earn nothing on average is still offered, and its better loads are taken" {
  van = Carrier { ..usual_van(cairo, cairo), min_hourly: 0, home_pull: 0 }
  var game = game_with_lanes(van, [(berea, 440, 168)])
  _ = game.run(48)
  expect game.truck(ann).place == Place.in_city(berea) and game.truck(ann).stage is none
}

// Other brokers offer a run each way between Akron and Cairo, every hour.
fn busy_scenario(carriers: [Carrier], pay: Price) -> Scenario {
  var cities = cities_with([(akron, cairo, pay), (cairo, akron, pay)])
  for edit city in cities {
    for edit lane in city.lanes { lane.loads_per_week = 168 }
  }

  Scenario { ..scenario_with(carriers), cities }
}

test "a carrier leaves with another broker's better load, which isn't on the trainee's books" {
  var game = Simulation.new(busy_scenario([carrier_in(akron)], 3_000))
  load = game.broadcast(load_for(stop(akron, 0, 5)), 700)
  report = game.run(6)
  expect report.refusals.map(each => each.reason) == [:low_pay, :busy] and report.missed == [load]
  expect game.truck(ann).stage == :to_delivery and game.truck(ann).load is none
  expect game.run(100) == Report {}
}

test "a carrier passes up other brokers' loads that don't pay enough" {
  var game = Simulation.new(busy_scenario([carrier_in(akron)], 500))
  _ = game.run(100)
  expect game.truck(ann).stage is none and game.truck(ann).place == Place.in_city(akron)
}

test "other brokers call a truck from the city that it's driving to" {
  var game = Simulation.new(busy_scenario([carrier_in(dover)], 3_000))
  _ = game.run(7)
  expect game.truck(ann).place == Place { from: dover, to: cairo, miles_left: 150 }
  expect game.truck(ann).stage == :to_pickup
}

test "a carrier with steady work elsewhere still gets home" {
  var game = Simulation.new(busy_scenario([Carrier { ..homebody(akron, 0), home: berea }], 1_500))
  while not game.truck(ann).is_on_home_time {
    expect game.now() < 300
    _ = game.advance()
  }
}

test "a carrier abandons a load for one that's better by its loyalty, and doesn't come back" {
  var game = game_with([carrier_in(berea)])
  first = game.broadcast(load_for(stop(akron, 4, 20)), 1_000)
  _ = game.advance()

  // The two loads are alike, and the carrier's loyalty is $150.
  second = game.broadcast(load_for(stop(akron, 4, 20)), 1_149.99)
  expect game.quote(second, ann) is :asks(quote) and quote.asking == 1_150
  expect game.advance().refusals == [Refusal { load: second, carrier: ann, reason: :better_load }]

  game.offer(second, 1_150, none)
  switch = game.advance()
  expect switch.abandonments == [Abandonment { load: first, carrier: ann, reason: :better_load }]
  expect switch.acceptances.map(each => each.load) == [second] and game.status(first) == :open

  game.offer(first, 9_000, none)
  expect game.run(60).refusals == [Refusal { load: first, carrier: ann, reason: :abandoned_before }]
  expect game.books() == Books { revenue: 1_000, carrier_pay: 1_150, margin: -150 }
}

// Returns how many of 30 games lose a booked truck to another broker before its pickup.
fn fall_offs(pay: Price) -> Int {
  var count = 0
  for seed in 0..30 {
    scenario = busy_scenario([Carrier { ..carrier_in(cairo), loyalty: 20 }], 640)
    var game = Simulation.new(Scenario { ..scenario, seed })
    _ = game.broadcast(load_for(stop(cairo, 4), stop(akron)), pay)
    count += game.run(4).abandonments.count(each => each.reason == :better_load)
  }

  count
}

test "a thin price can lose the truck to another broker, and a generous one keeps it" {
  expect fall_offs(700) >= 5 and fall_offs(800) == 0
}

test "no pay tempts a carrier once loading has begun" {
  var game = game_with([carrier_in(akron)])
  _ = game.broadcast(load_for(), 650)
  _ = game.run(each(1, 2, 5, 14))
  load = game.broadcast(load_for(stop(akron, 0, 20)), 1_000_000)
  expect game.advance().refusals == [Refusal { load, carrier: ann, reason: :busy }]
}

test "a carrier leaves a dock that outlasts its patience, and only the next carrier is paid" {
  var game = game_with([carrier_in(akron), Carrier { ..carrier_in(akron), patience: 5 }])
  load = game.post(Load { ..load_for(), pickup_delay: 5 })
  game.offer(load, 700, ann)
  expect game.run(5).abandonments.is_empty()
  expect game.advance().abandonments == [Abandonment { load, carrier: ann, reason: :held_at_dock }]

  game.offer(load, 900, none)
  expect game.run(60).deliveries.map(each => each.carrier) == [bob]
  expect game.books().carrier_pay == 900
}

test "a load that's abandoned after its pickup has closed is missed in the next report" {
  var game = game_with([carrier_in(akron)])
  load = game.broadcast(Load { ..load_for(stop(akron, 0, 1)), pickup_delay: 5 }, 700)
  _ = game.run(5)
  report = game.advance()
  expect report.abandonments.size == 1 and report.missed.is_empty()
  expect game.advance() == Report { missed: [load], margin: 0 }
}

test "a driver who falls due home on the way to a pickup abandons a thin load" {
  // It expects to load after 99 hours away, but a delay on the load before makes that 101.
  var game = game_with([homebody(akron, 93)])
  _ = game.broadcast(Load { ..load_for(stop(akron), stop(akron)), delivery_delay: 2 }, 100)
  _ = game.advance()
  load = game.broadcast(load_for(stop(berea), stop(dover)), 2_200)
  report = game.run(6)
  expect report.acceptances.size == 1
  expect report.abandonments == [Abandonment { load, carrier: ann, reason: :wants_home }]
}

test "mistaken calls are turned down" {
  nowhere = CityId(each(-1, 4))
  expect game_with([carrier_in(nowhere)]) fails :unknown_city(_)
  expect game_with([Carrier { ..carrier_in(akron), home: nowhere }]) fails :unknown_city(_)
  expect Simulation.new(Scenario {
    ..scenario_with([]),
    cities: cities_with([(akron, nowhere, 1)]),
  }) fails :unknown_city(_)

  var game = game_with([carrier_in(akron)])
  expect game.post(load_for(stop(nowhere))) fails :unknown_city(_)
  expect game.post(load_for(delivery: stop(nowhere))) fails :unknown_city(_)
  expect game.miles(akron, nowhere) fails :unknown_city(_)
  expect game.truck(bob) fails :unknown_carrier(_)
  expect game.offer(LoadId(0), 1, none) fails :unknown_load(_)
  expect game.offer(game.post(load_for()), 1, bob) fails :unknown_carrier(_)

  _ = game.advance()
  expect game.post(load_for(stop(akron, 0, 0))) fails :pickup_closed
}

test "a load that's booked, delivered or missed can't be quoted, offered or withdrawn" {
  var game = game_with([carrier_in(akron)])
  (pay, hours): (Price, Int) = each((900, 1), (900, 20), (1, 20))
  load = game.broadcast(load_for(stop(akron, 0, 5)), pay)
  _ = game.run(hours)
  expect game.quote(load, ann) fails :not_open(_)
  expect game.offer(load, 950, none) fails :not_open(_)
  expect game.withdraw(load) fails :not_open(_)
}

test "a carrier doesn't regret a fair price as soon as it sets out toward good freight" {
  cities = cities_with([(cairo, dover, 2_500), (dover, cairo, 2_500)])
  var game = Simulation.new(Scenario { ..scenario_with([carrier_in(berea)]), cities })
  load = game.post(load_for(stop(cairo), stop(dover)))
  :asks(quote) = game.quote(load, ann) else panic("it can take the load")
  game.offer(load, Price(quote.asking), ann)

  report = game.advance()
  expect report.acceptances.size == 1 and report.abandonments.is_empty()
}

test "a game with no cities and no carriers still runs" {
  var game = Simulation.new(Scenario { cities: [], roads: [], carriers: [] })
  expect game.run(3) == Report {} and game.now() == 3
}
