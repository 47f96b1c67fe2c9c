import ./freight { Trailer }
import ./samples {
  Few, Town, akron, berea, cairo, carrier_in, cities_with, dover, dry_freight, rules_from,
  sample_highways, stop,
}

fn truck_in(city: CityId, trailer: Trailer = :dry_van, rules: RestRules = RestRules {}) -> Truck {
  Truck.new(carrier_in(city, trailer), cities_with([]), sample_highways(), rules)
}

// `log` has a letter for each hour: D for driving, w for work at a dock, and a dot for time off.
data Hauled { log: Text, hours_late: Int }

fn haul(edit truck: Truck, now: Int, trip: Trip) -> Hauled {
  highways = sample_highways()
  :asks(_) = truck.weigh(highways, now, trip.freight) else panic("it can take the load")
  truck.start(highways, now, trip)

  var log = ""
  loop {
    progress = truck.pass_hour(highways, now + log.size)
    log.add(match truck.last_duty {
      :driving => "D"
      :at_dock => "w"
      :off => "."
    })

    if progress is :unloaded(hours_late) { return Hauled { log, hours_late } }
  }
}

fn trip_for(freight: Freight) -> Trip { Trip { booking: none, pay: 0, freight } }

test "a truck runs empty, waits, loads, hauls and unloads" {
  var truck = truck_in(akron)
  expect haul(edit truck, 0, trip_for(dry_freight(stop(berea, 3), stop(cairo, 0, 13))))
    == Hauled { log: "DD.wwDDDDDDDDww", hours_late: 0 }
  expect truck.place == Place.in_city(cairo) and truck.trip is none
}

test "a dock delay that uses up the shift makes the truck late, and doesn't make it drive on" {
  var truck = truck_in(akron)
  trip = Trip { ..trip_for(dry_freight(stop(berea), stop(cairo, 0, 14))), pickup_delay: 3 }
  expect haul(edit truck, 0, trip) == Hauled { log: "DDwwwwwDDDDDDD..........Dww", hours_late: 11 }
}

test "being held at the delivery dock isn't being late" {
  var truck = truck_in(akron)
  trip = Trip { ..trip_for(dry_freight(stop(akron), stop(berea, 0, 4))), delivery_delay: 3 }
  expect haul(edit truck, 0, trip) == Hauled { log: "wwDDwwwww", hours_late: 0 }
}

test "freight has to fit the trailer, and a reefer can haul dry freight" {
  (trailer, needs) = (each(Trailer.all), each(Trailer.all))
  freight = Freight { ..dry_freight(stop(akron), stop(berea)), needs }
  verdict = truck_in(akron, trailer).weigh(sample_highways(), 0, freight)
  if trailer == needs or (trailer, needs) == (:reefer, :dry_van) {
    expect verdict is :asks(_)
  } else {
    expect verdict == :refuses(:wrong_trailer)
  }
}

test "a trailer takes its full weight, and not a pound more" {
  full = Freight { ..dry_freight(stop(akron), stop(berea)), pounds: 45_000 }
  expect truck_in(akron).weigh(sample_highways(), 0, full) is :asks(_)
  expect truck_in(akron).weigh(sample_highways(), 0, Freight { ..full, pounds: 45_001 })
    == :refuses(:too_heavy)
}

test "an empty truck moves to where the freight is, and waits there" {
  cities = cities_with([(akron, dover, 2_500)])
  var truck = Truck.new(carrier_in(berea), cities, sample_highways(), RestRules {})
  for now in 0..3 { _ = truck.pass_hour(sample_highways(), now) }
  expect truck.place == Place.in_city(akron) and truck.last_duty == :off
}

type Tour = Int where 1 <= it <= 40

test "an empty truck pays no heed to home until it's due, and then drives straight there" (
  home: Town,
  start: Town,
  lane_from: Town?,
  tour_hours: Tour,
) {
  highways = sample_highways()
  cities = cities_with(if lane_from is some(from) { [(CityId(from), cairo, 2_500)] } else { [] })
  carefree = Carrier { ..carrier_in(CityId(start)), home: CityId(home) }
  var truck = Truck.new(Carrier { ..carefree, tour_hours }, cities, highways, RestRules {})
  var never_due = Truck.new(carefree, cities, highways, RestRules {})

  for now in 0..100 {
    if truck.is_on_home_time() { return }
    before = copy truck
    _ = truck.pass_hour(highways, now)
    _ = never_due.pass_hour(highways, now)
    if before.hours_away < tour_hours {
      expect truck.place == never_due.place
    } else {
      covered = if before.logbook.driving_left() > 0 { highways.speed } else { 0 }
      expect highways.atlas.miles_from(truck.place, CityId(home))
        == max(0, highways.atlas.miles_from(before.place, CityId(home)) - covered)
    }
  }
}

type Soon = Int where 0 <= it <= 60
data Leg { from: u8, to: u8, pickup_opens: Soon, delivery_opens: Soon, dock_hours: Few }

test "with no delays, a trip goes just as forecast, under any rules" (
  n: [Few; 7],
  legs: List<Leg>,
) {
  var truck = truck_in(akron, :dry_van, rules_from(n)), now = 0
  for leg in legs.first_items(5) {
    opens = now + leg.pickup_opens
    pickup = Appointment { ..stop(CityId(leg.from % 4), opens, 9_000), dock_hours: leg.dock_hours }
    var freight = dry_freight(pickup, stop(CityId(leg.to % 4), now + leg.delivery_opens, 9_000))
    :on_time(schedule) = forecast(sample_highways(), now, truck.place, truck.logbook, freight)
      else panic("it has time")

    // The appointment now leaves no slack, so that arriving any later would show.
    freight.delivery.closes = max(schedule.reaches_delivery, freight.delivery.opens)
    hauled = haul(edit truck, now, trip_for(freight))
    now += hauled.log.size
    expect now == schedule.ends and hauled.hours_late == 0
  }
}

test "once no delay is left to come, a truck ends up just as it expects to when it's free" (
  n: [Few; 7],
  leg: Leg,
  tour_hours: Tour,
  home_hours: Few,
  delay: Few?,
) {
  highways = sample_highways()
  carrier = Carrier { ..carrier_in(berea), tour_hours, home_hours }
  pickup = Appointment {
    ..stop(CityId(leg.from % 4), leg.pickup_opens),
    dock_hours: leg.dock_hours,
  }

  freight = dry_freight(pickup, stop(CityId(leg.to % 4), leg.delivery_opens))
  var truck = Truck.new(carrier, cities_with([]), highways, rules_from(n))
  truck.start(highways, 0, Trip { ..trip_for(freight), pickup_delay: delay else 0 })

  var expected = List<Free>(), now = 0
  while truck.when_free(highways, now) is some(free) {
    if delay is none or truck.trip?.stage is not some(:to_pickup | :loading) { expected.push(free) }
    _ = truck.pass_hour(highways, now)
    now += 1
  }

  for free in expected {
    expect (free.hour, free.truck.place, free.truck.hours_away)
      == (now, truck.place, truck.hours_away)
    expect free.truck.logbook.clocks == truck.logbook.clocks
  }
}
