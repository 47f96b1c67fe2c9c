// The steps of the proof that a truck keeps to its timetable.

part of truck

// However tired the driver is, a trip that's on time for its pickup ends by `latest_delivery`.
proof fn ends_in_time(truck: Truck, highways: Highways, trip: Trip) {
  require would_be_on_time(highways, truck.place, truck.logbook, trip.freight)
  require trip.stage == :to_pickup and trip.hours_at_dock == 0

  spec (pickup, delivery) = (trip.freight.pickup, trip.freight.delivery)
  spec rules = truck.logbook.rules
  claim truck.docks_for_delivery(highways, trip) + delivery.dock_hours + trip.delivery_delay
    <= latest_delivery(trip, highways, rules)

  spec empty_hours = highways.hours_from(truck.place, pickup.city)
  spec loaded = until_docked(truck.logbook.hours, rules, empty_hours, pickup.opens)
    + repeated(:at_dock, pickup.dock_hours + trip.pickup_delay)
  never_slower(loaded, rules, highways.hours_from(Place.in_city(pickup.city), delivery.city))
}

// An hour spent on the way to an appointment, or waiting for it, changes nothing in the timetable.
proof fn hour_on_road(
  before: Truck,
  after: Truck,
  highways: Highways,
  trip: Trip,
  goal: Appointment,
) {
  spec (log, rules) = (before.logbook.hours, before.logbook.rules)

  require before.trip == trip and after.trip == trip and after.logbook.rules == rules
  require before.is_on_course(highways) and highways.atlas.has_place(after.place)
  require goal == if before.is_loaded() { trip.freight.delivery } else { trip.freight.pickup }
  require not before.place.is_in(goal.city) or log.size < goal.opens

  spec hours = highways.hours_from(before.place, goal.city)

  require if hours > 0 and may_drive(log, rules) {
    after.logbook.hours == log + [:driving]
      and highways.hours_from(after.place, goal.city) == hours - 1
  } else {
    after.logbook.hours == log + [:off] and after.place == before.place
  }

  claim after.docks_for_delivery(highways, trip) == before.docks_for_delivery(highways, trip)
  claim after.is_on_course(highways)

  prove trip.stage is :to_pickup | :to_delivery
  prove until_docked(
    after.logbook.hours,
    rules,
    highways.hours_from(after.place, goal.city),
    goal.opens,
  ) == until_docked(log, rules, hours, goal.opens)
}

proof fn prices_alike(one: Truck, other: Truck, highways: Highways, now: Int, freight: Freight) {
  require one.is_twin_of(other)
  claim if one.price(highways, now, freight) returns a
      and other.price(highways, now, freight) returns b {
    a == b
  }
}

// A truck may take any trip that pays what it asks.
pub proof fn asking_price_is_enough(
  truck: Truck,
  highways: Highways,
  now: Int,
  trip: Trip,
  verdict: Verdict,
) {
  require truck.is_at(highways, now)
  require if verdict is :asks(_) { truck.weigh(highways, now, trip.freight) == verdict }
  claim if verdict is :asks(quote) and trip.pay >= quote.asking {
    gain = quote.gain(trip.pay)
    truck.may_accept(highways, now, trip.freight, trip.pay)
      and truck.gains_as_recorded(highways, now, Trip { ..trip, gain_when_accepted: gain })
      and truck.may_switch_for(highways, now, gain)
  }
}
