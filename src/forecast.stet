// Works out whether a truck can keep a load's appointments, if no dock holds it up.

import ./freight { Appointment, Freight }
import ./rest { Duty, Logbook, is_legal, repeated }
import ./roads { Atlas, Place }
import ./timetable {
  after_call, after_driving, is_on_time, planned_delivery, stint_at_once, until_docked,
}
import ./units { CityId, MilesPerHour }

// The roads, and how fast trucks cover them.
pub data Highways { atlas: Atlas, speed: MilesPerHour }

// A part of an hour counts as a whole one.
pub fn Highways.driving_hours(self, miles: Int) -> Int { miles.ceil_div(@speed) }

// The hours of driving from a place to a city, as the claims count them.
pub spec fn Highways.hours_from(self, place: Place, city: CityId) -> Int {
  opaque

  require @atlas.has_place(place) and @atlas.has(city)
  claim result >= 0 and (result == 0) == place.is_in(city)

  @atlas.miles_from(place, city).ceil_div(@speed)
}

// Whether a truck's place and both of a load's cities are on the map.
pub spec fn Highways.has_run(self, place: Place, freight: Freight) -> Bool {
  @atlas.has_place(place) and @atlas.has(freight.pickup.city) and @atlas.has(freight.delivery.city)
}

// How a trip is expected to go. Its times are hours of the simulation.
pub data Schedule {
  empty_miles: Int,
  loaded_miles: Int,
  reaches_pickup: Int,
  starts_loading: Int,
  reaches_delivery: Int,
  // When the trailer is empty again.
  ends: Int,
  // The hours for which the rest rules stop the truck on the road.
  rest_hours: Int,
  // The hours spent waiting for appointments to open.
  waiting_hours: Int,
  // How each hour on the road is to be spent, which is only kept for the proofs.
  empty_run: ProofOnly<List<Duty>>,
  loaded_run: ProofOnly<List<Duty>>,
}

// `needs_rest` means that only the rest rules make the truck too late.
pub type Forecast = on_time(Schedule) | misses_pickup | misses_delivery | needs_rest

pub fn forecast(
  highways: Highways,
  now: Int,
  place: Place,
  logbook: Logbook,
  freight: Freight,
) -> Forecast {
  claim if result is :on_time(schedule) {
    is_workable(schedule, highways, now, place, logbook, freight)
      and schedule.empty_miles == highways.atlas.miles_from(place, freight.pickup.city)
      and schedule.loaded_miles == highways.atlas.miles(freight.pickup.city, freight.delivery.city)
  }

  claim if now == logbook.hours.size and highways.atlas.has_place(place) {
    (result is :on_time(_)) == would_be_on_time(highways, place, logbook, freight)
      and if result is :on_time(schedule) {
        schedule.ends == now + planned_hours(highways, place, logbook, freight)
          and schedule.starts_loading == planned_loading(highways, place, logbook, freight)
      }
  }

  Freight { pickup, delivery, .. } = freight
  empty_miles = highways.atlas.miles_from(place, pickup.city)
  loaded_miles = highways.atlas.miles(pickup.city, delivery.city)
  empty_hours = highways.driving_hours(empty_miles)
  loaded_hours = highways.driving_hours(loaded_miles)

  if now + empty_hours > pickup.closes { return :misses_pickup }
  if max(now + empty_hours, pickup.opens) + pickup.dock_hours + loaded_hours > delivery.closes {
    return :misses_delivery
  }

  var run = DryRun { now, logbook }
  if not run.drive(empty_hours, pickup.closes) { return :needs_rest }
  reaches_pickup = run.now
  spec empty_run = run.logbook.hours[logbook.hours.size..]
  run.visit(pickup)
  spec loaded_at = run.logbook.hours.size

  if not run.drive(loaded_hours, delivery.closes) { return :needs_rest }
  reaches_delivery = run.now
  spec loaded_run = run.logbook.hours[loaded_at..]
  run.visit(delivery)

  :on_time(Schedule {
    empty_miles,
    loaded_miles,
    reaches_pickup,
    starts_loading: max(reaches_pickup, pickup.opens),
    reaches_delivery,
    ends: run.now,
    rest_hours: run.rest_hours,
    waiting_hours: run.waiting_hours,
    empty_run: proof_only(empty_run),
    loaded_run: proof_only(loaded_run),
  })
}

// Whether a truck that sets out now keeps both appointments, if no dock holds it up.
pub spec fn would_be_on_time(
  highways: Highways,
  place: Place,
  logbook: Logbook,
  freight: Freight,
) -> Bool {
  if not highways.has_run(place, freight) { return false }
  empty_hours = highways.hours_from(place, freight.pickup.city)
  loaded_hours = highways.hours_from(Place.in_city(freight.pickup.city), freight.delivery.city)
  is_on_time(logbook.hours, logbook.rules, empty_hours, loaded_hours, freight)
}

// The hour at which loading begins, for a truck that sets out now.
pub spec fn planned_loading(
  highways: Highways,
  place: Place,
  logbook: Logbook,
  freight: Freight,
) -> Int {
  require highways.has_run(place, freight)

  empty_hours = highways.hours_from(place, freight.pickup.city)
  until_docked(logbook.hours, logbook.rules, empty_hours, freight.pickup.opens).size
}

// How long it takes from now until the trailer is empty again, if no dock holds the truck up.
pub spec fn planned_hours(
  highways: Highways,
  place: Place,
  logbook: Logbook,
  freight: Freight,
) -> Int {
  require highways.has_run(place, freight)

  empty_hours = highways.hours_from(place, freight.pickup.city)
  loaded_hours = highways.hours_from(Place.in_city(freight.pickup.city), freight.delivery.city)
  docks = planned_delivery(logbook.hours, logbook.rules, empty_hours, loaded_hours, freight)
  docks + freight.delivery.dock_hours - logbook.hours.size
}

// Whether a schedule covers the miles and keeps both appointments, without breaking a rest rule.
pub spec fn is_workable(
  schedule: Schedule,
  highways: Highways,
  now: Int,
  place: Place,
  logbook: Logbook,
  freight: Freight,
) -> Bool {
  Freight { pickup, delivery, .. } = freight
  at_pickup = now + schedule.empty_run.size
  waiting = repeated(:off, pickup.opens - at_pickup)
  loading = repeated(:at_dock, pickup.dock_hours)
  at_delivery = at_pickup + waiting.size + loading.size + schedule.loaded_run.size

  at_pickup <= pickup.closes
    and at_delivery <= delivery.closes
    and driving_in(schedule.empty_run) * highways.speed
      >= highways.atlas.miles_from(place, pickup.city)
    and driving_in(schedule.loaded_run) * highways.speed
      >= highways.atlas.miles(pickup.city, delivery.city)
    and is_legal(
      logbook.hours + schedule.empty_run + waiting + loading + schedule.loaded_run,
      logbook.rules,
    )
}

spec fn driving_in(log: [Duty]) -> Int { log.count(duty => duty == :driving) }

// A trip that's made on paper, in a copy of the driver's logbook.
pub data DryRun { now: Int, logbook: Logbook, rest_hours: Int = 0, waiting_hours: Int = 0 }

pub fn DryRun.spend(edit self, duty: Duty, hours: Int) {
  proved require duty != :driving or hours <= @logbook.driving_left()

  @logbook.record(duty, hours)
  @now += hours
}

// Drives for some hours, resting where the rules say to. Returns false if that passes the deadline.
fn DryRun.drive(edit self, hours: Int, deadline: Int) -> Bool {
  spec before = old @logbook.hours
  claim @logbook.rules == old @logbook.rules and @now >= old @now
  claim @logbook.hours.size == before.size + @now - old @now
    and @logbook.hours[..before.size] == before
  claim if result {
    @now <= deadline and driving_in(@logbook.hours[before.size..]) == hours
  }

  spec planned = after_driving(before, old @logbook.rules, hours)
  claim if hours >= 0 {
    result == (old @now + planned.size - before.size <= deadline)
  }

  claim if result { @logbook.hours == planned }

  var left = hours
  while left > 0 and @now < deadline {
    invariant @logbook.rules == old @logbook.rules and @now >= old @now
    invariant @logbook.hours.size == before.size + @now - old @now
      and @logbook.hours[..before.size] == before
    invariant driving_in(@logbook.hours[before.size..]) == hours - left
    invariant after_driving(@logbook.hours, @logbook.rules, left) == planned

    stint = min(left, @logbook.driving_left())
    if stint > 0 {
      proof stint_at_once(@logbook, stint, left)
      @spend(:driving, stint)
      left -= stint
    } else {
      @spend(:off, 1)
      @rest_hours += 1
    }
  }

  left == 0 and @now <= deadline
}

fn DryRun.visit(edit self, appointment: Appointment) {
  early_by = appointment.opens - @now
  if early_by > 0 {
    @spend(:off, early_by)
    @waiting_hours += early_by
  }

  @spend(:at_dock, appointment.dock_hours)
}

// Drives to an appointment and does its work, however late that is.
pub fn DryRun.call_at(edit self, highways: Highways, from: Place, appointment: Appointment) {
  proved require @now == @logbook.hours.size
  proved require highways.atlas.has_place(from) and highways.atlas.has(appointment.city)
  spec hours = highways.hours_from(from, appointment.city)
  claim @logbook.hours == after_call(old @logbook.hours, @logbook.rules, hours, appointment)
  claim @now == @logbook.hours.size and @logbook.rules == old @logbook.rules

  miles = highways.atlas.miles_from(from, appointment.city)
  if not @drive(highways.driving_hours(miles), Int.max_value()) { panic("no trip is that long") }
  @visit(appointment)
}

// Once a dock's planned hours are up, a carrier expects one more hour there.
pub fn DryRun.finish_at_dock(edit self, appointment: Appointment, hours_so_far: Int) {
  @spend(:at_dock, max(appointment.dock_hours - hours_so_far, 1))
}
