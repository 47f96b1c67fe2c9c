import ./rest { RestRules }
import ./samples { akron, berea, cairo, dover, dry_freight, sample_highways, stop }

// The truck starts in Akron.
fn from_akron(pickup: Appointment, delivery: Appointment, already_driven: Int = 0) -> Forecast {
  var logbook = Logbook.new(RestRules {})
  for _ in 0..already_driven { logbook.record(logbook.duty_on_road()) }
  forecast(sample_highways(), 0, Place.in_city(akron), logbook, dry_freight(pickup, delivery))
}

test "a schedule counts the empty run, the docks, a break and a night's rest" {
  // It drives 2 hours, loads for 2, drives 8, breaks, drives 1, rests 10, drives 8, breaks,
  // drives 1.
  :on_time(schedule) = from_akron(stop(berea), stop(dover)) else panic("it has time")
  expect (schedule.empty_miles, schedule.loaded_miles) == (100, 900)
  expect (schedule.reaches_pickup, schedule.reaches_delivery, schedule.ends) == (2, 34, 36)
  expect (schedule.rest_hours, schedule.waiting_hours) == (12, 0)
}

test "arriving at the closing hour is on time, and an hour later isn't" {
  expect from_akron(stop(berea, 0, 2), stop(cairo, 0, 12)) is :on_time(_)
  expect from_akron(stop(berea, 0, 1), stop(cairo)) is :misses_pickup
  expect from_akron(stop(berea), stop(cairo, 0, 11)) is :misses_delivery
}

test "a trip that only works without rest is told apart" {
  expect from_akron(stop(berea), stop(dover, 0, 34)) is :on_time(_)
  expect from_akron(stop(berea), stop(dover, 0, 33)) is :needs_rest
  expect from_akron(stop(berea), stop(dover, 0, 21)) is :misses_delivery
}

test "a tired driver can't make a pickup that a rested one can" {
  expect from_akron(stop(berea, 0, 5), stop(cairo), already_driven: 11) is :needs_rest
}

test "a long wait for the pickup serves as a rest" {
  :on_time(schedule) =
    from_akron(stop(akron, 10), stop(berea), already_driven: 12) else panic("it has time")
  expect schedule.reaches_delivery == 14
  expect schedule.waiting_hours == 10 and schedule.rest_hours == 0
}

test "a delivery that closes before the pickup opens can't be made" {
  expect from_akron(stop(akron, 50), stop(berea, 0, 40)) is :misses_delivery
}

test "an appointment that's a century away is forecast at once" {
  :on_time(schedule) =
    from_akron(stop(akron, 999_000, 999_000), stop(berea, 0, 1_000_000)) else panic("it has time")
  expect schedule.ends == 999_006
}
