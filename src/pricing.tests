import ./forecast { forecast }
import ./freight { Appointment }
import ./rest { Logbook }
import ./roads { Place }
import ./samples { akron, berea, cairo, carrier_in, dry_freight, sample_highways, stop }

const no_market = Outlook { here: none, after: none }

fn paying(profit: Usd, hours: Int) -> LikelyLoad { LikelyLoad { found_in: akron, profit, hours } }

// The truck starts in Akron, and the load goes to Cairo.
fn quote_to_cairo(
  pickup: Appointment,
  outlook: Outlook = no_market,
  already_driven: Int = 0,
) -> Quote {
  var logbook = Logbook.new(RestRules {})
  for _ in 0..already_driven { logbook.record(logbook.duty_on_road()) }
  freight = dry_freight(pickup, stop(cairo))
  :on_time(schedule) =
    forecast(sample_highways(), 0, Place.in_city(akron), logbook, freight) else panic("it has time")
  quote(carrier_in(akron), outlook, 0, schedule, sample_highways(), RestRules {})
}

test "with no other freight, a carrier asks for its miles and its hours" {
  // That's 500 miles, and 10 hours of driving, 4 at docks and 1 on a break.
  plain = quote_to_cairo(stop(akron))
  expect plain.asking == 650 and plain.haul == 650
  expect plain.objection(650) is none
  expect plain.objection(649.99) == :low_pay
}

test "empty miles cost as much as loaded ones" {
  empty_first = quote_to_cairo(stop(berea))
  expect empty_first.empty_run == 120 and empty_first.asking == 640
  expect empty_first.objection(520) == :empty_miles
  expect empty_first.objection(519.99) == :low_pay
}

test "a driver who's out of hours charges for the rest" {
  // It rests for 10 hours and breaks for 1, where 9 are usual.
  tired = quote_to_cairo(stop(akron), already_driven: 12)
  expect tired.extra_rest == 20 and tired.asking == 750
  expect tired.objection(740) == :tired
}

test "waiting for an appointment is charged by the hour" {
  later = quote_to_cairo(stop(akron, opens: 20))
  expect later.waiting == 200 and later.asking == 850
  expect later.objection(650) == :long_wait
}

test "good freight nearby makes a carrier's hours dearer" {
  expect quote_to_cairo(stop(akron), Outlook {
    here: paying(600, 20),
    after: paying(600, 20),
  }).asking == 500 + 15 * 30
}

test "poor freight at the far end costs extra, and good freight earns a discount" {
  poor = quote_to_cairo(stop(akron), Outlook { here: paying(600, 20), after: paying(200, 20) })
  expect poor.reload == 400 and poor.objection(950) == :poor_reload

  good = quote_to_cairo(stop(akron), Outlook { here: paying(600, 20), after: paying(700, 20) })
  expect good.reload == -100 and good.asking == 850
}

test "no discount takes the price below the cost of the miles" {
  expect quote_to_cairo(stop(akron), Outlook { here: none, after: paying(9_000, 20) }).asking == 500
}

test "when it takes two extras to explain a refusal, the larger is named" {
  both = quote_to_cairo(stop(berea, opens: 22))
  expect (both.haul, both.empty_run, both.waiting) == (520, 120, 200)
  expect both.objection(520) == :long_wait
}

test "a discount counts against the extras, in deciding whether the pay is just too low" {
  outlook = Outlook { here: paying(600, 20), after: paying(700, 20) }
  later = quote_to_cairo(stop(akron, opens: 20), outlook)
  expect (later.haul, later.waiting, later.reload) == (950, 600, -100)
  expect later.objection(850) == :long_wait and later.objection(849.99) == :low_pay
}

test "pay that's below the cost of the loaded miles is too low, whatever the extras are" {
  floored = quote_to_cairo(stop(berea), Outlook { here: none, after: paying(9_000, 20) })
  expect floored.empty_run == 120 and floored.objection(399.99) == :low_pay
  expect floored.objection(each(400, 499.99)) == :empty_miles
}

test "pay that would do for an empty truck is refused for the load that it has" {
  held = quote_to_cairo(stop(akron)).with_switching(150)
  expect held.asking == 800 and held.gain(800) == 150
  expect held.objection(650) == :better_load and held.objection(649.99) == :low_pay
}
