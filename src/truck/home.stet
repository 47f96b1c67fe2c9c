// A driver's time away, its time off at home, and falling due there on the way to a pickup.

part of truck

fn Truck.is_due_home(self) -> Bool { @carrier.is_due_home(@hours_away) }

fn Truck.is_parked_at_home(self) -> Bool { @trip is none and @place.is_in(@carrier.home) }

pub fn Truck.is_on_home_time(self) -> Bool { @is_parked_at_home() and @is_due_home() }

// An hour is time away unless it's spent at home with no load, and a full stay there clears them.
fn Truck.count_time_away(edit self, duty: Duty) {
  if duty == :off and @is_parked_at_home() {
    @hours_at_home += 1
    if @hours_at_home >= @carrier.home_hours { @hours_away = 0 }
  } else {
    @hours_away += 1
    @hours_at_home = 0
  }
}

// Whether a driver can still fall due home on a load, and so think less of it than it did.
pub type FallingDue =
  // The load's price didn't allow for being due.
  | possible
  // The driver expected to be due by the time of loading, and has already charged for that.
  | priced_in
  // The driver was due when it booked ahead, and priced the load for after its time off. It can
  // only fall due anew if it gets that time off.
  | after_time_off

// Returns a trip as the carrier holds it once it has accepted. `setting_out` is the truck as it
// expects to be at the `hour` when it starts for the pickup.
fn Truck.as_accepted(self, highways: Highways, trip: Trip, setting_out: Truck, hour: Int) -> Trip {
  falling_due: FallingDue = if setting_out.prices_as_due(highways, hour, trip.freight) {
    :priced_in
  } else if @is_due_home() {
    :after_time_off
  } else {
    :possible
  }

  Trip { ..trip, falling_due }
}

fn Truck.prices_as_due(self, highways: Highways, now: Int, freight: Freight) -> Bool {
  forecast(highways, now, @place, @logbook, freight) is :on_time(schedule)
    and is_due_by_loading(@carrier, @hours_away, now, schedule)
}

// Returns a next load as the carrier takes it up, when any time off before it is over or lost.
fn Truck.as_taken_up(self, next: Trip) -> Trip {
  has_had_time_off = next.falling_due == :after_time_off and not @is_due_home()
  if has_had_time_off { Trip { ..next, falling_due: :possible } } else { next }
}

fn Truck.has_fallen_due(self, trip: Trip) -> Bool {
  trip.falling_due == :possible and @is_due_home()
}

// What being due home adds to the price of some freight.
fn Truck.due_charge(
  self,
  highways: Highways,
  now: Int,
  freight: Freight,
  schedule: Schedule,
) -> Usd {
  proved require @is_at(highways, now) and @has_planned(highways, freight, schedule)
  claim every charge: Usd {
    if charge <= result { @being_due_explains(highways, freight, charge) }
  }

  outlook = @outlook(highways, freight)
  proof highways.atlas.no_shortcut(@place.to, freight.pickup.city, @carrier.home)
  proof highways.atlas.no_shortcut(freight.pickup.city, freight.delivery.city, @carrier.home)
  prove schedule.ends >= now
  charge_for_being_due(@carrier, outlook, now, schedule)
}
