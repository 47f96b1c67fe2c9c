// One carrier's truck, and the loads that it holds. What it does is in truck/. The parts in claims/
// and proofs/ never run.

part truck/ahead, truck/driving, truck/holding, truck/home, truck/postponing, truck/weighing
part claims/ahead, claims/driving, claims/foresight, claims/holding, claims/home
part claims/postponing, claims/weighing, proofs/truck

import ./board { Booking, Load }
import ./carrier { Carrier }
import ./forecast {
  DryRun, Highways, Schedule, forecast, is_workable, planned_hours, planned_loading,
  would_be_on_time,
}
import ./freight { Appointment, Freight, can_haul, fits }
import ./market { City, LikelyLoad, likely_loads }
import ./pricing { Outlook, Quote, Reason, charge_for_being_due, is_due_by_loading, quote }
import ./rest { Duty, Logbook, RestRules, may_drive, repeated }
import ./roads { Place }
import ./timetable { after_call, is_on_time, never_slower, slowest_run, until_docked }
import ./units { CityId, Hours, LoadId, Usd }

// The first two stages include any wait for the appointment to open.
pub type Stage = to_pickup | to_delivery | loading | unloading

// A load that a carrier has agreed to haul.
pub data Trip {
  // It's none if the load is another broker's.
  booking: Booking?,
  pay: Usd,
  freight: Freight,
  pickup_delay: Hours = 0,
  delivery_delay: Hours = 0,
  // These two are filled in as the carrier weighs the offer and accepts it.
  gain_when_accepted: Usd = 0,
  falling_due: FallingDue = :possible,
  stage: Stage = :to_pickup,
  hours_at_dock: Int = 0,
  hours_late: Int = 0,
}

pub type Truck {
  pub readonly carrier: Carrier,
  pub readonly place: Place,
  pub readonly logbook: Logbook,
  pub readonly last_duty: Duty = :off,
  pub readonly trip: Trip? = none,
  // A load that it has booked for when it's free.
  pub readonly next: Trip? = none,
  pub readonly hours_away: Int,
  // The carrier's next likely load from each city. It's shared, so that a truck is cheap to copy.
  likely: Frozen<List<LikelyLoad?>>,
  // How many of the latest hours, in a row, it has spent at home with no load.
  pub readonly hours_at_home: Int = 0,
}
  claim @hours_away >= 0
  // **Time off.** A driver who's due always has some of it left to take.
  claim @hours_away == 0 or @hours_at_home < @carrier.home_hours
  // **Next load.** It's the trainee's, and nothing has yet been done about it.
  claim if @next is some(next) {
    next.booking is not none and next.stage == :to_pickup and next.hours_at_dock == 0
  }
  // **Rest.** A truck only moves in an hour that's logged as driving.
  claim every pub method except [pass_hour] {
    @place == old @place and identical(@logbook, old @logbook)
  }
  // **Cause.** Only the passing of an hour can make a carrier fall due home.
  claim every pub method except [pass_hour] { @hours_away == old @hours_away }
  // **Time off.** Nor does anything else add to a wait at home.
  claim every pub method except [pass_hour] { @hours_at_home == old @hours_at_home }
  // **Next load.** Nothing else books one, changes one or loses one.
  claim every pub method except [book_ahead, give_back_next, reschedule, start_next] {
    @next == old @next
  }

pub fn Truck.new(carrier: Carrier, cities: [City], highways: Highways, rules: RestRules) -> Truck {
  Truck {
    carrier,
    place: Place.in_city(carrier.starts_in),
    logbook: Logbook.new(rules),
    likely: Frozen.of(likely_loads(carrier, cities, highways, rules)),
    hours_away: carrier.starting_hours_away,
  }
}

// Its present load, if that's the trainee's.
pub fn Truck.booking(self) -> Booking? { (try @trip).booking }

pub fn Truck.is_loaded(self) -> Bool { @trip?.stage is some(:to_delivery | :unloading) }
