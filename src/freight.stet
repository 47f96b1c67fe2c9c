// What a carrier is told about a load.

import ./units { CityId, Hour, Period, Pounds, last_hour }

// A reefer is a refrigerated van.
pub type Trailer = dry_van | reefer | flatbed

// A truck's trailer, and the most that it can carry.
pub data Rig { trailer: Trailer, max_pounds: Pounds = 45_000 }

// A truck is on time if it arrives by the hour `closes`. One that's early waits until `opens`.
pub data Appointment {
  city: CityId,
  opens: Hour,
  closes: Hour,
  // How long loading or unloading is meant to take.
  dock_hours: Period = 2,
} where opens <= closes

pub data Freight { needs: Trailer, pounds: Pounds, pickup: Appointment, delivery: Appointment }

// It's none if an appointment would end after the last hour.
pub fn Freight.postponed(self, hours: Period) -> Freight? {
  claim (result is none) == (max(@pickup.closes, @delivery.closes) + hours > 1_000_000)
  claim if result is some(later) { later.is_later_by(hours, self) }

  Freight { ..self, pickup: try @pickup.postponed(hours), delivery: try @delivery.postponed(hours) }
}

fn Appointment.postponed(self, hours: Period) -> Appointment? {
  if @closes + hours > last_hour { return none }
  Appointment { ..self, opens: @opens + hours, closes: @closes + hours }
}

// Whether both appointments open and close this many hours later, and nothing else differs.
pub spec fn Freight.is_later_by(self, hours: Int, was: Freight) -> Bool {
  self == Freight { ..was, pickup: @pickup, delivery: @delivery }
    and @pickup.is_later_by(hours, was.pickup)
    and @delivery.is_later_by(hours, was.delivery)
}

spec fn Appointment.is_later_by(self, hours: Int, was: Appointment) -> Bool {
  self == Appointment { ..was, opens: @opens, closes: @closes }
    and @opens == was.opens + hours
    and @closes == was.closes + hours
}

pub table can_haul(trailer: Trailer, needs: Trailer) -> Bool {
  :dry_van or :reefer | :dry_van => true
  :reefer             | :reefer  => true
  :flatbed            | :flatbed => true
  _                   | _        => false
}

// The rule for a fit, as the claims use it.
pub spec fn fits(freight: Freight, rig: Rig) -> Bool {
  freight.pounds <= rig.max_pounds
    and (rig.trailer == freight.needs or (rig.trailer == :reefer and freight.needs == :dry_van))
}
