// Why the library turns a call down.

import ./units { CarrierId, CityId, LoadId, last_hour, max_miles }

// A mistake in a call, which then changes nothing.
pub type Problem =
  | unknown_city(CityId)
  | unknown_carrier(CarrierId)
  | unknown_load(LoadId)
  // The roads don't join these two cities.
  | no_route(CityId, CityId)
  // The load's pickup appointment is already over.
  | pickup_closed
  // The load is booked, delivered or missed.
  | not_open(LoadId)
  // The load can't be postponed, because its loading has begun, or it's delivered or missed.
  | too_late(LoadId)
  // A postponed appointment would end after hour 1,000,000.
  | past_last_hour
  // The load's carrier would be late for the new appointments, because of where its rest would then
  // fall. A shorter or a longer postponement may be granted.
  | would_be_late(LoadId)

Problem is Shown {
  fn text(self) -> Text {
    match self {
      :unknown_city(city) => "there's no city {Int(city)}"
      :unknown_carrier(carrier) => "there's no carrier {Int(carrier)}"
      :unknown_load(load) => "there's no load {Int(load)}"
      :no_route(from, to) =>
        "no route of at most {max_miles} miles joins cities {Int(from)} and {Int(to)}"
      :pickup_closed => "the pickup appointment is already over"
      :not_open(load) => "load {Int(load)} is already booked, delivered or missed"
      :too_late(load) => "it's too late to postpone load {Int(load)}"
      :past_last_hour => "an appointment would end after hour {last_hour}"
      :would_be_late(load) => "load {Int(load)}'s carrier would be late for the new appointments"
    }
  }
}
