// What the claims say of a carrier's answer to an offer.

part of truckers

// Whether the carrier and the load exist, and `free` is that carrier's free hour, if it has one.
spec fn Simulation.may_weigh(self, carrier: CarrierId, free: Free?, load: LoadId) -> Bool {
  truck = @trucks.get(Int(carrier)) else return false
  @board.has(load) and truck.has_free_hour(@highways, free)
}

spec fn Candidate.is_for(self, offered: Trip) -> Bool {
  @trip == Trip { ..offered, gain_when_accepted: @trip.gain_when_accepted }
}

// Whether a truck may take a trip now, or else book it as its next load.
spec fn Candidate.suits(self, truck: Truck, highways: Highways, now: Int) -> Bool {
  opaque

  truck.next is none and match @start {
    :when_free => @trip.booking is not none and truck.may_book_ahead(highways, @trip)
    :now => truck.may_accept(highways, now, @trip.freight, @trip.pay)
      and not truck.is_loaded()
      and truck.gains_as_recorded(highways, now, @trip)
      and truck.may_switch_for(highways, now, @trip.gain_when_accepted)
  }
}

// Whether a carrier may take a trip, and the trip is just what any offer behind it says.
spec fn Simulation.may_accept(self, carrier: CarrierId, candidate: Candidate) -> Bool {
  trip = candidate.trip
  truck = @trucks.get(Int(carrier)) else return false
  candidate.suits(truck, @highways, @hour)
    and trip.stage == :to_pickup
    and trip.hours_at_dock == 0
    and if trip.booking is some(booking) {
      booking.carrier == carrier
        and booking.pay == trip.pay
        and @board.has(booking.load)
        and @board.status(booking.load) is :offered(offer)
        and offer.pay == booking.pay
        and (offer.to is none or offer.to == carrier)
        and trip.is_for(@board.load(booking.load))
    }
}

// Whether some pay is too low for a carrier, as it would be when it set out for the freight.
spec fn Simulation.finds_too_low(self, carrier: CarrierId, freight: Freight, pay: Usd) -> Bool {
  truck = @trucks.get(Int(carrier)) else return false
  any free: Free? {
    start = truck.setting_out(@highways, @hour, free, freight)
    truck.has_free_hour(@highways, free)
      and start.truck.finds_too_low(@highways, start.hour, freight, pay)
  }
}
