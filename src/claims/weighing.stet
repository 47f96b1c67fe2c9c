// What the claims say of the freight and the pay that a carrier may accept.

part of truck

pub spec fn Trip.is_for(self, load: Load) -> Bool {
  @freight == load.freight
    and @pickup_delay == load.pickup_delay
    and @delivery_delay == load.delivery_delay
}

// Whether the freight fits, and there's a legal way to keep its appointments.
spec fn Truck.can_take(self, highways: Highways, now: Int, freight: Freight) -> Bool {
  fits(freight, @carrier.rig)
    and would_be_on_time(highways, @place, @logbook, freight)
    and any schedule: Schedule {
      is_workable(schedule, highways, now, @place, @logbook, freight)
    }
}

pub spec fn Truck.covers_costs(self, highways: Highways, freight: Freight, pay: Usd) -> Bool {
  empty_miles = highways.atlas.miles_from(@place, freight.pickup.city)
  loaded_miles = highways.atlas.miles(freight.pickup.city, freight.delivery.city)
  pay >= @carrier.cost_per_mile * (empty_miles + loaded_miles)
}

pub spec fn Truck.may_accept(
  self,
  highways: Highways,
  now: Int,
  freight: Freight,
  pay: Usd,
) -> Bool {
  @can_take(highways, now, freight) and @covers_costs(highways, freight, pay)
}

// Whether some pay is less than the haul with its discounts, or than the cost of the loaded miles.
pub spec fn Truck.finds_too_low(
  self,
  highways: Highways,
  now: Int,
  freight: Freight,
  pay: Usd,
) -> Bool {
  :asks(quote) = @price(highways, now, freight) else return false
  loaded_miles = highways.atlas.miles(freight.pickup.city, freight.delivery.city)
  pay < quote.haul + min(quote.reload, 0) + min(quote.home, 0)
    or pay < @carrier.cost_per_mile * loaded_miles
}

// Whether a quote has the true cost of the miles, both loaded and in all.
spec fn Truck.has_costed(self, highways: Highways, freight: Freight, quote: Quote) -> Bool {
  empty_miles = highways.atlas.miles_from(@place, freight.pickup.city)
  loaded_miles = highways.atlas.miles(freight.pickup.city, freight.delivery.city)
  quote.loaded_cost == @carrier.cost_per_mile * loaded_miles
    and quote.running_cost == @carrier.cost_per_mile * (empty_miles + loaded_miles)
}
