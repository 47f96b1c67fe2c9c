// What the claims say of a carrier's gain from a load, and of when it may give one up.

part of truck

// Whether a trip's recorded gain is its pay less what the carrier asks for it now, and isn't a
// loss.
pub spec fn Truck.gains_as_recorded(self, highways: Highways, now: Int, trip: Trip) -> Bool {
  @price(highways, now, trip.freight) is :asks(quote)
    and trip.gain_when_accepted == trip.pay - quote.asking
    and trip.gain_when_accepted >= 0
}

// Whether what a reason names has really happened. `instead` is any trip that it leaves for.
pub spec fn Truck.may_abandon(
  self,
  highways: Highways,
  now: Int,
  reason: Reason,
  instead: Trip?,
) -> Bool {
  // **Cause.** Due home or not, nobody wins a truck with the same freight for less than its pay and
  // loyalty.
  claim if result and reason == :better_load and @trip is some(trip) and instead is some(other) {
    other.freight != trip.freight or other.pay >= trip.pay + @carrier.loyalty
  }

  // **Cause.** Whatever its loyalty, a carrier that leaves for a better load is really better off.
  claim if result and reason == :better_load and @trip is some(trip) and instead is some(other) {
    @price(highways, now, trip.freight) is :asks(held)
      and @price(highways, now, other.freight) is :asks(taken)
      and other.pay - taken.asking > trip.pay - held.asking
      and (@fell_due_during(trip) or other.pay - taken.asking > trip.gain_when_accepted)
  }

  trip = @trip else return false
  match reason {
    :better_load => instead is some(other)
      and @next is none
      and @gains_as_recorded(highways, now, other)
      and @may_switch_for(highways, now, other.gain_when_accepted)
    :held_at_dock => trip.stage == :loading
      and trip.hours_at_dock - trip.freight.pickup.dock_hours >= @carrier.patience
      and trip.pickup_delay > @carrier.patience
    :wants_home => trip.stage == :to_pickup
      and @next is none
      and @fell_due_during(trip)
      and @values_at_most(highways, now, trip, -@carrier.loyalty - 0.01)
    else => false
  }
}

// Whether the carrier may leave any load that it has for another with this gain. The gain has to be
// more than the load counts for, and more by at least the loyalty.
pub spec fn Truck.may_switch_for(self, highways: Highways, now: Int, gain: Usd) -> Bool {
  trip = @trip else return true
  trip.stage == :to_pickup
    and @values_at_most(highways, now, trip, gain - 0.01)
    and @values_at_most(highways, now, trip, gain - @carrier.loyalty)
}

// Whether a held load may count for as little as this. It never counts for less than its gain now.
// Nor does it count for less than its gain when accepted, except by the charge for falling due
// home.
spec fn Truck.values_at_most(self, highways: Highways, now: Int, trip: Trip, value: Usd) -> Bool {
  @price(highways, now, trip.freight) is :asks(quote)
    and value >= trip.pay - quote.asking
    and (value >= trip.gain_when_accepted
      or (@fell_due_during(trip)
        and @being_due_explains(highways, trip.freight, trip.gain_when_accepted - value)))
}
