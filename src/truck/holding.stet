// A truck's present load: taking it, what it counts for against another, and giving it up.

part of truck

pub fn Truck.start(edit self, highways: Highways, now: Int, trip: Trip) {
  // **Fit,** **Reach** and **Cost.** Only this and `book_ahead` give a truck a load.
  proved require @may_accept(highways, now, trip.freight, trip.pay)
  proved require @is_at(highways, now) and @trip is none and @next is none
  proved require trip.stage == :to_pickup and trip.hours_at_dock == 0
  claim @trip is some(held) and @has_accepted_as(held, trip) and @is_on_course(highways)

  // **Cause.** A driver who expects to be due by the time of loading has priced that in.
  claim (@trip?.falling_due == :priced_in) == @would_load_when_due(highways, trip.freight)

  proof ends_in_time(self, highways, trip)
  @trip = @as_accepted(highways, trip, setting_out: self, hour: now)
}

fn Truck.cost_of_switching(self, highways: Highways, now: Int) -> Usd {
  proved require @is_at(highways, now) and @trip?.stage is none | some(:to_pickup)

  trip = @trip else return 0

  // A tie never wins the truck, even from a carrier with no loyalty.
  @held_gain(highways, now, trip) + max(@carrier.loyalty, 0.01)
}

// What the load that the carrier is on its way to pick up counts for. Its price shifts as the truck
// moves, even when all goes as agreed, so that alone never makes it count for less than it did.
fn Truck.held_gain(self, highways: Highways, now: Int, trip: Trip) -> Usd {
  proved require @is_at(highways, now) and @trip == trip and trip.stage == :to_pickup

  // **Cause.**
  claim @values_at_most(highways, now, trip, result)

  :on_time(schedule) = forecast(highways, now, @place, @logbook, trip.freight) else fell_behind()
  gain_now = @quote_for(highways, now, trip.freight, schedule).gain(trip.pay)
  if not @has_fallen_due(trip) { return max(gain_now, trip.gain_when_accepted) }

  // The gain now already has this charge taken off.
  max(gain_now, trip.gain_when_accepted - @due_charge(highways, now, trip.freight, schedule))
}

fn fell_behind() -> never {
  // **Reach.** No call ever gets here.
  proved require false

  panic("nothing can delay a truck before its pickup")
}

// Returns why the carrier would now rather have no load than the one that it has, if it would.
pub fn Truck.second_thoughts(self, highways: Highways, now: Int) -> Reason? {
  proved require @is_at(highways, now)
  claim if result is some(reason) { @may_abandon(highways, now, reason, none) }

  trip = try @trip
  match trip.stage {
    // A driver who holds a next load isn't going home.
    :to_pickup if @next is not none => none
    :to_pickup if @has_fallen_due(trip) and @held_gain(highways, now, trip) < -@carrier.loyalty =>
      :wants_home
    :loading if trip.hours_at_dock >= trip.freight.pickup.dock_hours + @carrier.patience =>
      :held_at_dock
    :to_pickup | :loading | :to_delivery | :unloading => none
  }
}

pub fn Truck.abandon(
  edit self,
  highways: Highways,
  now: Int,
  reason: ProofOnly<Reason>,
  instead: ProofOnly<Trip?>,
) {
  // **Cause.** This is the only way for a truck to lose its present load without delivering it.
  proved require not @is_loaded() and @may_abandon(highways, now, reason, instead)

  @trip = none
}
