// The claims that nothing a carrier says gives away a dock delay that's still to come.

part of truck

// **No foresight.** Two trucks that differ only in the delays still to come give the same answer.
pub proof fn answer_hides_delays(
  one: Truck,
  other: Truck,
  highways: Highways,
  now: Int,
  freight: Freight,
) {
  require one.is_at(highways, now) and other.is_at(highways, now) and one.is_twin_of(other)
  claim if one.weigh(highways, now, freight) returns a
      and other.weigh(highways, now, freight) returns b {
    a == b
  }

  prices_alike(one, other, highways, now, freight)
}

// **No foresight.** They also have the same free hour, and expect to be just as alike then. So they
// give the same answer for a next load too.
pub proof fn free_hour_hides_delays(
  one: Truck,
  other: Truck,
  highways: Highways,
  a: Free,
  b: Free,
) {
  require one.is_twin_of(other)
  claim one.is_free() == other.is_free()
  claim if one.foresees(highways, a) and other.foresees(highways, b) {
    a.hour == b.hour and a.truck.is_twin_of(b.truck)
  }
}

// **No foresight.** Whether a postponement is granted doesn't depend on the delays still to come.
pub proof fn postponing_hides_delays(
  one: Truck,
  other: Truck,
  highways: Highways,
  load: LoadId,
  freight: Freight,
) {
  require one.is_twin_of(other)
  claim one.has_begun_loading(load) == other.has_begun_loading(load)
  claim one.loses_reach_of(highways, load, freight) == other.loses_reach_of(highways, load, freight)
}

spec fn Truck.is_twin_of(self, other: Truck) -> Bool {
  identical(@without_delays(), other.without_delays())
}

spec fn Truck.without_delays(self) -> Truck {
  Truck { ..self, trip: @trip?.without_delays(), next: @next?.without_delays() }
}

spec fn Trip.without_delays(self) -> Trip { Trip { ..self, pickup_delay: 0, delivery_delay: 0 } }
