// What a truck would ask to set out for some freight.

part of truck

pub type Verdict = asks(Quote) | refuses(Reason)

// Returns what the carrier would ask to set out for some freight now, or why it can't at any price.
pub fn Truck.weigh(self, highways: Highways, now: Int, freight: Freight) -> Verdict {
  proved require @is_at(highways, now)
  claim if result is :asks(quote) {
    @may_accept(highways, now, freight, quote.asking) and not @is_loaded()
  }

  // It names a price for all freight that it's free to take, and can.
  claim (result is :asks(_))
    == (fits(freight, @carrier.rig)
      and would_be_on_time(highways, @place, @logbook, freight)
      and @trip?.stage is none | some(:to_pickup)
      and @next is none
      and not @is_on_home_time())

  // A load that pays the asking price gains the carrier at least `switching`.
  claim if result is :asks(quote) {
    @price(highways, now, freight) is :asks(plain)
      and quote.asking == plain.asking + quote.switching
      and quote == Quote { ..plain, asking: quote.asking, switching: quote.switching }
      and quote.adds_up()
      and @has_costed(highways, freight, quote)
      and quote.switching >= 0
      and (@trip is not none or quote.switching == 0)
      and quote.starts_at == now
  }

  claim if result is :asks(quote) { @may_switch_for(highways, now, quote.switching) }

  if not can_haul(@carrier.rig.trailer, freight.needs) { return :refuses(:wrong_trailer) }
  if freight.pounds > @carrier.rig.max_pounds { return :refuses(:too_heavy) }
  if @next is not none { return :refuses(:busy) }
  if @trip is some(trip) and trip.stage != :to_pickup { return :refuses(:busy) }
  if @is_on_home_time() { return :refuses(:home_time) }

  match @price(highways, now, freight) {
    :refuses(reason) => :refuses(reason)
    :asks(quote) => :asks(quote.with_switching(@cost_of_switching(highways, now)))
  }
}

// What the carrier would ask for some freight now, leaving aside any load that it has.
fn Truck.price(self, highways: Highways, now: Int, freight: Freight) -> Verdict {
  match forecast(highways, now, @place, @logbook, freight) {
    :misses_pickup => :refuses(:misses_pickup)
    :misses_delivery => :refuses(:misses_delivery)
    :needs_rest => :refuses(:needs_rest)
    :on_time(schedule) => :asks(@quote_for(highways, now, freight, schedule))
  }
}

fn Truck.quote_for(
  self,
  highways: Highways,
  now: Int,
  freight: Freight,
  schedule: Schedule,
) -> Quote {
  quote(@carrier, @outlook(highways, freight), now, schedule, highways, @logbook.rules)
}

fn Truck.outlook(self, highways: Highways, freight: Freight) -> Outlook {
  claim highways.atlas.has(@carrier.home) and result.hours_away == @hours_away

  // The truck has to finish the road that it's on, whichever load it takes.
  here =
    @likely_from(@place.to)?.after_empty_run(@place.miles_left, @carrier, highways, @logbook.rules)

  Outlook {
    here,
    after: @likely_from(freight.delivery.city),
    miles_home_here: highways.atlas.miles_from(@place, @carrier.home),
    miles_home_after: highways.atlas.miles(freight.delivery.city, @carrier.home),
    hours_away: @hours_away,
  }
}

// A driver who's due won't stay anywhere for freight, so it counts on none.
fn Truck.likely_from(self, city: CityId) -> LikelyLoad? {
  if @is_due_home() { none } else { @likely[Int(city)] }
}
