// The first step of an hour: each carrier weighs its offers, and accepts the best or refuses them.

part of truckers

// When a carrier would set out for a load: at once, or at its free hour if it's a next load.
type Start = now | when_free

// What a carrier says of a load, whatever the pay, and the start that it has in mind.
type Weighing { verdict: Verdict, start: Start }

// A trip that pays what its carrier asks.
type Candidate { trip: Trip, above_asking: Usd, start: Start }

type Opinion = wants(Candidate) | refuses(Reason)

fn Simulation.answer_offers(edit self, edit report: Report) {
  claim report.keeps_up(@board, old report, old @board)
  claim @stands_as(old self)
    and report.pickups == old report.pickups
    and report.deliveries == old report.deliveries
  claim if @is_before_closing(old report.acceptances) { @is_before_closing(report.acceptances) }

  // The first carrier to accept a load gets it, so their order is drawn anew each hour.
  var order = List.filled_by(@trucks.size, index => CarrierId(index))
  @rng.shuffle(edit order)
  offers = @board.offers()
  for carrier in order { @answer(carrier, offers, edit report) }
}

// Has a carrier take the best load that pays enough, and refuse the trainee's other offers.
fn Simulation.answer(edit self, carrier: CarrierId, offers: [Offer], edit report: Report) {
  claim report.keeps_up(@board, old report, old @board)
  claim @stands_as(old self)
  claim if @is_before_closing(old report.acceptances) { @is_before_closing(report.acceptances) }

  var candidates = @sift_offers(carrier, offers, edit report)
  if @draw_rival_trip(carrier) is some(trip) and @consider_rival(carrier, trip) is :wants(wanted) {
    candidates.push(wanted)
  }

  best = candidates.max_by(candidate => candidate.above_asking) else return
  for other in candidates {
    if other.trip.booking is some(booking) and other.trip != best.trip {
      @refuse(Refusal { load: booking.load, carrier, reason: :better_load }, edit report)
    }
  }

  @accept(carrier, best, edit report)
}

// Has a carrier refuse the trainee's offers that won't do, and returns the others.
fn Simulation.sift_offers(
  edit self,
  carrier: CarrierId,
  offers: [Offer],
  edit report: Report,
) -> List<Candidate> {
  claim report.keeps_up(@board, old report, old @board)
  claim every candidate in result { @may_accept(carrier, candidate) }

  // The free hour takes as long as weighing an offer, so it's worked out once, and only if needed.
  if offers.is_empty() { return [] }
  free = @trucks[Int(carrier)].when_free(@highways, @hour)

  var candidates = List<Candidate>()
  for offer in offers {
    invariant every candidate in candidates { @may_accept(carrier, candidate) }

    is_for_carrier = offer.to is none or offer.to == carrier
    if not is_for_carrier or @board.status(offer.load) != :offered(offer) { continue }

    match @consider_offer(carrier, free, offer) {
      :wants(candidate) => candidates.push(candidate)
      :refuses(reason) => @refuse(Refusal { load: offer.load, carrier, reason }, edit report)
    }
  }

  candidates
}

fn Simulation.consider_offer(self, carrier: CarrierId, free: Free?, offer: Offer) -> Opinion {
  proved require @may_weigh(carrier, free, offer.load)
  spec trip = @trip_for(offer, carrier)
  spec start = @trucks[Int(carrier)].setting_out(@highways, @hour, free, trip.freight)
  claim if result is :wants(wanted) {
    wanted.is_for(trip) and wanted.suits(@trucks[Int(carrier)], @highways, @hour)
  }

  // **Low pay.** A carrier that names a price says `low_pay` just when the pay is too low. Any
  // other pay that doesn't cover the miles is refused for the empty ones.
  claim if @weigh(carrier, free, offer.load).verdict is :asks(_) {
    (result == :refuses(:low_pay))
        == start.truck.finds_too_low(@highways, start.hour, trip.freight, trip.pay)
      and (start.truck.covers_costs(@highways, trip.freight, trip.pay)
        or result is :refuses(:low_pay | :empty_miles))
  } else {
    result != :refuses(:low_pay)
  }

  weighing = @weigh(carrier, free, offer.load)
  prove if weighing.verdict is :asks(_) {
    start.truck.weigh(@highways, start.hour, trip.freight) == weighing.verdict
  }

  proof asking_price_is_enough(start.truck, @highways, start.hour, trip, weighing.verdict)
  weighing.opinion_of(@trip_for(offer, carrier))
}

// A carrier that isn't free weighs the trainee's load as its next one, if it can take it that way.
fn Simulation.weigh(self, carrier: CarrierId, free: Free?, load: LoadId) -> Weighing {
  proved require @may_weigh(carrier, free, load)
  spec offered = @board.load(load).freight
  spec start = @trucks[Int(carrier)].setting_out(@highways, @hour, free, offered)

  // **Next load.** Freight that could be one gets just the answer that it would at the free hour.
  claim @barred.has((load, carrier))
    or result.verdict == start.truck.weigh(@highways, start.hour, offered)
  claim if result.verdict is :asks(quote) {
    quote.starts_at == start.hour
      and quote.adds_up()
      and (result.start == :now) == (start.hour == @hour)
  }

  if @barred.has((load, carrier)) {
    return Weighing { verdict: :refuses(:abandoned_before), start: :now }
  }

  truck = @trucks[Int(carrier)]
  freight = @board.load(load).freight
  if free is some(later) and later.truck.weigh(@highways, later.hour, freight) is :asks(quote) {
    return Weighing { verdict: :asks(quote), start: :when_free }
  }

  Weighing { verdict: truck.weigh(@highways, @hour, freight), start: :now }
}

fn Simulation.trip_for(self, offer: Offer, carrier: CarrierId) -> Trip {
  booking = Booking { load: offer.load, carrier, pay: offer.pay }
  Load { freight, pickup_delay, delivery_delay, .. } = @board.load(offer.load)
  Trip { booking, pay: offer.pay, freight, pickup_delay, delivery_delay }
}

// Other brokers call a carrier about loads from the city that it's in or is about to reach.
fn Simulation.draw_rival_trip(edit self, carrier: CarrierId) -> Trip? {
  truck = @trucks[Int(carrier)]
  city = truck.place.to
  offer = try @cities[Int(city)].draw_offer(city, truck.carrier.rig, edit @rng)
  Trip { booking: none, pay: offer.pay, freight: offer.freight }
}

// Another broker's load is never booked ahead.
fn Simulation.consider_rival(self, carrier: CarrierId, trip: Trip) -> Opinion {
  claim if result is :wants(wanted) {
    wanted.is_for(trip) and wanted.suits(@trucks[Int(carrier)], @highways, @hour)
  }

  verdict = @trucks[Int(carrier)].weigh(@highways, @hour, trip.freight)
  Weighing { verdict, start: :now }.opinion_of(trip)
}

fn Weighing.opinion_of(self, trip: Trip) -> Opinion {
  quote = match @verdict {
    :refuses(reason) => return :refuses(reason)
    :asks(quote) => quote
  }

  if quote.objection(trip.pay) is some(reason) { return :refuses(reason) }
  wanted = Trip { ..trip, gain_when_accepted: quote.gain(trip.pay) }
  :wants(Candidate { trip: wanted, above_asking: trip.pay - quote.asking, start: @start })
}

fn Simulation.refuse(edit self, refusal: Refusal, edit report: Report) {
  // **Low pay.** This is the only way for a refusal to be reported.
  proved require if refusal.reason == :low_pay {
    @board.statuses.get(Int(refusal.load)) is some(:offered(offer))
      and @board.loads.get(Int(refusal.load)) is some(load)
      and @finds_too_low(refusal.carrier, load.freight, offer.pay)
  }

  claim report.keeps_up(@board, old report, old @board)

  edit reasons = @reasons.get_or_insert(refusal.load, [])
  reasons.grow_to(@trucks.size, none)
  if reasons[Int(refusal.carrier)] == refusal.reason { return }
  reasons[Int(refusal.carrier)] = refusal.reason
  report.refusals.push(refusal)
}

// Once a load's offer has changed or ended, any refusal of that load is reported afresh.
fn Simulation.forget_refusals(edit self, load: LoadId) { _ = @reasons.swap_remove(load) }

fn Simulation.accept(edit self, carrier: CarrierId, candidate: Candidate, edit report: Report) {
  // **Next load.** A carrier that holds one accepts nothing else.
  proved require @may_accept(carrier, candidate)
  claim report.keeps_up(@board, old report, old @board)
  claim @stands_as(old self)
  claim if @is_before_closing(old report.acceptances) { @is_before_closing(report.acceptances) }

  // **Cause.** It really takes the load that it left any other for, and remembers how things stood.
  claim @trucks.get(Int(carrier)) is some(truck)
    and (if candidate.start == :now { truck.trip } else { truck.next }) is some(held)
    and truck.has_accepted_as(held, candidate.trip)

  trip = candidate.trip
  if candidate.start == :when_free {
    @trucks[Int(carrier)].book_ahead(@highways, @hour, trip)
  } else {
    if @trucks[Int(carrier)].trip is not none {
      @abandon(carrier, :better_load, proof_only(trip), edit report)
    }

    @trucks[Int(carrier)].start(@highways, @hour, trip)
  }

  booking = trip.booking else return
  @board.book(booking)
  @forget_refusals(booking.load)
  report.acceptances.push(booking)
}
