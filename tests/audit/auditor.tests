// Checks the rules from outside, with only what a game can see. A test makes its calls through an
// auditor, which keeps its own records and does its own arithmetic.

import /src/board { Booking, Books, Load, Offer }
import /src/freight { Appointment, Freight }
import /src/pricing { Quote, Reason }
import /src/problem { Problem }
import /src/rest { Duty }
import /src/roads { Place }
import /src/scenario { Scenario }
import /src/units { CarrierId, LoadId, Period, Price, Usd }
import /truckers { Abandonment, Report, Simulation }
import ./inspection { inspect }
import ./mileage { Mileage }

// Follows a game through its reports.
pub type Auditor {
  scenario: Scenario,
  pub readonly game: Simulation,
  logs: List<List<Duty>>,
  // When each carrier was last away from home, or had a load.
  last_away: List<Int>,
  mileage: Mileage,
  pub readonly loads: List<Load> = [],
  bookings: Map<LoadId, Booking> = Map(),
  deals: Map<LoadId, Deal> = Map(),
  // The last reason that each carrier gave for refusing each standing offer.
  reasons: Map<(LoadId, CarrierId), Reason> = Map(),
  // The loads that each carrier has chosen to leave.
  barred: Set<(LoadId, CarrierId)> = Set(),
  // The loads that have been postponed since the last report.
  just_postponed: Set<LoadId> = Set(),
  pub readonly finished: Set<LoadId> = Set(),
  books: Books = Books { revenue: 0, carrier_pay: 0, margin: 0 },
}

// How things stood for a carrier when it accepted a load. `hours_away` is its fewest since then.
data Deal { pay: Usd, quote: Quote, is_ahead: Bool, hours_away: Int, is_postponed: Bool = false }

fn Deal.gain(self) -> Usd { gain_from(@pay, @quote) }

pub fn Auditor.new(scenario: Scenario) -> Auditor {
  game = Simulation.new(scenario)
  mileage = Mileage.new(scenario)
  mileage.check_routes(game)

  logs = scenario.carriers.map(_ => List<Duty>())
  Auditor { scenario, game, logs, last_away: List.filled(logs.size, 0), mileage }
}

// What it costs a carrier to run empty from where it was to the pickup, and loaded from there.
fn Auditor.running_cost(self, booking: Booking, place: Place) -> Usd {
  Freight { pickup, delivery, .. } = @loads[Int(booking.load)].freight
  miles = @mileage.from_place(place, pickup.city) + @mileage.between(pickup.city, delivery.city)
  @scenario.carriers[Int(booking.carrier)].cost_per_mile * miles
}

pub fn Auditor.post(edit self, load: Load) -> LoadId {
  @loads.push(load)
  @game.post(load)
}

pub fn Auditor.offer(edit self, load: LoadId, pay: Price, to: CarrierId?) {
  @game.offer(load, pay, to)
  @reasons.retain((key, _) => key.0 != load)
}

pub fn Auditor.withdraw(edit self, load: LoadId) { @game.withdraw(load) }

pub fn Auditor.postpone(edit self, id: LoadId, hours: Period) {
  mistake = @mistake_in_postponing(id, hours)
  @game.postpone(id, hours) catch problem {
    expect problem == (mistake else :would_be_late(id))
    expect mistake is not none or @bookings.has(id)
    return
  }

  expect mistake is none
  edit freight = @loads[Int(id)].freight
  freight.pickup = later_by(hours, freight.pickup)
  freight.delivery = later_by(hours, freight.delivery)
  @reasons.retain((key, _) => key.0 != id)
  @just_postponed.add(id)
  if @bookings.has(id) { @deals[id].is_postponed = true }
}

fn Auditor.mistake_in_postponing(self, id: LoadId, hours: Period) -> Problem? {
  load = @loads.get(Int(id)) else return :unknown_load(id)
  if @finished.has(id) { return :too_late(id) }
  if @bookings.get(id) is some(booking) {
    truck = @game.truck(booking.carrier)
    if truck.next_load != id and truck.stage != :to_pickup { return :too_late(id) }
  }

  ends = max(load.freight.pickup.closes, load.freight.delivery.closes) + hours
  if ends > 1_000_000 { :past_last_hour } else { none }
}

fn later_by(hours: Period, was: Appointment) -> Appointment {
  Appointment { ..was, opens: was.opens + hours, closes: was.closes + hours }
}

// Runs an hour. A `follow_` method checks part of it, and brings the auditor's own records up to
// date. A `check_` method only checks. In both, `earlier` is the game as it was before the hour.
pub fn Auditor.advance(edit self) {
  earlier = copy @game
  report = @game.advance()
  @follow_acceptances(report)
  @follow_abandonments(report)
  @check_pickups(report)
  @follow_deliveries(report)
  @follow_missed(report)
  @follow_deals(report, earlier)
  @follow_refusals(report, earlier)
  @follow_bars(report)
  @check_statuses(report)
  @just_postponed = Set()

  for carrier in @carriers() {
    @follow_duty(carrier)
    @follow_time_away(carrier, report, earlier)
    @check_movement(carrier, earlier)
    @check_loads_held(carrier)
    @check_free_hour(carrier)
  }
}

pub fn Auditor.carriers(self) -> List<CarrierId> {
  List.filled_by(@scenario.carriers.size, index => CarrierId(index))
}

// Every load that's accepted is in the end delivered or abandoned.
pub fn Auditor.finish(edit self) {
  while @finished.size < @loads.size {
    expect @game.now() < 2_000
    @advance()
  }
}

fn Auditor.follow_acceptances(edit self, report: Report) {
  for booking in report.acceptances {
    (freight, rig) =
      (@loads[Int(booking.load)].freight, @scenario.carriers[Int(booking.carrier)].rig)
    expect rig.trailer == freight.needs or (rig.trailer, freight.needs) == (:reefer, :dry_van)
    expect freight.pounds <= rig.max_pounds
    expect not @bookings.has(booking.load) and not @finished.has(booking.load)
    @bookings[booking.load] = booking
  }
}

fn Auditor.follow_abandonments(edit self, report: Report) {
  for gone in report.abandonments {
    expect @bookings.swap_remove(gone.load)?.carrier == gone.carrier
    expect @game.status(gone.load) == :open
  }
}

fn Auditor.check_pickups(self, report: Report) {
  for booking in report.pickups {
    load = @loads[Int(booking.load)]
    arrived = @game.now() - load.freight.pickup.dock_hours - load.pickup_delay
    expect load.freight.pickup.opens <= arrived <= load.freight.pickup.closes
    expect @game.truck(booking.carrier).place.is_in(load.freight.pickup.city)
    expect @game.truck(booking.carrier).duty == :at_dock
  }
}

fn Auditor.follow_deliveries(edit self, report: Report) {
  for delivery in report.deliveries {
    (load, pay) = (@loads[Int(delivery.load)], delivery.carrier_pay)
    expect @bookings.swap_remove(delivery.load) is some(booking)
      and booking.carrier == delivery.carrier
      and booking.pay == pay
    expect @game.truck(delivery.carrier).place.is_in(load.freight.delivery.city)
    expect @game.truck(delivery.carrier).duty == :at_dock

    arrived = @game.now() - load.freight.delivery.dock_hours - load.delivery_delay
    expect arrived >= load.freight.delivery.opens
    expect delivery.hours_late == max(0, arrived - load.freight.delivery.closes)
    expect delivery.hours_late == 0 or load.pickup_delay > 0

    revenue: Usd = max(0, load.customer_pays - load.late_fee_per_hour * delivery.hours_late)
    @books.revenue += revenue
    @books.carrier_pay += pay
    @books.margin += revenue - pay
    @finished.add(delivery.load)
  }

  expect @game.books() == @books and report.margin == @books.margin
}

fn Auditor.follow_missed(edit self, report: Report) {
  for load in report.missed {
    expect not @bookings.has(load) and not @finished.has(load)
    expect @game.now() > @loads[Int(load)].freight.pickup.closes
    @finished.add(load)
  }
}

// The board agrees with the reports, and no load is left waiting once its pickup has closed.
fn Auditor.check_statuses(self, report: Report) {
  for index, load in @loads {
    is_settled = @bookings.has(LoadId(index)) or @finished.has(LoadId(index))
    expect is_settled == not @game.status(LoadId(index)).needs_carrier()
    expect is_settled
      or @game.now() <= load.freight.pickup.closes
      or report.abandonments.any(gone => gone.load == LoadId(index))
  }
}

fn Auditor.follow_duty(edit self, carrier: CarrierId) {
  duty = @game.truck(carrier).duty
  @logs[Int(carrier)].push(duty)
  if duty == :driving { inspect(@logs[Int(carrier)], @scenario.rules) }
}

// A truck keeps to the roads, and only moves in an hour of driving, at no more than the speed.
fn Auditor.check_movement(self, carrier: CarrierId, earlier: Simulation) {
  (before, truck) = (earlier.truck(carrier), @game.truck(carrier))
  expect @mileage.is_on_the_map(truck.place)
  moved = @mileage.from_place(before.place, truck.place.to) - truck.place.miles_left
  if truck.duty == :driving {
    expect 0 < moved <= @scenario.speed
  } else {
    expect truck.place == before.place
  }
}

// A truck shows just the loads that the reports have booked to it.
fn Auditor.check_loads_held(self, carrier: CarrierId) {
  truck = @game.truck(carrier)
  held = @bookings.values().filter(booking => booking.carrier == carrier).map(each => each.load)
  shown = [truck.load, truck.next_load].filter_map(load => load)
  expect held.size == shown.size and Set.of(held) == Set.of(shown)
}

// A truck has a free hour unless it's free already, and that's in time for any next load.
fn Auditor.check_free_hour(self, carrier: CarrierId) {
  truck = @game.truck(carrier)
  expect (truck.free_at is none) == (truck.stage is none and not truck.is_on_home_time)
  if truck.next_load is some(next) {
    expect truck.free_at is some(hour) and hour <= @loads[Int(next)].freight.pickup.closes
  }
}

// An hour is time away unless it's spent at home with no load, and a full stay there clears them.
fn Auditor.follow_time_away(edit self, id: CarrierId, report: Report, earlier: Simulation) {
  (carrier, before, truck) = (@scenario.carriers[Int(id)], earlier.truck(id), @game.truck(id))
  had_load = before.stage is not none
    or (not before.is_on_home_time and report.acceptances.any(each => each.carrier == id))
  if had_load or truck.duty != :off or not truck.place.is_in(carrier.home) {
    @last_away[Int(id)] = @game.now()
    expect truck.hours_away == before.hours_away + 1
  } else if @game.now() < @last_away[Int(id)] + carrier.home_hours {
    expect truck.hours_away == before.hours_away
  } else {
    expect truck.hours_away == 0
  }

  is_home = truck.stage is none and truck.place.is_in(carrier.home)
  expect truck.is_on_home_time == (is_home and truck.hours_away >= carrier.tour_hours)
}

// A load is accepted at no less than its price, and is then only given up with cause.
fn Auditor.follow_deals(edit self, report: Report, earlier: Simulation) {
  for booking in report.acceptances {
    quote = quote_in(earlier, booking.load, booking.carrier)
    truck = earlier.truck(booking.carrier)
    expect booking.pay >= quote.asking >= quote.running_cost
    expect truck.next_load is none
    expect report.acceptances.count(each => each.carrier == booking.carrier) == 1

    is_ahead = truck.free_at == quote.starts_at
    deal = Deal { pay: booking.pay, quote, is_ahead, hours_away: truck.hours_away }
    if is_ahead and truck.free_in is some(city) {
      expect quote.running_cost == @running_cost(booking, Place.in_city(city))
      expect quote.switching == 0
    } else {
      expect quote.starts_at == earlier.now()
      expect quote.running_cost == @running_cost(booking, truck.place)
      if truck.load is some(held) and not @has_fallen_due(earlier, held, booking.carrier) {
        expect deal.gain() >= @deals[held].gain() + @scenario.carriers[Int(booking.carrier)].loyalty
      }
    }

    @deals[booking.load] = deal
  }

  for gone in report.abandonments { expect @has_cause(gone, report, earlier) }
  for load, booking in @bookings {
    @deals[load].hours_away = min(@deals[load].hours_away, @game.truck(booking.carrier).hours_away)
    @check_switching(booking)
  }
}

// An offer that nobody took has been refused by every carrier that it's for, with the true reason.
fn Auditor.follow_refusals(edit self, report: Report, earlier: Simulation) {
  for refusal in report.refusals {
    expect earlier.status(refusal.load) is :offered(offer) and is_for(offer, refusal.carrier)
    expect @reasons.put((refusal.load, refusal.carrier), refusal.reason) != refusal.reason
  }

  for index in 0..@loads.size {
    :offered(offer) = earlier.status(LoadId(index)) else continue
    if report.acceptances.any(each => each.load == offer.load) { continue }
    for carrier in @carriers() {
      if is_for(offer, carrier) { @check_refusal(offer, carrier, report, earlier) }
    }
  }
}

// A carrier shuns just the loads that it chose to leave. It quotes any other as it would a new one.
fn Auditor.follow_bars(edit self, report: Report) {
  for gone in report.abandonments {
    if gone.reason != :earlier_load { @barred.add((gone.load, gone.carrier)) }
  }

  var trial = copy @game
  for index, load in @loads {
    id = LoadId(index)
    if not @game.status(id).needs_carrier() { continue }
    twin = if load.freight.pickup.closes < @game.now() { id } else { trial.post(load) }
    for carrier in @carriers() {
      verdict = @game.quote(id, carrier)
      expect (verdict == :refuses(:abandoned_before)) == @barred.has((id, carrier))
      expect @barred.has((id, carrier)) or verdict == trial.quote(twin, carrier)
    }
  }
}

fn is_for(offer: Offer, carrier: CarrierId) -> Bool { offer.to is none or offer.to == carrier }

fn Auditor.check_refusal(
  self,
  offer: Offer,
  carrier: CarrierId,
  report: Report,
  earlier: Simulation,
) {
  given = @reasons.get((offer.load, carrier))
  match earlier.quote(offer.load, carrier) {
    :refuses(reason) => expect given == reason
    :asks(quote) if offer.pay < quote.asking => {
      expect given == quote.objection(offer.pay)
      @check_blame(offer, carrier, quote, given)
    }
    :asks(quote) => {
      expect given == :better_load
      if report.acceptances.first_where(each => each.carrier == carrier) is some(taken) {
        expect taken.pay - @deals[taken.load].quote.asking >= offer.pay - quote.asking
      } else {
        expect @has_taken_rivals_load(carrier)
      }
    }
  }
}

// The pay is only blamed if it falls short of the haul itself, with no empty miles or other extras.
fn Auditor.check_blame(self, offer: Offer, carrier: CarrierId, quote: Quote, given: Reason?) {
  at_the_door = Place.in_city(@loads[Int(offer.load)].freight.pickup.city)
  loaded_cost = @running_cost(Booking { load: offer.load, carrier, pay: offer.pay }, at_the_door)
  discounted = quote.haul + min(quote.reload, 0) + min(quote.home, 0)
  if offer.pay < max(discounted, loaded_cost) {
    expect given == :low_pay
  } else if offer.pay < quote.running_cost {
    expect given == :empty_miles
  } else {
    expect given != :low_pay
  }
}

// Another broker's load isn't reported.
fn Auditor.has_taken_rivals_load(self, carrier: CarrierId) -> Bool {
  truck = @game.truck(carrier)
  truck.load is none and truck.stage is not none
}

fn Auditor.has_cause(self, gone: Abandonment, report: Report, earlier: Simulation) -> Bool {
  truck = @game.truck(gone.carrier)
  (load, carrier) = (@loads[Int(gone.load)], @scenario.carriers[Int(gone.carrier)])
  match gone.reason {
    :better_load if earlier.truck(gone.carrier).next_load is not none => false
    :better_load => @has_taken_rivals_load(gone.carrier)
      or report.acceptances.any(each => each.carrier == gone.carrier and each.load != gone.load)
    :held_at_dock => load.pickup_delay > carrier.patience
      and truck.duty == :at_dock
      and truck.place.is_in(load.freight.pickup.city)
    // It's really free to go home, and didn't only become so by giving a load back in this report.
    :wants_home => @has_fallen_due(@game, gone.load, gone.carrier)
      and truck.stage is none
      and truck.next_load is none
      and not report.abandonments.any(
        each => each.carrier == gone.carrier and each.reason == :earlier_load
      )
    :earlier_load => @has_had_setback(gone, report, earlier)
    else => false
  }
}

// Whether the carrier's other load has just been abandoned or postponed, or is at a dock and has a
// delay.
fn Auditor.has_had_setback(self, gone: Abandonment, report: Report, earlier: Simulation) -> Bool {
  present = earlier.truck(gone.carrier).load else return false
  if present == gone.load { return false }
  load = @loads[Int(present)]
  report.abandonments.any(each => each.load == present)
    or @just_postponed.has(present)
    or (@game.truck(gone.carrier).duty == :at_dock and load.pickup_delay + load.delivery_delay > 0)
}

// Checks what it would take for any load, the trainee's or another broker's, to win a truck.
fn Auditor.check_switching(self, booking: Booking) {
  truck = @game.truck(booking.carrier)
  if truck.stage != :to_pickup or truck.load != booking.load { return }

  // A twin of the load, in a copy of the game, shows what the carrier makes of it now. Its pickup
  // closes too soon for it to be a next load.
  free_at = truck.free_at else panic("it has a load")
  var trial = copy @game, load = @loads[Int(booking.load)]
  load.freight.pickup.closes = min(load.freight.pickup.closes, free_at - 1)
  twin = trial.post(load)
  if truck.next_load is not none {
    expect trial.quote(twin, booking.carrier) == :refuses(:busy)
    return
  }

  quote = quote_in(trial, twin, booking.carrier)
  expect quote.asking > booking.pay  // The same load at the same pay is no better.

  gain_now = gain_from(booking.pay, quote)
  better_gain = max(gain_now, @deals[booking.load].gain())
  counts_for = quote.switching - max(@scenario.carriers[Int(booking.carrier)].loyalty, 0.01)
  if @has_fallen_due(@game, booking.load, booking.carrier) {
    expect gain_now <= counts_for <= better_gain
  } else {
    expect counts_for == better_gain
  }
}

// Only a load that was booked ahead or postponed can be loaded later than its price allowed for.
fn Auditor.has_fallen_due(self, game: Simulation, load: LoadId, carrier: CarrierId) -> Bool {
  tour_hours = @scenario.carriers[Int(carrier)].tour_hours
  deal = @deals[load]
  (deal.is_ahead or deal.is_postponed)
    and deal.hours_away < tour_hours <= game.truck(carrier).hours_away
}

fn quote_in(game: Simulation, load: LoadId, carrier: CarrierId) -> Quote {
  :asks(quote) = game.quote(load, carrier) else panic("it has accepted such a load")
  quote
}

fn gain_from(pay: Usd, quote: Quote) -> Usd { pay - (quote.asking - quote.switching) }
