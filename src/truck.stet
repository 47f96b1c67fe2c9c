// One carrier's truck: what it would ask for a load, and how it spends each hour.

part truck/ahead, truck/home, truck/postponing
part claims/ahead, claims/driving, claims/foresight, claims/holding, claims/home
part claims/postponing, claims/weighing, proofs/truck

import ./board { Booking, Load }
import ./carrier { Carrier }
import ./forecast {
  DryRun, Highways, Schedule, forecast, is_workable, planned_hours, planned_loading,
  would_be_on_time,
}
import ./freight { Appointment, Freight, can_haul, fits }
import ./market { City, LikelyLoad, likely_loads }
import ./pricing { Outlook, Quote, Reason, charge_for_being_due, is_due_by_loading, quote }
import ./rest { Duty, Logbook, RestRules, may_drive, repeated }
import ./roads { Place }
import ./timetable { after_call, is_on_time, never_slower, slowest_run, until_docked }
import ./units { CityId, Hours, LoadId, Usd }

// The first two stages include any wait for the appointment to open.
pub type Stage = to_pickup | to_delivery | loading | unloading

// A load that a carrier has agreed to haul.
pub data Trip {
  // It's none if the load is another broker's.
  booking: Booking?,
  pay: Usd,
  freight: Freight,
  pickup_delay: Hours = 0,
  delivery_delay: Hours = 0,
  // These two are filled in as the carrier weighs the offer and accepts it.
  gain_when_accepted: Usd = 0,
  falling_due: FallingDue = :possible,
  stage: Stage = :to_pickup,
  hours_at_dock: Int = 0,
  hours_late: Int = 0,
}

// What a truck finished in an hour.
pub type Progress = nothing | loaded | unloaded(Int)

pub type Verdict = asks(Quote) | refuses(Reason)

pub type Truck {
  pub readonly carrier: Carrier,
  pub readonly place: Place,
  pub readonly logbook: Logbook,
  pub readonly last_duty: Duty = :off,
  pub readonly trip: Trip? = none,
  // A load that it has booked for when it's free.
  pub readonly next: Trip? = none,
  pub readonly hours_away: Int,
  // The carrier's next likely load from each city. It's shared, so that a truck is cheap to copy.
  likely: Frozen<List<LikelyLoad?>>,
  // How many of the latest hours, in a row, it has spent at home with no load.
  pub readonly hours_at_home: Int = 0,
}
  claim @hours_away >= 0
  // **Time off.** A driver who's due always has some of it left to take.
  claim @hours_away == 0 or @hours_at_home < @carrier.home_hours
  // **Next load.** It's the trainee's, and nothing has yet been done about it.
  claim if @next is some(next) {
    next.booking is not none and next.stage == :to_pickup and next.hours_at_dock == 0
  }
  // **Rest.** A truck only moves in an hour that's logged as driving.
  claim every pub method except [pass_hour] {
    @place == old @place and identical(@logbook, old @logbook)
  }
  // **Cause.** Only the passing of an hour can make a carrier fall due home.
  claim every pub method except [pass_hour] { @hours_away == old @hours_away }
  // **Time off.** Nor does anything else add to a wait at home.
  claim every pub method except [pass_hour] { @hours_at_home == old @hours_at_home }
  // **Next load.** Nothing else books one, changes one or loses one.
  claim every pub method except [book_ahead, give_back_next, reschedule, start_next] {
    @next == old @next
  }

pub fn Truck.new(carrier: Carrier, cities: [City], highways: Highways, rules: RestRules) -> Truck {
  Truck {
    carrier,
    place: Place.in_city(carrier.starts_in),
    logbook: Logbook.new(rules),
    likely: Frozen.of(likely_loads(carrier, cities, highways, rules)),
    hours_away: carrier.starting_hours_away,
  }
}

// Its present load, if that's the trainee's.
pub fn Truck.booking(self) -> Booking? { (try @trip).booking }

pub fn Truck.is_loaded(self) -> Bool { @trip?.stage is some(:to_delivery | :unloading) }

// Returns what the carrier would ask to set out for some freight now, or why it can't at any price.
pub fn Truck.weigh(self, highways: Highways, now: Int, freight: Freight) -> Verdict {
  proved require @is_at(highways, now)
  claim if result is :asks(quote) {
    @may_accept(highways, now, freight, quote.asking) and not @is_loaded()
  }

  // It names a price for all freight that it's free to take, and can.
  claim (result is :asks(_))
    == (fits(freight, @carrier.rig)
      and would_be_on_time(highways, @place, @logbook, freight)
      and @trip?.stage is none | some(:to_pickup)
      and @next is none
      and not @is_on_home_time())

  // A load that pays the asking price gains the carrier at least `switching`.
  claim if result is :asks(quote) {
    @price(highways, now, freight) is :asks(plain)
      and quote.asking == plain.asking + quote.switching
      and quote == Quote { ..plain, asking: quote.asking, switching: quote.switching }
      and quote.adds_up()
      and @has_costed(highways, freight, quote)
      and quote.switching >= 0
      and (@trip is not none or quote.switching == 0)
      and quote.starts_at == now
  }

  claim if result is :asks(quote) { @may_switch_for(highways, now, quote.switching) }

  if not can_haul(@carrier.rig.trailer, freight.needs) { return :refuses(:wrong_trailer) }
  if freight.pounds > @carrier.rig.max_pounds { return :refuses(:too_heavy) }
  if @next is not none { return :refuses(:busy) }
  if @trip is some(trip) and trip.stage != :to_pickup { return :refuses(:busy) }
  if @is_on_home_time() { return :refuses(:home_time) }

  match @price(highways, now, freight) {
    :refuses(reason) => :refuses(reason)
    :asks(quote) => :asks(quote.with_switching(@cost_of_switching(highways, now)))
  }
}

// What the carrier would ask for some freight now, leaving aside any load that it has.
fn Truck.price(self, highways: Highways, now: Int, freight: Freight) -> Verdict {
  match forecast(highways, now, @place, @logbook, freight) {
    :misses_pickup => :refuses(:misses_pickup)
    :misses_delivery => :refuses(:misses_delivery)
    :needs_rest => :refuses(:needs_rest)
    :on_time(schedule) => :asks(@quote_for(highways, now, freight, schedule))
  }
}

fn Truck.quote_for(
  self,
  highways: Highways,
  now: Int,
  freight: Freight,
  schedule: Schedule,
) -> Quote {
  quote(@carrier, @outlook(highways, freight), now, schedule, highways, @logbook.rules)
}

fn Truck.outlook(self, highways: Highways, freight: Freight) -> Outlook {
  claim highways.atlas.has(@carrier.home) and result.hours_away == @hours_away

  // The truck has to finish the road that it's on, whichever load it takes.
  here =
    @likely_from(@place.to)?.after_empty_run(@place.miles_left, @carrier, highways, @logbook.rules)

  Outlook {
    here,
    after: @likely_from(freight.delivery.city),
    miles_home_here: highways.atlas.miles_from(@place, @carrier.home),
    miles_home_after: highways.atlas.miles(freight.delivery.city, @carrier.home),
    hours_away: @hours_away,
  }
}

// A driver who's due won't stay anywhere for freight, so it counts on none.
fn Truck.likely_from(self, city: CityId) -> LikelyLoad? {
  if @is_due_home() { none } else { @likely[Int(city)] }
}

fn Truck.cost_of_switching(self, highways: Highways, now: Int) -> Usd {
  proved require @is_at(highways, now) and @trip?.stage is none | some(:to_pickup)

  trip = @trip else return 0

  // A tie never wins the truck, even from a carrier with no loyalty.
  @held_gain(highways, now, trip) + max(@carrier.loyalty, 0.01)
}

// What the load that the carrier is on its way to pick up counts for. Its price shifts as the truck
// moves, even when all goes as agreed, so that alone never makes it count for less than it did.
fn Truck.held_gain(self, highways: Highways, now: Int, trip: Trip) -> Usd {
  proved require @is_at(highways, now) and @trip == trip and trip.stage == :to_pickup
  claim @values_at_most(highways, now, trip, result)

  :on_time(schedule) = forecast(highways, now, @place, @logbook, trip.freight) else fell_behind()
  gain_now = @quote_for(highways, now, trip.freight, schedule).gain(trip.pay)
  if not @has_fallen_due(trip) { return max(gain_now, trip.gain_when_accepted) }

  // The gain now already has this charge taken off.
  max(gain_now, trip.gain_when_accepted - @due_charge(highways, now, trip.freight, schedule))
}

fn fell_behind() -> never {
  // **On time.** No call ever gets here.
  proved require false

  panic("nothing can delay a truck before its pickup")
}

// Returns why the carrier would now rather have no load than the one that it has, if it would.
pub fn Truck.second_thoughts(self, highways: Highways, now: Int) -> Reason? {
  proved require @is_at(highways, now)
  claim if result is some(reason) { @may_abandon(highways, now, reason, none) }

  trip = try @trip
  match trip.stage {
    // A driver who holds a next load isn't going home.
    :to_pickup if @next is not none => none
    :to_pickup if @has_fallen_due(trip) and @held_gain(highways, now, trip) < -@carrier.loyalty =>
      :wants_home
    :loading if trip.hours_at_dock >= trip.freight.pickup.dock_hours + @carrier.patience =>
      :held_at_dock
    :to_pickup | :loading | :to_delivery | :unloading => none
  }
}

pub fn Truck.abandon(
  edit self,
  highways: Highways,
  now: Int,
  reason: ProofOnly<Reason>,
  instead: ProofOnly<Trip?>,
) {
  // **Cause.** This is the only way for a truck to lose its present load without delivering it.
  proved require not @is_loaded() and @may_abandon(highways, now, reason, instead)

  @trip = none
}

pub fn Truck.start(edit self, highways: Highways, now: Int, trip: Trip) {
  // **Fit, Reach** and **Cost.** This and `book_ahead` are the only ways for a truck to get a load.
  proved require @may_accept(highways, now, trip.freight, trip.pay)
  proved require @is_at(highways, now) and @trip is none and @next is none
  proved require trip.stage == :to_pickup and trip.hours_at_dock == 0
  claim @trip is some(held) and @has_accepted_as(held, trip) and @is_on_course(highways)

  // **Home.**
  claim (@trip?.falling_due == :priced_in) == @would_load_when_due(highways, trip.freight)

  proof ends_in_time(self, highways, trip)
  @trip = @as_accepted(highways, trip, setting_out: self, hour: now)
}

// Spends the hour that begins at `now`.
pub fn Truck.pass_hour(edit self, highways: Highways, now: Int) -> Progress {
  proved require @is_at(highways, now)
  claim @is_an_hour_after(old self, highways) and @is_on_course(highways)

  // **Time off.**
  claim @has_counted_time_away(old self)

  claim if @trip is some(trip) {
    old @trip is some(before)
      and trip.freight == before.freight
      and trip.pay == before.pay
      and trip.pickup_delay == before.pickup_delay
      and trip.delivery_delay == before.delivery_delay
      and trip.gain_when_accepted == before.gain_when_accepted
      and trip.falling_due == before.falling_due
      and (trip.stage != :loading or trip.hours_at_dock == before.hours_at_dock + 1)
  }

  // **On time.** Nothing that happens in the hour changes when the truck will deliver.
  claim if old @trip is some(before) {
    docks = (old self).docks_for_delivery(highways, before)
    match result {
      :unloaded(hours_late) => @has_just_unloaded(before.freight, before.delivery_delay, hours_late)
        and (hours_late == 0 or before.pickup_delay > 0)
      :loaded | :nothing => @trip is some(trip) and @docks_for_delivery(highways, trip) == docks
    }
  }

  // **Rest.** Every hour at either dock is logged as work, so no delay can pass for a rest.
  claim (@last_duty == :at_dock)
    == (result is not :nothing or @trip?.stage is some(:loading | :unloading))

  claim if result is :loaded {
    old @trip is some(before) and @has_just_loaded(before.freight, before.pickup_delay)
  }

  claim match result {
    :nothing => @is_loaded() == (old self).is_loaded()
    :loaded => @is_loaded() and not (old self).is_loaded()
    :unloaded(_) => (old self).is_loaded() and @trip is none
  }

  claim @booking() == if result is :unloaded(_) { none } else { (old self).booking() }

  var trip = @trip else {
    @head_for(highways, @goal_when_empty())
    return :nothing
  }

  is_loaded = @is_loaded()
  appointment = if is_loaded { trip.freight.delivery } else { trip.freight.pickup }
  if not @place.is_in(appointment.city) or now < appointment.opens {
    @head_for(highways, appointment.city)
    proof hour_on_road(old self, self, highways, trip, appointment)
    return :nothing
  }

  spec (log, loading) =
    (@logbook.hours, trip.freight.pickup.dock_hours + trip.pickup_delay - trip.hours_at_dock)
  prove until_docked(log, @logbook.rules, 0, appointment.opens) == log
  prove is_loaded
    or log + repeated(:at_dock, loading) == log + [:at_dock] + repeated(:at_dock, loading - 1)

  @log(:at_dock)
  progress = if is_loaded { trip.unload(now) } else { trip.load() }
  @trip = if progress is :unloaded(_) { none } else { trip }
  progress
}

fn Trip.load(edit self) -> Progress {
  @stage = :loading
  @hours_at_dock += 1
  if @hours_at_dock < @freight.pickup.dock_hours + @pickup_delay { return :nothing }

  (@stage, @hours_at_dock) = (:to_delivery, 0)
  :loaded
}

fn Trip.unload(edit self, now: Int) -> Progress {
  if @stage == :to_delivery { @hours_late = max(0, now - @freight.delivery.closes) }
  @stage = :unloading
  @hours_at_dock += 1
  if @hours_at_dock < @freight.delivery.dock_hours + @delivery_delay { return :nothing }

  :unloaded(@hours_late)
}

// An empty truck goes home and stays while it's due there, and otherwise goes to where its next
// likely load is.
fn Truck.goal_when_empty(self) -> CityId {
  if @is_due_home() { return @carrier.home }
  @likely[Int(@place.to)]?.found_in else @place.to
}

// Drives for an hour toward a city, or rests if it's there or the rules say to.
fn Truck.head_for(edit self, highways: Highways, city: CityId) {
  proved require highways.atlas.has_place(@place)
  claim if highways.atlas.has(city) and not (old @place).is_in(city) {
    highways.hours_from(@place, city)
      == highways.hours_from(old @place, city) - if @last_duty == :driving { 1 } else { 0 }
  }

  duty: Duty = if @place.is_in(city) { :off } else { @logbook.duty_on_road() }
  @log(duty)
  if duty == :driving { @place = highways.atlas.drive(@place, city, highways.speed) }
}

fn Truck.log(edit self, duty: Duty) {
  proved require duty != :driving or @logbook.driving_left() > 0
  claim @logbook.hours == old @logbook.hours + [duty]

  @logbook.record(duty)
  @last_duty = duty
  @count_time_away(duty)
}
