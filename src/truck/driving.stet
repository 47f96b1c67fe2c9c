// How a truck spends an hour, on the road or at a dock.

part of truck

// What a truck finished in an hour.
pub type Progress = nothing | loaded | unloaded(Int)

// Spends the hour that begins at `now`.
pub fn Truck.pass_hour(edit self, highways: Highways, now: Int) -> Progress {
  proved require @is_at(highways, now)
  claim @is_an_hour_after(old self, highways) and @is_on_course(highways)

  // **Time off.**
  claim @has_counted_time_away(old self)

  claim if @trip is some(trip) {
    old @trip is some(before)
      and trip.freight == before.freight
      and trip.pay == before.pay
      and trip.pickup_delay == before.pickup_delay
      and trip.delivery_delay == before.delivery_delay
      and trip.gain_when_accepted == before.gain_when_accepted
      and trip.falling_due == before.falling_due
      and (trip.stage != :loading or trip.hours_at_dock == before.hours_at_dock + 1)
  }

  // **Reach.** Nothing that happens in the hour changes when the truck will deliver.
  claim if old @trip is some(before) {
    docks = (old self).docks_for_delivery(highways, before)
    match result {
      :unloaded(hours_late) => @has_just_unloaded(before.freight, before.delivery_delay, hours_late)
        and (hours_late == 0 or before.pickup_delay > 0)
      :loaded | :nothing => @trip is some(trip) and @docks_for_delivery(highways, trip) == docks
    }
  }

  // **Rest.** Every hour at either dock is logged as work, so no delay can pass for a rest.
  claim (@last_duty == :at_dock)
    == (result is not :nothing or @trip?.stage is some(:loading | :unloading))

  claim if result is :loaded {
    old @trip is some(before) and @has_just_loaded(before.freight, before.pickup_delay)
  }

  claim match result {
    :nothing => @is_loaded() == (old self).is_loaded()
    :loaded => @is_loaded() and not (old self).is_loaded()
    :unloaded(_) => (old self).is_loaded() and @trip is none
  }

  claim @booking() == if result is :unloaded(_) { none } else { (old self).booking() }

  var trip = @trip else {
    @head_for(highways, @goal_when_empty())
    return :nothing
  }

  is_loaded = @is_loaded()
  appointment = if is_loaded { trip.freight.delivery } else { trip.freight.pickup }
  if not @place.is_in(appointment.city) or now < appointment.opens {
    @head_for(highways, appointment.city)
    proof hour_on_road(old self, self, highways, trip, appointment)
    return :nothing
  }

  spec (log, loading) =
    (@logbook.hours, trip.freight.pickup.dock_hours + trip.pickup_delay - trip.hours_at_dock)
  prove until_docked(log, @logbook.rules, 0, appointment.opens) == log
  prove is_loaded
    or log + repeated(:at_dock, loading) == log + [:at_dock] + repeated(:at_dock, loading - 1)

  @log(:at_dock)
  progress = if is_loaded { trip.unload(now) } else { trip.load() }
  @trip = if progress is :unloaded(_) { none } else { trip }
  progress
}

fn Trip.load(edit self) -> Progress {
  @stage = :loading
  @hours_at_dock += 1
  if @hours_at_dock < @freight.pickup.dock_hours + @pickup_delay { return :nothing }

  (@stage, @hours_at_dock) = (:to_delivery, 0)
  :loaded
}

fn Trip.unload(edit self, now: Int) -> Progress {
  if @stage == :to_delivery { @hours_late = max(0, now - @freight.delivery.closes) }
  @stage = :unloading
  @hours_at_dock += 1
  if @hours_at_dock < @freight.delivery.dock_hours + @delivery_delay { return :nothing }

  :unloaded(@hours_late)
}

// An empty truck goes home and stays while it's due there, and otherwise goes to where its next
// likely load is.
fn Truck.goal_when_empty(self) -> CityId {
  if @is_due_home() { return @carrier.home }
  @likely[Int(@place.to)]?.found_in else @place.to
}

// Drives for an hour toward a city, or rests if it's there or the rules say to.
fn Truck.head_for(edit self, highways: Highways, city: CityId) {
  proved require highways.atlas.has_place(@place)
  claim if highways.atlas.has(city) and not (old @place).is_in(city) {
    highways.hours_from(@place, city)
      == highways.hours_from(old @place, city) - if @last_duty == :driving { 1 } else { 0 }
  }

  duty: Duty = if @place.is_in(city) { :off } else { @logbook.duty_on_road() }
  @log(duty)
  if duty == :driving { @place = highways.atlas.drive(@place, city, highways.speed) }
}

fn Truck.log(edit self, duty: Duty) {
  proved require duty != :driving or @logbook.driving_left() > 0
  claim @logbook.hours == old @logbook.hours + [duty]

  @logbook.record(duty)
  @last_duty = duty
  @count_time_away(duty)
}
