// Simulates independent carriers that weigh a freight broker's offers, an hour at a time.

part src/hour/answering, src/hour/moving, src/hour/reconsidering
part src/claims/answering, src/claims/game, src/claims/reports

import random
import ./src/board { Board, Booking, Books, Delivery, Load, Offer, Status }
import ./src/forecast { Highways }
import ./src/freight { Freight }
import ./src/market { City }
import ./src/pricing { Reason }
import ./src/problem { Problem }
import ./src/rest { Duty }
import ./src/roads { Atlas, Place }
import ./src/scenario { Scenario }
import ./src/truck { Free, Stage, Trip, Truck, Verdict, asking_price_is_enough, latest_delivery }
import ./src/units { CarrierId, CityId, LoadId, Period, Price, Usd }

pub data Refusal { load: LoadId, carrier: CarrierId, reason: Reason }

// A load that a carrier accepted and then gave up. It's open again, and needs a new offer. If its
// pickup has closed, it has to be postponed first, or the next report has it as missed.
pub data Abandonment { load: LoadId, carrier: CarrierId, reason: Reason }

// What happened to the trainee's loads in one hour.
pub data Report {
  acceptances: List<Booking> = [],
  // A carrier's refusal of an offer is only repeated if its reason has changed.
  refusals: List<Refusal> = [],
  // A load that's in both this and `acceptances` was accepted first.
  abandonments: List<Abandonment> = [],
  // The loads that are now on board.
  pickups: List<Booking> = [],
  // The loads that were unloaded and paid for, whether late or on time.
  deliveries: List<Delivery> = [],
  // The loads that have no carrier, and whose pickups have closed. None is in `abandonments`.
  missed: List<LoadId> = [],
  // The broker's margin since the game began.
  margin: Usd = 0,
}

// What a screen needs to show a truck.
pub data TruckView {
  place: Place,
  // How the driver spent the last hour.
  duty: Duty,
  // How many hours in a row the driver could drive now.
  driving_left: Int,
  // How far along its trip it is. It's none if it has no load.
  stage: Stage?,
  // Its present load, if that's the trainee's.
  load: LoadId?,
  // The load that it has booked for when it's free.
  next_load: LoadId?,
  // When it expects to be done with its present load, and with any time off that's due where that
  // leaves it. It's none if it has no load and isn't on home time.
  free_at: Int?,
  // Where it will be then.
  free_in: CityId?,
  // The hours that it has spent away, or with a present load, since it last took its `home_hours`.
  hours_away: Int,
  // Whether it's at home with no present load and due there, and so can only book ahead.
  is_on_home_time: Bool,
}

// A game in progress.
pub type Simulation {
  cities: List<City>,
  highways: Highways,
  trucks: List<Truck>,
  board: Board,
  rng: random.Rng,
  hour: Int = 0,
  // For each standing offer, the last reason that each carrier gave for refusing it.
  reasons: Map<LoadId, List<Reason?>> = Map(),
  // The loads that each carrier chose to abandon, and won't come back to.
  barred: Set<(LoadId, CarrierId)> = Set(),
}
  // **One carrier.** A truck only has loads that the board has booked to it, and each just once.
  claim every index, truck in @trucks {
    if truck.trip is some(trip) { is_booked_to(@board, trip, CarrierId(index)) }
  }
  claim every index, truck in @trucks {
    if truck.next is some(next) {
      is_booked_to(@board, next, CarrierId(index)) and next.booking != truck.booking()
    }
  }
  // **One ending.** A booked load is never forgotten by its truck.
  claim every index, status in @board.statuses {
    if status is :booked(booking) {
      booking.load == LoadId(index)
        and @trucks.get(Int(booking.carrier)) is some(truck)
        and (truck.booking() == booking or truck.next_booking() == booking)
    }
  }
  // **Reach.** A truck is on course for both appointments, unless its pickup has a delay.
  claim every truck in @trucks { truck.is_at(@highways, @hour) }
  // **One ending.** No truck has a load past an hour that was fixed when the load was posted, or
  // last postponed.
  claim every truck in @trucks {
    if truck.trip is some(trip) {
      @hour < latest_delivery(trip, @highways, truck.logbook.rules)
    }
  }
  // **Reach.** A load is only ever late because its pickup held the truck.
  claim every index, status in @board.statuses {
    if status is :delivered(delivery) {
      delivery.hours_late == 0 or @board.loads[index].pickup_delay > 0
    }
  }
  // **Reported.** A load stays as it was posted, unless it's postponed.
  claim every method except [postpone] { (old @board.loads).is_prefix_of(@board.loads) }
  // The map, the speed and the carriers are the scenario's for the whole game.
  claim every method { @keeps_scenario_of(old self) }
  // **Paid once** and **Rest.** Only `advance` pays anyone or moves a truck.
  claim every pub method except [advance] {
    @board.books == old @board.books and @hour == old @hour
  }
  claim every pub method except [advance, postpone] { identical(@trucks, old @trucks) }
  // **Postponing.** One that's turned down changes nothing, and the same goes for every other call.
  claim every pub method except [advance] { succeeds or identical(self, old self) }

// Starts a game at hour 0, with every truck empty and every driver rested.
export fn Simulation.new(scenario: Scenario) -> Simulation fails Problem {
  claim if succeeds {
    result.highways.atlas.is_map_of(scenario.roads)
      and result.highways.speed == scenario.speed
      and result.trucks.size == scenario.carriers.size
      and every index, truck in result.trucks {
        truck.carrier == scenario.carriers[index]
          and truck.logbook.rules == scenario.rules
          and truck.place.is_in(truck.carrier.starts_in)
          and truck.hours_away == truck.carrier.starting_hours_away
          and truck.hours_at_home == 0
      }
  }

  if scenario.unknown_city() is some(city) { fail :unknown_city(city) }
  atlas = Atlas.new(scenario.cities.size, scenario.roads)
  highways = Highways { atlas, speed: scenario.speed }
  trucks = scenario.carriers.map(each => Truck.new(each, scenario.cities, highways, scenario.rules))
  Simulation {
    cities: scenario.cities,
    highways,
    trucks,
    board: Board.new(),
    rng: random.new(scenario.seed),
  }
}

// Takes on a customer's load. Carriers don't see it until it's offered.
export fn Simulation.post(edit self, load: Load) -> LoadId fails Problem {
  claim fails
    == (not @highways.atlas.has(load.freight.pickup.city)
      or not @highways.atlas.has(load.freight.delivery.city)
      or load.freight.pickup.closes < @hour)
  claim if succeeds {
    Int(result) == old @board.loads.size
      and @board.loads == old @board.loads + [load]
      and @board.statuses == old @board.statuses + [:open]
  }

  @check_city(load.freight.pickup.city)
  @check_city(load.freight.delivery.city)
  if load.freight.pickup.closes < @hour { fail :pickup_closed }
  @board.post(load)
}

// Offers a load to one carrier, or to all of them if `to` is none. They weigh it every hour, until
// one accepts, the pickup closes, or it's withdrawn or replaced by another offer.
export fn Simulation.offer(edit self, load: LoadId, pay: Price, to: CarrierId?) fails Problem {
  claim succeeds
    == (status_on(old @board, load).needs_carrier()
      and if to is some(carrier) { 0 <= Int(carrier) < @trucks.size })
  claim if succeeds {
    @board.statuses
      == (old @board.statuses).with_item_at(Int(load), :offered(Offer { load, pay, to }))
  }

  if not @status(load).needs_carrier() { fail :not_open(load) }
  if to is some(carrier) { @check_carrier(carrier) }
  @board.offer(Offer { load, pay, to })
  @forget_refusals(load)
}

// Takes back a load's offer, if it has one. That's too late once a carrier has accepted it.
export fn Simulation.withdraw(edit self, load: LoadId) fails Problem {
  claim succeeds == status_on(old @board, load).needs_carrier()
  claim if succeeds {
    @board.statuses == (old @board.statuses).with_item_at(Int(load), :open)
  }

  if not @status(load).needs_carrier() { fail :not_open(load) }
  @board.reopen(load)
  @forget_refusals(load)
}

// Makes both of a load's appointments open and close some hours later, if loading hasn't begun. A
// booking keeps its carrier and its pay. An offer still stands, and its refusals are reported
// afresh.
export fn Simulation.postpone(edit self, load: LoadId, hours: Period) fails Problem {
  claim succeeds == (old self).may_postpone(load, hours)

  // **Postponing.** The load's times change, on the board and in its truck, and nothing else does.
  claim @board.statuses == old @board.statuses and identical(@barred, old @barred)
  claim if succeeds {
    (was, freight) = ((old @board).load(load), @board.load(load).freight)
    freight.is_later_by(hours, was.freight)
      and @board.loads == (old @board.loads).with_item_at(Int(load), Load { ..was, freight })
      and every index, truck in @trucks {
        identical(truck, (old @trucks[index]).with_freight(load, freight))
      }
  }

  // **Next load.** Its own postponement never makes one fall through.
  claim every index, before in old @trucks {
    if before.booking()?.load != load and before.has_next_in_hand(@highways) {
      @trucks[index].has_next_in_hand(@highways)
    }
  }

  if not @awaits_loading(load) { fail :too_late(load) }
  freight = @board.load(load).freight.postponed(hours) else fail :past_last_hour

  if @board.status(load) is :booked(booking) {
    edit truck = @trucks[Int(booking.carrier)]
    if truck.would_be_made_late(@highways, @hour, load, freight) { fail :would_be_late(load) }
    truck.reschedule(@highways, load, freight)
  }

  @board.reschedule(load, freight)
  @forget_refusals(load)
}

fn Simulation.awaits_loading(self, load: LoadId) -> Bool fails Problem {
  match @status(load) {
    :open | :offered(_) => true
    :booked(booking) => not @trucks[Int(booking.carrier)].has_begun_loading(load)
    :delivered(_) | :missed => false
  }
}

// Runs one hour. The carriers answer the standing offers, then drive, work or rest, and then
// think again about any load that isn't yet on board. One that's now free takes up its next load.
export fn Simulation.advance(edit self) -> Report {
  // **One carrier.**
  claim every one, truck in @trucks {
    every other, rival in @trucks {
      every load: LoadId {
        if truck.holds(load) and rival.holds(load) { one == other }
      }
    }
  }

  // **Reported.** The report has every change to the board, once, and nothing else.
  claim every id: LoadId {
    result.replay(id, status_on(old @board, id)) == some(status_on(@board, id))
  }

  // **Reported** and **Postponing.** It has each pickup and delivery once, and the truck was there
  // at the right time, as last postponed.
  claim result.has_all_freight(@board.loads, @trucks, old @trucks)

  // **Paid once.** The report has each payment once, and nothing else.
  claim has_paid_just(@board, old @board, result.deliveries)
  claim result.margin == @board.books.margin

  // **One ending.** A load can't wait for a carrier once its pickup has closed, unless it has just
  // been abandoned.
  claim every index, status in @board.statuses {
    if status is :open | :offered(_) {
      @hour <= @board.loads[index].freight.pickup.closes
        or result.abandonments.any(gone => gone.load == LoadId(index))
    }
  }

  // **One ending.** That only lasts for one report, since nobody takes a load after closing.
  claim every index, status in old @board.statuses {
    if status is :open | :offered(_) and @board.loads[index].freight.pickup.closes < old @hour {
      @board.statuses[index] == :missed
    }
  }

  // **One ending.** Nor is it given up while a truck could still dock for it.
  claim every id in result.missed {
    @board.loads.get(Int(id)) is some(load) and load.freight.pickup.closes < @hour
  }

  // **One ending.** The trainee has a turn to save a load that's abandoned, for any reason.
  claim every gone in result.abandonments { status_on(@board, gone.load) == :open }

  // **Next load.** No report leaves one with a carrier that expects to be late for it, or with one
  // that could have taken it up.
  claim every truck in @trucks { truck.has_next_in_hand(@highways) }

  // **Rest.** Each truck logs one hour, and stays where it is unless that's an hour of driving. It
  // covers no more miles than the speed.
  claim @hour == old @hour + 1 and @trucks.size == old @trucks.size
  claim every index, truck in @trucks { truck.is_an_hour_after(old @trucks[index], @highways) }

  var report = Report {}
  @answer_offers(edit report)
  @move_trucks(edit report)
  @reconsider(edit report)

  prove (old self).is_before_closing(report.acceptances)

  report.missed = @board.expire(@hour, spared: Set.of(report.abandonments.map(gone => gone.load)))
  for load in report.missed { @forget_refusals(load) }
  report.margin = @board.books.margin
  report
}

// The number of hours that have been run.
export fn Simulation.now(self) -> Int { @hour }

export fn Simulation.books(self) -> Books { @board.books }

export fn Simulation.status(self, load: LoadId) -> Status fails Problem {
  if not @board.has(load) { fail :unknown_load(load) }
  @board.status(load)
}

export fn Simulation.truck(self, carrier: CarrierId) -> TruckView fails Problem {
  @check_carrier(carrier)
  truck = @trucks[Int(carrier)]
  free = truck.when_free(@highways, @hour)
  TruckView {
    place: truck.place,
    duty: truck.last_duty,
    driving_left: truck.logbook.driving_left(),
    stage: truck.trip?.stage,
    load: truck.booking()?.load,
    next_load: truck.next_booking()?.load,
    free_at: free?.hour,
    free_in: free?.truck.place.to,
    hours_away: truck.hours_away,
    is_on_home_time: truck.is_on_home_time(),
  }
}

// Returns what a carrier would ask for a load this hour, or why it wouldn't take it at any price.
// A real broker can't see this, so it's for hints and debriefs.
export fn Simulation.quote(self, load: LoadId, carrier: CarrierId) -> Verdict fails Problem {
  if not @status(load).needs_carrier() { fail :not_open(load) }
  @check_carrier(carrier)
  free = @trucks[Int(carrier)].when_free(@highways, @hour)
  @weigh(carrier, free, load).verdict
}

// The length of the shortest route between two cities.
export fn Simulation.miles(self, from: CityId, to: CityId) -> Int fails Problem {
  @check_city(from)
  @check_city(to)
  @highways.atlas.miles(from, to)
}

fn Simulation.check_city(self, city: CityId) fails Problem {
  if not @highways.atlas.has(city) { fail :unknown_city(city) }
}

fn Simulation.check_carrier(self, carrier: CarrierId) fails Problem {
  if not 0 <= Int(carrier) < @trucks.size { fail :unknown_carrier(carrier) }
}
