// What the claims say of a game's state, and of what each call or step leaves alone.

part of truckers

// Whether a trip is just what the board has booked to a carrier, if it's the trainee's.
spec fn is_booked_to(board: Board, trip: Trip, carrier: CarrierId) -> Bool {
  booking = trip.booking else return true
  booking.carrier == carrier
    and booking.pay == trip.pay
    and board.has(booking.load)
    and board.status(booking.load) == :booked(booking)
    and trip.is_for(board.load(booking.load))
}

spec fn Simulation.may_postpone(self, load: LoadId, hours: Period) -> Bool {
  if status_on(@board, load) is :delivered(_) | :missed { return false }
  freight = @board.load(load).freight.postponed(hours) else return false
  every truck in @trucks {
    if truck.holds(load) {
      (truck.next_booking()?.load == load or truck.trip?.stage == :to_pickup)
        and not truck.loses_reach_of(@highways, load, freight)
    }
  }
}

spec fn Simulation.keeps_scenario_of(self, before: Simulation) -> Bool {
  identical(@highways, before.highways)
    and @trucks.size == before.trucks.size
    and every index, truck in @trucks {
      truck.carrier == before.trucks[index].carrier
        and truck.logbook.rules == before.trucks[index].logbook.rules
    }
}

// Whether no truck has moved, logged an hour, loaded or unloaded, and no load has been paid for.
spec fn Simulation.stands_as(self, before: Simulation) -> Bool {
  @hour == before.hour
    and @trucks.size == before.trucks.size
    and (every index, truck in @trucks {
      truck.place == before.trucks[index].place
        and identical(truck.logbook, before.trucks[index].logbook)
        and truck.on_board() == before.trucks[index].on_board()
    })
    and @board.keeps_payments_of(before.board)
    and every load: LoadId { @board.times_paid(load) == before.board.times_paid(load) }
}

spec fn Simulation.keeps_other_trucks_of(self, before: Simulation, carrier: CarrierId) -> Bool {
  @trucks.size == before.trucks.size and every index, truck in @trucks {
    index == Int(carrier) or identical(truck, before.trucks[index])
  }
}

// Whether a truck could still dock for each of these loads.
spec fn Simulation.is_before_closing(self, bookings: [Booking]) -> Bool {
  every booking in bookings {
    @board.loads.get(Int(booking.load)) is some(load) and @hour <= load.freight.pickup.closes
  }
}
