// What the claims say of a report: that a game which follows it knows all that happened.

part of truckers

// A load's status after a report's events. It's none if they repeat, or couldn't have happened.
spec fn Report.replay(self, id: LoadId, before: Status) -> Status? {
  opaque

  accepted = @acceptances.filter(each => each.load == id)
  abandoned = @abandonments.filter(each => each.load == id)
  delivered = @deliveries.filter(each => each.load == id)
  missed = @missed.count(each => each == id)
  if accepted.size > 1 or abandoned.size > 1 or delivered.size > 1 or missed > 1 { return none }

  var status = before
  if accepted.first() is some(booking) {
    :offered(offer) = status else return none
    if booking.pay != offer.pay { return none }
    if offer.to is some(carrier) and carrier != booking.carrier { return none }
    status = :booked(booking)
  }

  if abandoned.first() is some(gone) {
    :booked(booking) = status else return none
    if gone.carrier != booking.carrier { return none }
    status = :open
  }

  if delivered.first() is some(delivery) {
    :booked(booking) = status else return none
    if delivery.carrier != booking.carrier or delivery.carrier_pay != booking.pay { return none }
    status = :delivered(delivery)
  }

  if missed == 0 { status } else if status is :open | :offered(_) { :missed } else { none }
}

// Nothing can happen to a load that doesn't exist, just as to one that has been missed.
spec fn status_on(board: Board, id: LoadId) -> Status { board.statuses.get(Int(id)) else :missed }

// Whether a report that was true of the board as it was, since any start, is now true of this one.
spec fn Report.keeps_up(self, board: Board, earlier: Report, was: Board) -> Bool {
  every id: LoadId {
    every start: Status {
      if earlier.replay(id, start) == some(status_on(was, id)) {
        @replay(id, start) == some(status_on(board, id))
      }
    }
  }
}

// Whether the pickups and deliveries are all the freight that went on and off the trailers, and
// each was at its own dock and time. `before` is the trucks an hour earlier.
spec fn Report.has_all_freight(self, loads: [Load], trucks: [Truck], before: [Truck]) -> Bool {
  trucks.size <= before.size
    and (every booking in @pickups {
      index = Int(booking.carrier)
      0 <= index < trucks.size
        and before[index].on_board() is none
        and trucks[index].on_board() == some(booking)
        and loads.get(Int(booking.load)) is some(load)
        and trucks[index].has_just_loaded(load.freight, load.pickup_delay)
    })
    and (every delivery in @deliveries {
      index = Int(delivery.carrier)
      0 <= index < trucks.size
        and before[index].on_board() is some(booking)
        and booking.load == delivery.load
        and loads.get(Int(booking.load)) is some(load)
        and trucks[index].has_just_unloaded(load.freight, load.delivery_delay, delivery.hours_late)
    })
    and every index, truck in trucks {
      match (before[index].on_board(), truck.on_board()) {
        (none, none) => true
        (none, some(booking)) => @pickups.count(each => each == booking) == 1
        (some(was), some(booking)) => booking == was
        (some(was), none) => @deliveries.any(each => each.load == was.load)
      }
    }
}

spec fn has_paid_just(board: Board, before: Board, deliveries: [Delivery]) -> Bool {
  deliveries.all(each => board.statuses.get(Int(each.load)) == some(:delivered(each)))
    and every load: LoadId {
      board.times_paid(load)
        == before.times_paid(load) + deliveries.count(each => each.load == load)
    }
}
