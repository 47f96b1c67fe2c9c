// The broker's loads, who has each one, and the money.

import ./freight { Freight }
import ./units { CarrierId, Hours, LoadId, Price, Usd }

// A customer's load. Carriers are only told about `freight`.
pub data Load {
  freight: Freight,
  customer_pays: Price,
  // The customer takes this off for each hour that the truck is late, until nothing is left.
  late_fee_per_hour: Price = 0,
  // How much longer than planned the dock will hold a truck.
  pickup_delay: Hours = 0,
  delivery_delay: Hours = 0,
}

// An offer to one carrier, or to all of them if `to` is none.
pub data Offer { load: LoadId, pay: Price, to: CarrierId? }

// A carrier's agreement to haul a load.
pub data Booking { load: LoadId, carrier: CarrierId, pay: Price }

// A load that has been unloaded and paid for.
pub data Delivery {
  load: LoadId,
  carrier: CarrierId,
  // How long after the appointment closed the truck arrived. It's 0 if it was on time.
  hours_late: Int,
  // What the customer paid, after any late fee.
  revenue: Usd,
  carrier_pay: Usd,
  margin: Usd,
}

pub type Status =
  // It has no carrier and no offer.
  | open
  | offered(Offer)
  | booked(Booking)
  | delivered(Delivery)
  // Its pickup has closed, and it had no carrier.
  | missed

pub fn Status.needs_carrier(self) -> Bool { self is :open | :offered(_) }

// The broker's totals, over the loads that have been delivered.
pub data Books { revenue: Usd, carrier_pay: Usd, margin: Usd }

pub type Board {
  pub readonly loads: List<Load> = [],
  pub readonly statuses: List<Status> = [],
  pub readonly books: Books = Books { revenue: 0, carrier_pay: 0, margin: 0 },
  // The loads that may not be finished, so that an hour's work doesn't grow with the game's length.
  live: List<LoadId> = [],
}
  claim @statuses.size == @loads.size
  // No load is overlooked before it's finished.
  claim every id in @live { 0 <= Int(id) < @statuses.size }
  claim every index, status in @statuses {
    status is :delivered(_) | :missed or @live.has(LoadId(index))
  }
  // **Paid once.** The books count each delivered load once, and no other.
  claim @books.revenue
    == @statuses.sum(status => if status is :delivered(d) { d.revenue } else { 0 })
  claim @books.carrier_pay
    == @statuses.sum(status => if status is :delivered(d) { d.carrier_pay } else { 0 })
  claim @books.margin == @books.revenue - @books.carrier_pay
  // **Paid once.** A customer pays its price, less any late fee, and never less than nothing.
  claim every index, status in @statuses {
    if status is :delivered(d) {
      load = @loads[index]
      d.revenue == max(load.customer_pays - load.late_fee_per_hour * d.hours_late, 0)
        and d.margin == d.revenue - d.carrier_pay
    }
  }
  // **Paid once.** A payment is final, so a load that's delivered can't be booked or paid for
  // again.
  claim every method { @keeps_payments_of(old self) }

pub fn Board.new() -> Board { Board {} }

pub fn Board.has(self, id: LoadId) -> Bool { 0 <= Int(id) < @statuses.size }

pub fn Board.load(self, id: LoadId) -> read Load { @loads[Int(id)] }

pub fn Board.status(self, id: LoadId) -> Status { @statuses[Int(id)] }

pub spec fn Board.keeps_payments_of(self, before: Board) -> Bool {
  every index, status in before.statuses {
    index < @statuses.size and if status is :delivered(_) { @statuses[index] == status }
  }
}

pub spec fn Board.times_paid(self, id: LoadId) -> Int {
  if @statuses.get(Int(id)) is some(:delivered(_)) { 1 } else { 0 }
}

pub fn Board.post(edit self, load: Load) -> LoadId {
  id = LoadId(@loads.size)
  @loads.push(load)
  @statuses.push(:open)
  @live.push(id)
  id
}

pub fn Board.reschedule(edit self, id: LoadId, freight: Freight) {
  proved require @has(id) and @status(id) is :open | :offered(_) | :booked(_)

  @loads[Int(id)].freight = freight
}

// The standing offers, with the oldest load first.
pub fn Board.offers(self) -> List<Offer> {
  claim every status in @statuses {
    if status is :offered(offer) { result.has(offer) }
  }

  @live.filter_map(id => if @status(id) is :offered(offer) { offer } else { none })
}

// Replaces any earlier offer for the load.
pub fn Board.offer(edit self, offer: Offer) {
  proved require @has(offer.load) and @status(offer.load).needs_carrier()

  @statuses[Int(offer.load)] = :offered(offer)
}

// Ends a load's offer or booking.
pub fn Board.reopen(edit self, id: LoadId) {
  proved require @has(id) and @status(id) is :open | :offered(_) | :booked(_)

  @statuses[Int(id)] = :open
}

pub fn Board.book(edit self, booking: Booking) {
  proved require @has(booking.load)
    and @status(booking.load) is :offered(offer)
    and booking.pay == offer.pay
    and (offer.to is none or offer.to == booking.carrier)

  @statuses[Int(booking.load)] = :booked(booking)
}

// Pays the carrier, and collects from the customer.
pub fn Board.settle(edit self, booking: Booking, hours_late: Int) -> Delivery {
  require hours_late >= 0
  proved require @has(booking.load) and @status(booking.load) == :booked(booking)
  spec price = (old self).load(booking.load).customer_pays
  spec fee = (old self).load(booking.load).late_fee_per_hour * hours_late
  claim result.carrier_pay == booking.pay and result.carrier == booking.carrier
  claim result.revenue == max(price - fee, 0)
  claim result.margin == result.revenue - result.carrier_pay

  load = @load(booking.load)
  revenue: Usd = load.customer_pays - min(load.customer_pays, load.late_fee_per_hour * hours_late)
  delivery = Delivery {
    load: booking.load,
    carrier: booking.carrier,
    hours_late,
    revenue,
    carrier_pay: booking.pay,
    margin: revenue - booking.pay,
  }

  @statuses[Int(booking.load)] = :delivered(delivery)
  @books.revenue += delivery.revenue
  @books.carrier_pay += delivery.carrier_pay
  @books.margin += delivery.margin
  delivery
}

// Gives up on the loads that no truck can now pick up, unless they're `spared`, and returns them.
pub fn Board.expire(edit self, now: Int, spared: Set<LoadId>) -> List<LoadId> {
  claim @loads == old @loads and @books == old @books
  claim every index, before in old @statuses {
    is_too_late = before.needs_carrier() and @loads[index].freight.pickup.closes < now
    @statuses[index] == if is_too_late and not spared.has(LoadId(index)) { :missed } else { before }
  }

  claim every id: LoadId {
    result.count(each => each == id)
      == if @has(id) and @statuses[Int(id)] != old @statuses[Int(id)] { 1 } else { 0 }
  }

  var missed = List<LoadId>(), live = List<LoadId>()
  for done, id in @live {
    invariant every index, before in old @statuses {
      is_too_late = before.needs_carrier() and @loads[index].freight.pickup.closes < now
      is_checked = @live[..done].has(LoadId(index)) and not spared.has(LoadId(index))
      @statuses[index] == if is_too_late and is_checked { :missed } else { before }
    }

    status = @statuses[Int(id)]
    is_too_late = status.needs_carrier() and @loads[Int(id)].freight.pickup.closes < now
    if is_too_late and not spared.has(id) {
      @statuses[Int(id)] = :missed
      missed.push(id)
    } else if status is not :delivered(_) {
      live.push(id)
    }
  }

  @live = live
  missed
}
