// What the claims say of the prices of a driver who wants to get home.

part of truck

// **Home.** From the same start, later appointments never earn a bigger discount for going home.
pub proof fn later_load_earns_no_bigger_discount(
  truck: Truck,
  highways: Highways,
  now: Int,
  sooner: Freight,
  later: Freight,
) {
  require truck.is_at(highways, now)
  require later.pickup.city == sooner.pickup.city and later.delivery.city == sooner.delivery.city

  // The delivery's times and the hours at the docks can be anything.
  require later.pickup.opens >= sooner.pickup.opens
  claim if truck.price(highways, now, sooner) returns a
      and truck.price(highways, now, later) returns b
      and a is :asks(first)
      and b is :asks(second) {
    min(second.home, 0) >= min(first.home, 0)
  }
}
