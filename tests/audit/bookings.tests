// Audits games whose loads are made to be booked, at close to their carriers' own prices.

import /src/board { Load }
import /src/pricing { Quote }
import /src/samples { Digit, Few, Town, dry_freight, stop }
import /src/scenario { Scenario }
import /src/units { CarrierId, CityId, LoadId, Price, Usd }
import /truckers { Simulation }
import ./auditor { Auditor }
import ./scenarios { Country, small_scenario }

// A load that's offered well ahead to the first carrier that can take it, at its price or a bit
// more.
data EarlyOffer {
  from: Town,
  to: Town,
  notice: Few,
  premium: Digit,
  delay: Digit,
  then_wait: Digit,
}

test "the rules hold when loads are booked early, near the carriers' own prices" (
  seed: u8,
  offers: [EarlyOffer; 8],
) {
  book_early(small_scenario(none, none, seed), offers)
}

test "the rules hold for early bookings on any map, at any speed" (
  limits: [Few; 7]?,
  country: Country,
  seed: u8,
  offers: [EarlyOffer; 8],
) {
  book_early(small_scenario(limits, country, seed), offers)
}

fn book_early(scenario: Scenario, offers: [EarlyOffer]) {
  var auditor = Auditor.new(scenario)
  for offer in offers {
    opens = auditor.game.now() + offer.notice * 6
    freight = dry_freight(stop(CityId(offer.from), opens, opens + 4), stop(CityId(offer.to)))
    load = auditor.post(Load { freight, customer_pays: 2_000, pickup_delay: offer.delay })
    for carrier in auditor.carriers() {
      :asks(quote) = auditor.game.quote(load, carrier) else continue
      pay = Price.of(quote.asking + Usd(offer.premium * 40)) else continue
      auditor.offer(load, pay, carrier)
      break
    }

    for _ in 0..=offer.then_wait { auditor.advance() }
  }

  auditor.finish()
}

// A load that's offered to the first carrier. It or the one before is then postponed.
data Rush {
  from: Town,
  to: Town,
  notice: Digit,
  premium: Digit,
  postpones_earlier: Bool,
  hours: Few,
  then_wait: Digit,
}

test "the rules hold when bookings that have no time to spare are postponed" (
  limits: [Few; 7]?,
  country: Country?,
  seed: u8,
  rushes: [Rush; 8],
) {
  var scenario = small_scenario(limits, country, seed)
  scenario.carriers.truncate(1)
  var auditor = Auditor.new(scenario)
  for rush in rushes {
    if tightest_load(auditor.game, rush) is some((load, quote)) {
      id = auditor.post(load)
      auditor.offer(id, Price(quote.asking + Usd(rush.premium * 40)), none)
    }

    auditor.advance()
    auditor.postpone(
      LoadId(auditor.loads.size - if rush.postpones_earlier { 2 } else { 1 }),
      rush.hours,
    )
    for _ in 0..rush.then_wait { auditor.advance() }
  }

  auditor.finish()
}

// Has the appointments close as soon as the first carrier can manage, if that's within three days.
fn tightest_load(game: Simulation, rush: Rush) -> (Load, Quote)? {
  var trial = copy game
  opens = game.now() + rush.notice * 2
  for closes in opens..opens + 72 {
    freight =
      dry_freight(stop(CityId(rush.from), opens, closes), stop(CityId(rush.to), opens, closes))
    load = Load { freight, customer_pays: 2_000 }
    if trial.quote(trial.post(load), CarrierId(0)) is :asks(quote) { return (load, quote) }
  }

  none
}
