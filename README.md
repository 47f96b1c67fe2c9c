# Truckers Choosing Their Loads
A library for a Rust game that trains freight brokers. The game supplies cities, appointments, rest
rules and the trainee's offers. Each hour the library drives the trucks, holds them at docks, and has
each carrier weigh the offers against its next likely load. It returns acceptances, refusals with
reasons, abandoned loads, late deliveries and the broker's margin.

## Running it
    stet build --lib rust truckers.stet -o dist/rust
    cargo run --manifest-path hosts/rust/Cargo.toml -- 80

That plays a week for a trainee who opens at 80% of each customer's price. To use the library in your
own game, add `stet_truckers = { path = "dist/rust" }` to its dependencies. `cargo doc` shows every
field, with its range and its default. This is hosts/rust/examples/one_load.rs:

```rust
use stet_truckers::*;

fn main() -> Result<(), Box<dyn std::error::Error>> {
    let (chicago, memphis) = (CityId(0), CityId(1));
    let cities = vec![City { lanes: vec![] }; 2];
    let roads = vec![Road { from: chicago, to: memphis, miles: 530 }];
    let carrier = Carrier::with_defaults(Rig::with_defaults(Trailer::DryVan), chicago, chicago);
    let mut game = Simulation::new(&Scenario::with_defaults(cities, roads, vec![carrier]))?;

    let freight = Freight {
        needs: Trailer::DryVan,
        pounds: 40_000,
        pickup: Appointment::with_defaults(chicago, 0, 8),
        delivery: Appointment::with_defaults(memphis, 12, 36),
    };
    let load = game.post(&Load::with_defaults(freight, "1200".parse()?))?;

    game.offer(load, "700".parse()?, None)?;
    println!("{:?}", game.advance()?.refusals[0].reason); // LowPay

    game.offer(load, "950".parse()?, None)?;
    for _ in 0..24 {
        game.advance()?;
    }
    println!("{}", game.books()?.margin); // 250.00
    Ok(())
}
```

| Call | What it does |
|-|-|
| `Simulation::new` | Starts a game. The same seed and the same calls always give the same game. |
| `post` | Takes on a customer's load, with any dock delays that are to surprise its carrier. |
| `offer`, `withdraw` | Offers a load to one carrier or to all, or takes the offer back. An offer stands, and is weighed again each hour. |
| `advance` | Runs one hour, and reports what happened to the trainee's loads. |
| `status`, `truck`, `books`, `miles`, `now` | Give a screen what it needs. |
| `quote` | Shows what a carrier would ask for a load, part by part, for hints and debriefs. |

## How a carrier decides
A city's *lanes* are the loads that other brokers offer there. Carriers really take those, and they
also tell a carrier what its next load is likely to clear per hour. It asks the sum of:
- what the miles cost to run, empty and loaded
- the trip's hours, with rest and waiting, at that hourly figure or at its own minimum
- how much worse the freight is where the load ends, or a discount if it's better
- a charge for ending further from home, or a discount for ending nearer, which grows with time away.

A load's *gain* is its pay less that price, and the carrier takes the load that gains it most. A load
that it holds, the trainee's or another broker's, counts for its gain now or its gain when accepted,
whichever is more. It abandons one for just three reasons:
- `better_load`: before loading begins, another load beats that figure by its `loyalty`. A quote's
  `switching` is the figure plus the loyalty, and is added to what it asks for any other load.
- `wants_home`: it has fallen due home since accepting. What being due adds to the charge for home
  then comes off the gain when accepted, and is already in the gain now. It leaves, before loading
  begins, if the load then counts for worse than none by more than its `loyalty`.
- `held_at_dock`: the pickup holds it for longer than its `patience`.

NOTES.md has the smaller rules.

## What's proved
These hold for every scenario and every sequence of calls, as long as the calls return.
- A carrier only accepts freight that fits its trailer's kind and weight.
- It only accepts a load if there's a way to drive the route and keep both appointments without
  breaking a rest rule, supposing that no dock holds it up.
- It never accepts less than it costs to run the route's miles, empty and loaded.
- It only abandons a load to take another, because loading is unfinished after the planned time plus
  its patience, or because it has fallen due home since accepting. The reason given says which.
- Unless it has fallen due home since, it only leaves a load for one whose gain is at least the first
  one's gain when accepted, plus its loyalty. Working out those gains is only tested, and so is
  counting the hours at a dock and away from home.
- Each truck logs one duty each hour, and only moves in an hour that's logged as driving. No hour of
  driving breaks any of the game's four limits, whatever delays came before.
- No two trucks ever have the same load, and a booked load is always with the truck that booked it.
- A load is paid for at most once, at the pay that was accepted. Each payment is in exactly one
  hour's report. The books count each delivered load once and no other, and the margin is their
  revenue less their carrier pay.

## What's only tested
- That routes are the shortest, and that an hour of driving covers no more than the game's speed.
- That a truck keeps to its forecast, so that only a dock makes it late, and the count of hours late.
- That every accepted load is in the end delivered, and so paid for, or else abandoned.
- That carriers accept and abandon the loads that they should, what a load counts for once its carrier
  has fallen due home, and all the rest of their prices, reasons for refusing, likely loads and trips
  home. So are the reports' lists, apart from deliveries.
- That no call panics. Overflow and indexes are checked at run time, and so are the ranges of the
  numbers that the game passes.

Generated games are audited from outside against the rules, and the Rust caller has tests of its own.
In the largest of those, with 400 cities, 1,000 carriers and some hundreds of standing offers, starting
took about 2 seconds and an hour about 25 ms. An hour's work grows with carriers times standing
offers, and starting with the square of the cities times the cities and carriers together.
