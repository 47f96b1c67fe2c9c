# Truckers Choosing Their Loads
This library lets new freight brokers practice pricing loads in a game written in Rust. The game
supplies cities, appointments, rest rules and the trainee's offers. Each hour the library drives the
trucks, holds them at docks, and has each carrier weigh the offers against its next likely load. It
returns acceptances, refusals with reasons, abandoned loads, late deliveries and the broker's margin.

## Running it
The library is written in Stet. From this folder, build it as a Rust crate and run the example:

    stet build --lib rust truckers.stet -o dist/rust
    cargo run --quiet --manifest-path hosts/rust/Cargo.toml --example one_load

The example, hosts/rust/examples/one_load.rs, offers too little for a load, and then enough.

```rust
use stet_truckers::*;

fn main() -> Result<(), Box<dyn std::error::Error>> {
    let (chicago, memphis) = (CityId(0), CityId(1));
    let cities = vec![City { lanes: vec![] }; 2];
    let roads = vec![Road { from: chicago, to: memphis, miles: 530 }];
    let carrier = Carrier::with_defaults(Rig::with_defaults(Trailer::DryVan), chicago, chicago);
    let mut game = Simulation::new(&Scenario::with_defaults(cities, roads, vec![carrier]))?;

    let freight = Freight {
        needs: Trailer::DryVan,
        pounds: 40_000,
        pickup: Appointment::with_defaults(chicago, 0, 8),
        delivery: Appointment::with_defaults(memphis, 12, 36),
    };
    let load = game.post(&Load::with_defaults(freight, "1200".parse()?))?;

    game.offer(load, "700".parse()?, None)?;
    println!("{:?}", game.advance()?.refusals[0].reason); // LowPay

    game.offer(load, "950".parse()?, None)?;
    for _ in 0..24 {
        game.advance()?;
    }
    println!("{}", game.books()?.margin); // 250.00
    Ok(())
}
```

It prints the reason for the refusal, and then the broker's margin:

    LowPay
    250.00

The demo plays a week for a trainee who opens at 80% of each customer's price. It ends with 17 loads
delivered, 7 missed and a margin of $3,848.

    cargo run --quiet --manifest-path hosts/rust/Cargo.toml -- 80

To use the library in your own game, add `stet_truckers = { path = "dist/rust" }` to its dependencies.
To check it, run `stet prove --thorough` and then `stet test --thorough --scripts`.

## What's proved
The compiler proves these for every scenario and every sequence of calls, as long as the calls return.
Each name is that of a rule in NOTES.md, and labels that rule's claims in the code.

- **Fit.** A carrier only accepts freight that suits its trailer's kind and weight limit.
- **Reach.** It only accepts a load that it would pick up and deliver in time, with its rest included
  and no dock delay. A delivery is only late if that load's own pickup had a delay.
- **Rest.** No truck goes faster than the game's speed, or drives past its limits, even after a delay.
- **One carrier.** No two trucks ever have the same load.
- **One ending.** As the game advances, every load is delivered or missed, unless it's postponed
  forever. An abandoned load is always open after its report, so the trainee has a turn to save it.
- **Paid once.** A delivered load is paid for exactly once, at the agreed pay, and no other load is.
  The margin is what customers paid, after late fees, less what carriers were paid.
- **Cost.** A carrier never accepts less than it costs to run the miles, empty and loaded.
- **Cause.** It only abandons its present load for one of the three reasons below, and gives the true one.
- **Reported.** A report has each of its hour's acceptances, abandonments, pickups, deliveries and
  missed loads once, and no others.
- **Time off.** A driver's hours away start again just when it has had its full time off at home.
- **Low pay.** A carrier that names a price says `low_pay` just when the pay is below the haul with its
  discounts taken off, or below the cost of the loaded miles.
- **Lanes.** It never counts on other brokers' freight that would earn it nothing. A driver who's due
  home when it would set out prices a load without counting on any.
- **Home.** From the same start, later appointments never earn a bigger discount for going home.
- **Next load.** A carrier that holds a next load accepts nothing else. It gives that load back in the
  first hour that it expects to be late for it. Otherwise it only does so if it has no present load,
  and the pay doesn't cover the miles from where it stands.
- **No foresight.** A dock delay that's still to come changes no price, no free hour and no answer to a
  postponement.
- **Postponing.** A postponement moves one load's appointments and nothing else about any load or
  truck. It's only turned down for one of its four problems, and never puts that load out of its
  carrier's reach.

It's also proved that routes are the shortest, that no truck docks before its appointment opens, and
that a call that's turned down changes nothing. A carrier names a price for all freight that fits and
that it could haul in time by setting out now, unless it's busy, on home time or barred from the load.

## What's only tested
Generated games, with their own maps, speeds and rest rules, are audited from outside against the
rules. Those audits, worked cases and the Rust caller's tests are all that check the following.

- The proofs take a carrier's price as given, apart from **Cost**, **Lanes** and **Home**. The size of
  each part is only tested, as are its next likely load and the exact charge for being due home.
- They say when a carrier may accept or abandon its present load. That it does so when it should, takes
  the best offer, and isn't swayed in that by a delay still to come, is only tested. So is that it only
  leaves a load for home if that load was booked ahead or postponed, and that it gives a next load back
  over its pay just when it has abandoned the load before.
- Tests alone show that each refusal is reported, that its reason is right if it isn't `low_pay`, which
  carriers are barred from which loads, and what other brokers offer.
- They alone show where an empty truck goes, that a driver who's due stays at home, and that a truck
  with no more delays is free just when and as it expects.
- They alone show that `truck`, `status`, `books`, `miles` and `quote` give the library's state
  correctly, which scenarios are turned down, and which problem a mistaken call names.
- That each call ends, and that none panics, is only tested. Overflow, indexes and the ranges of the
  game's numbers are checked at run time.

## Writing a game
Time is in whole hours. `cargo doc` shows every field with its range and default, and every reason for
a refusal. NOTES.md has the smaller rules.

| Call | What it does |
|-|-|
| `Simulation::new` | Starts a game. The same seed and the same calls always give the same game. |
| `post` | Takes on a customer's load, with any dock delays that are to surprise its carrier. |
| `offer`, `withdraw` | Offers a load to one carrier or to all, or takes the offer back. An offer stands, and is weighed again each hour. |
| `postpone` | Moves both of a load's appointments from 1 to 10,000 hours later, if its loading hasn't begun. |
| `advance` | Runs one hour, and reports what happened to the trainee's loads. |
| `status`, `truck`, `books`, `miles`, `now` | Give a screen what it needs. |
| `quote` | Shows what a carrier would ask for a load, part by part, and when it would set out, for hints and debriefs. |

### What a carrier asks
A city's *lanes* are the loads that other brokers offer there. Carriers really take those, and they
also tell a carrier what its next load is likely to clear per hour. A driver is *due* home once it has
been away for its `tour_hours`. A carrier asks the sum of:
- what the miles cost to run, empty and loaded
- the trip's hours, with rest and waiting, at that hourly figure or at its own minimum
- how much worse the freight is where the load ends, or a discount if it's better
- a charge for ending further from home, or a discount for ending nearer, which grows with time away.
  A driver who expects to be due by the time of loading also charges for the detour.

It accepts at most one load an hour: the one whose pay is furthest above what it asks. It doesn't plan
a later start or an early rest, so it can say `needs_rest`, and then accept the same offer later.

### When it sets out
A carrier that has a load, or is on home time, has a *free hour*: when it expects to be empty, and done
with any time off that's then due. If it could keep an offer's appointments by starting then, it weighs
the offer only as its *next load*, and answers just as it would at that hour. Otherwise it says `busy`
or `home_time`, or weighs a switch that starts now.

So **a wider pickup appointment can raise the price and lose the truck.** A carrier that would switch
to a nearby load for $746.23 may ask $862.39 if the pickup closes later, since it would then finish its
present load first and run back empty.

### When it abandons a load
A load's *gain* is its pay less its price. A carrier's present load counts for its gain now or its gain
when accepted, whichever is more. It abandons that load for three reasons:
- `better_load`: before loading begins, another load's gain beats that figure by the carrier's
  `loyalty`. A quote's `switching` is what this adds to the price.
- `wants_home`: before loading begins, the driver has fallen due without having priced the load for
  that, and holds no next load. With the charge for being due, the load now counts for a loss of more
  than its `loyalty`.
- `held_at_dock`: the pickup holds it for longer than its `patience`.

The load loses its offer, and that carrier is barred from it for good. If its pickup has closed, it's
missed in the next report, unless the trainee first postpones it far enough. A next load that's given
back is reported in the same way, for `earlier_load`, but its carrier isn't barred.

### When a load is postponed
An offer still stands, and a booking keeps its carrier and its pay. The call can fail with
`unknown_load`, `too_late`, `past_last_hour` or `would_be_late`. Three things may surprise you.
- **A postponement can be turned down as `would_be_late`,** because a wait that's too short for a rest
  still uses up the shift. A driver with a tight delivery and 2 hours to spare can wait 2 hours, or rest
  for 10, but not wait 3 to 9.
- **A next load doesn't move with the load before it, and postponing both by the same hours can still
  lose it.** If the wait uses up the shift, both calls are granted, and the next report gives the
  second load back for `earlier_load`. A shorter or a longer postponement may keep both.
- **Waiting at home for a pickup counts as time away.** A driver whose load is postponed for a week can
  fall due without moving, abandon the load for `wants_home`, and then take its full time off.

### Limits
The cities must all be joined by roads, within 25,000 miles. Appointments end by hour 1,000,000, and so
do other brokers' loads. With 400 cities, 1,000 carriers and some hundreds of standing offers, starting
took about a second, and an hour about 7 ms. An hour's work grows with carriers times standing offers,
and starting with the square of the cities times the cities and carriers together.
