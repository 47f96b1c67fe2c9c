# Truckers Choosing Their Loads
A library for a Rust game that trains freight brokers. The game supplies cities, appointments, rest
rules and the trainee's offers. Each hour the library drives the trucks, holds them at docks, and has
each carrier weigh the offers against its next likely load. It returns acceptances, refusals with
reasons, abandoned loads, late deliveries and the broker's margin.

## Running it
    stet build --lib rust truckers.stet -o dist/rust
    cargo run --manifest-path hosts/rust/Cargo.toml -- 80

That plays a week for a trainee who opens at 80% of each customer's price. To use the library in your
own game, add `stet_truckers = { path = "dist/rust" }` to its dependencies. `cargo doc` shows every
field, with its range and its default. This is hosts/rust/examples/one_load.rs:

```rust
use stet_truckers::*;

fn main() -> Result<(), Box<dyn std::error::Error>> {
    let (chicago, memphis) = (CityId(0), CityId(1));
    let cities = vec![City { lanes: vec![] }; 2];
    let roads = vec![Road { from: chicago, to: memphis, miles: 530 }];
    let carrier = Carrier::with_defaults(Rig::with_defaults(Trailer::DryVan), chicago, chicago);
    let mut game = Simulation::new(&Scenario::with_defaults(cities, roads, vec![carrier]))?;

    let freight = Freight {
        needs: Trailer::DryVan,
        pounds: 40_000,
        pickup: Appointment::with_defaults(chicago, 0, 8),
        delivery: Appointment::with_defaults(memphis, 12, 36),
    };
    let load = game.post(&Load::with_defaults(freight, "1200".parse()?))?;

    game.offer(load, "700".parse()?, None)?;
    println!("{:?}", game.advance()?.refusals[0].reason); // LowPay

    game.offer(load, "950".parse()?, None)?;
    for _ in 0..24 {
        game.advance()?;
    }
    println!("{}", game.books()?.margin); // 250.00
    Ok(())
}
```

| Call | What it does |
|-|-|
| `Simulation::new` | Starts a game. The same seed and the same calls always give the same game. |
| `post` | Takes on a customer's load, with any dock delays that are to surprise its carrier. |
| `offer`, `withdraw` | Offers a load to one carrier or to all, or takes the offer back. An offer stands, and is weighed again each hour. |
| `postpone` | Moves both of a load's appointments later, if its loading hasn't begun. |
| `advance` | Runs one hour, and reports what happened to the trainee's loads. |
| `status`, `truck`, `books`, `miles`, `now` | Give a screen what it needs. |
| `quote` | Shows what a carrier would ask for a load, part by part, and when it would set out, for hints and debriefs. |

## How a carrier decides
A city's *lanes* are the loads that other brokers offer there. Carriers really take those, and they
also tell a carrier what its next load is likely to clear per hour. It asks the sum of:
- what the miles cost to run, empty and loaded
- the trip's hours, with rest and waiting, at that hourly figure or at its own minimum
- how much worse the freight is where the load ends, or a discount if it's better
- a charge for ending further from home, or a discount for ending nearer, which grows with time away.
  A driver who's due home, or expects to be by the hour that loading begins, also charges for the detour.
  If that comes to a charge, it goes by the hours away when the trip would end. If it comes to a
  discount, it goes by the hours away when the driver would set out.

A driver who's due when it would set out counts on no likely load, at either end. Its `reload` is 0,
and its hours are priced at its own minimum, for other brokers' loads and a held load's gain now too.
One who only expects to fall due later still counts on its likely loads.

The reason for a refusal is `low_pay` if the pay is less than the quote's `haul` with its discounts
taken off, or less than `loaded_cost`, the cost of the loaded miles. Other pay that's less than
`running_cost` is refused for `empty_miles`. For the rest of the way up to that price, a refusal names
the largest extra.

A lane whose average pay is no more than a carrier's cost for its loaded miles is left out of that
carrier's next likely load, though its loads are still offered and weighed. That rule has a limit: a
lane that clears the cost of its miles counts, however far away it is, and even if the carrier would
refuse most of its loads.

A carrier accepts at most one load an hour: the one whose pay is furthest above what it asks. A load's
*gain* is its pay less its price. Its present load, the trainee's or another broker's, counts for its
gain now or its gain when accepted, whichever is more. It abandons that load for just three reasons:
- `better_load`: before loading begins, another load beats that figure by its `loyalty`. A quote's
  `switching` is the figure plus the loyalty, and is added to what it asks for any other load. A tie
  never wins, so a loyalty of 0 counts here as a cent.
- `wants_home`: it has fallen due home since accepting, and hadn't priced the load for that, which
  only happens to a load that was booked ahead or postponed. What being due adds to the charge for
  home then comes off the gain when accepted, and is already in the gain now, so it's charged once. It
  leaves, before loading begins, if the load then counts for worse than none by more than its `loyalty`.
  A driver who holds a next load isn't going home, so it never leaves for this. If it gives that load
  back, it may from the report after.
- `held_at_dock`: the pickup holds it for longer than its `patience`.

A load that's abandoned, for any reason, loses its offer and is open after that report, even if its
pickup has closed. Nobody picks up after closing, so such a load is missed in the next report, unless
the trainee first postpones it far enough. Abandoning a load for one of those three reasons bars the
carrier from it for good, and it then says `abandoned_before`.

A driver drives whenever the rules allow it, and doesn't plan a later start or an early rest. So a
carrier can say `needs_rest`, and then accept the same offer in a later hour and deliver on time.

## Booking ahead
Besides its present load, a carrier may hold one *next load*, which is always the trainee's. It's
offered, booked and reported like any other.

A carrier that has a load, or is on home time, has a *free hour*: when it expects to be empty, or if it
would then be at home and due, when its time off ends. It foresees no dock delay. Once a dock's planned
hours are up, it expects one more hour there. `truck` shows `next_load`, `free_at` and `free_in`.

- **Weighing.** If it could keep an offer's appointments by starting at its free hour, it weighs the
  offer only as its next load. It answers just as it would then, empty, with the place, rest clocks
  and hours away that it expects. The quote's `starts_at` is the free hour, and its `switching` is 0.
  Otherwise it says `busy` or `home_time`, or weighs a switch that starts now.
- **Holding.** With a next load, it's `busy` to all other freight that fits, and trades neither load.
  That neither shortens its time off nor counts as time away. The next load becomes the present one as
  soon as the carrier is empty and not on home time, and the rules above apply from that hour's report.
- **Falling through.** In the first hour that it no longer expects to keep the next load's
  appointments, it abandons that load for `earlier_load`, so the trainee can cover it again. It also
  does so if it abandons its present load, and the next one's pay doesn't cover the miles from there.
  The load loses its offer, but the carrier isn't barred, and weighs a new one like any other.

## Postponing a load
`game.postpone(load, hours)` makes both appointments open and close from 1 to 10,000 hours later. It's
for a load that's open, offered or booked, next loads included, until its loading begins. The load
keeps everything else, even its dock delays, and postponements add up. Quotes, free hours, lateness,
late fees and the hour when it's missed all use the new times at once.

- **An offer** still stands, and its refusals are reported afresh.
- **A booking** keeps its carrier, its pay and its gain when accepted, so the wait earns nothing extra.
  A driver who falls due during it may leave for `wants_home`, as above.
- **A next load** doesn't move with the load before it. If that leaves it out of reach, the next report
  gives it back for `earlier_load`, unless the trainee first postpones it far enough too.

A postponement that's turned down changes nothing, and says why:

| Problem | When |
|-|-|
| `unknown_load` | The load was never posted. |
| `too_late` | Its loading has begun, or it's delivered or missed. One that was abandoned at the dock is open again. |
| `past_last_hour` | An appointment would end after hour 1,000,000. |
| `would_be_late` | Its carrier expects to keep the present appointments, but wouldn't keep the new ones. |

The last can happen because a wait that's too short for a rest still uses up the shift. A driver with
a tight delivery and 2 hours of its shift to spare can wait 2 hours, or rest for 10, but 3 to 9 would
force a rest on the road. So a shorter or a longer postponement may be granted.

NOTES.md has the smaller rules.

## What's proved
These hold for every scenario and every sequence of calls, as long as the calls return. The names in
brackets are those of the rules in NOTES.md.

**Accepting a load**
- A carrier only accepts freight that fits its trailer's kind and weight (**Fit**).
- It only accepts a load if it would keep both appointments, rest included, with no dock delay (**Reach**).
- It names a price for all freight that fits, if setting out now and driving whenever the rules allow
  would be in time, unless it's busy, is on home time, or is barred from that load.
- It never accepts less than it costs to run the route's miles, empty and loaded. For a next load,
  they're counted from where it will be free (**Cost**).
- A carrier that names a price says `low_pay` just when the pay is less than the haul with its
  discounts taken off, or less than the cost of the loaded miles. No other refusal is reported as
  `low_pay` (**Low pay**). To any other pay that doesn't cover all the miles, it says `empty_miles`.
- Only lanes that suit its trailer, and pay more than their loaded miles cost it, go into its next
  likely load (**Lanes**). It expects one just when the map has such a lane, and only in a city that has one.
- From the same start, a load between the same cities never earns a bigger discount for going home by
  having later appointments (**Home**).
- A driver who's due when it would set out names the same price whatever its likely loads are, apart
  from `switching` (**Lanes**). That any other driver does count on them is only tested.

**On the road**
- Routes are the shortest that the scenario's roads allow.
- No truck goes faster than the game's speed, or drives past its limits on driving, the shift, breaks
  and the work cycle, whatever delays came before (**Rest**). Every hour in which it moves counts as driving,
  and every hour at a dock, delays included, counts as work.
- A truck loads and unloads in the right city, and never before the appointment opens. It's never
  late for a pickup, and only late for a delivery if that load's pickup had a delay (**Reach**). The hours
  late are counted from when it docked.
- Every hour counts as time away, unless the truck spends it at home with no present load. The count
  starts again when, and only when, the driver has spent its `home_hours` in a row that way, due or
  not (**Time off**).

**Booking ahead**
- A carrier only books ahead a load that it expects to pick up and deliver in time, after its present
  load, its rest and any time off (**Reach**). Unless it holds a next load or is barred from this one,
  it prices every such offer of the trainee's as the empty truck that it then expects to be.
- It holds at most one next load, which is the trainee's. While it does, it accepts nothing else, and
  leaves neither load for a better one, or to go home (**Next load**).
- After every hour, each next load is still expected to be on time, and its carrier isn't yet free
  for it. One that's out of reach is given back, for `earlier_load`. Any other is only given back if
  the carrier has no present load, and the pay doesn't cover the miles from where it stands (**Next load**). That
  this happens just when it has abandoned its present load is only tested.
- A dock delay that's still to come never changes a truck's free hour, whether it names a price, or
  what price it names, now or for a next load (**No foresight**). That it doesn't sway which offers the carrier then
  accepts is only tested.

**Postponing**
- A postponement moves both appointments by just the hours given, on the board and for any carrier.
  It changes nothing else about any load, offer, booking or truck, or the books (**Postponing**). One that's turned
  down changes nothing at all (**Postponing**).
- It's granted just when none of the four problems above applies. So it never puts the postponed load
  out of its carrier's reach (**Postponing**), and whether it's granted doesn't depend on delays still to come (**No foresight**).
- All the other rules here hold with the new times, so no freight is loaded or unloaded before its new
  appointment opens (**Postponing**).

**Abandoning the present load**
- A carrier only abandons it to take another, because the pickup's delay has outlasted its
  patience, or because it has fallen due home since accepting. The reason given says which (**Cause**).
  Freight that's on board only comes off by being delivered.
- A load counts for at least its gain now, and at least its gain when accepted, which is the pay less
  the price that the carrier named then.
- The one exception is that falling due home takes a charge off the gain when accepted. That's at
  most the carrier's wish for home on the trip's detour, plus a cent for rounding. A driver who
  expected to be due by the time of loading has priced that in, and doesn't count as falling due.
- It only leaves a load for another whose gain beats what the first counts for by its loyalty, and
  never for a tie (**Cause**). So the same freight never wins a truck for less than the pay plus the loyalty.
- It only leaves a load to go home if the load counts for a loss of more than its loyalty.

**The board and the money**
- No two trucks ever have the same load, and a booked load is always with the truck that booked it (**One carrier**).
- Every load comes to an end, as long as the game keeps advancing. A booked one is delivered or
  abandoned by an hour that's fixed when it's posted, or last postponed. One with no carrier is missed
  once its pickup closes, and no sooner, except in the report that has it as abandoned.
- An abandoned load is always open after that report. If its pickup has closed, it's missed in the
  next, unless it has been postponed far enough (**One ending**).
- A delivered load is paid for exactly once, at the pay that was offered and accepted, and no other
  load is paid for (**Paid once**). Its revenue is the posted price less any late fee, and never below zero. The
  books add up those deliveries, and the margin is their revenue less their carrier pay (**Paid once**).
- A report has each of the hour's acceptances, abandonments, pickups, deliveries and missed loads
  once, and no others (**Reported**), so a game that follows the reports knows the board.
- `post`, `offer` and `withdraw` record what they're given, and only turn down a call that's
  mistaken. A call that's turned down changes nothing.

## Where the proofs stop
- The rules about gains and `low_pay` take the carrier's own price, and its parts, as given. That it
  covers the miles is proved, and so are **Home** and **Lanes**. The rest of it is only tested, as are the
  size of the discount for going home, a likely load's profit and hours, the choice of the best one,
  and that a driver who expects to be due charges for it.
- They say when a carrier may accept a load or abandon its present one. That it does when it should,
  and takes just the best one each hour, is only tested. So is the exact charge for being due home,
  which is only proved not to be too large, and that only a load that's booked ahead or postponed is
  left for home.
- That a truck with no more delays is free at just the hour that it expects, with just those clocks
  and hours away, is only tested.
- Where an empty truck goes is only tested. So is that a driver who's due stays at home, and that only
  such a driver refuses offers for `home_time`.
- The claims are about the library's own state. That `truck`, `status`, `books`, `miles` and `quote`
  show it correctly is only tested.

## What else is only tested
- That each refusal is reported, and afresh after a postponement, the other reasons for one, which
  carriers are barred from which loads, and other brokers' offers.
- Which scenarios `Simulation::new` turns down, and which mistake a turned-down call names.
- That each call ends, and that none panics. Overflow and indexes are checked at run time, and so are
  the ranges of the numbers that the game passes. The panic for a truck that has fallen behind before
  its pickup is proved to be out of reach.

Generated games are audited from outside against the rules, on generated maps, speeds and rest rules,
and the Rust caller has tests of its own. In the largest of those, with 400 cities, 1,000 carriers and
some hundreds of standing offers, starting took about 2 seconds and an hour about 25 ms. An hour's
work grows with carriers times standing offers, and starting with the square of the cities times the
cities and carriers together.
