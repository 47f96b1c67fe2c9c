//! A Rust caller covers tomorrow's load with a truck that unloads nearby tonight.

use broker_desk::region::dollars;
use broker_desk::Result;
use stet_truckers::*;

fn load(pickup: Appointment, delivery: Appointment) -> Load {
    let freight = Freight { needs: Trailer::DryVan, pounds: 40_000, pickup, delivery };
    Load::with_defaults(freight, dollars(3_000))
}

#[test]
fn a_next_load_is_shown_and_is_given_back_after_a_long_delay() -> Result<()> {
    let (a, b, c, van) = (CityId(0), CityId(1), CityId(2), CarrierId(0));
    let cities = vec![City { lanes: vec![] }; 3];
    let roads = vec![Road { from: a, to: b, miles: 100 }, Road { from: b, to: c, miles: 400 }];
    let carrier = Carrier::with_defaults(Rig::with_defaults(Trailer::DryVan), a, a);
    let mut game = Simulation::new(&Scenario::with_defaults(cities, roads, vec![carrier]))?;
    let stop = Appointment::with_defaults;

    let first = game.post(&Load { delivery_delay: 10, ..load(stop(a, 0, 4), stop(c, 0, 30)) })?;
    game.offer(first, dollars(1_000), None)?;
    game.advance()?;

    let second = game.post(&load(stop(c, 16, 20), stop(b, 16, 60)))?;
    let Verdict::Asks(quote) = game.quote(second, van)? else { panic!("it's free in time") };
    assert_eq!((quote.asking, quote.starts_at), ("767.15".parse()?, 15));
    game.offer(second, quote.asking, None)?;
    game.advance()?;

    let truck = game.truck(van)?;
    assert_eq!((truck.load, truck.next_load), (Some(first), Some(second)));
    assert_eq!((truck.free_at, truck.free_in), (Some(15), Some(c)));

    while game.now()? < 19 {
        assert_eq!(game.advance()?.abandonments, []);
    }
    let given_back = Abandonment { load: second, carrier: van, reason: Reason::EarlierLoad };
    assert_eq!(game.advance()?.abandonments, [given_back]);
    Ok(())
}
