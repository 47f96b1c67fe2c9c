//! What a Rust caller gets back from good calls and bad ones.

use broker_desk::region::{customer_load, dollars, scenario};
use broker_desk::{Desk, Result};
use stet_truckers::*;

#[test]
fn a_generous_offer_is_hauled_and_paid_for() -> Result<()> {
    let mut simulation = Simulation::new(&scenario(1))?;
    let load = Load { customer_pays: dollars(5_000), ..customer_load(&simulation, 0)? };
    let id = simulation.post(&load)?;
    simulation.offer(id, dollars(4_000), Some(CarrierId(0)))?;

    let booking = Booking { load: id, carrier: CarrierId(0), pay: dollars(4_000) };
    assert_eq!(simulation.advance()?.acceptances, [booking]);
    for _ in 0..48 {
        simulation.advance()?;
    }

    assert!(matches!(simulation.status(id)?, Status::Delivered(Delivery { hours_late: 0, .. })));
    assert_eq!(simulation.books()?.margin, dollars(1_000));
    Ok(())
}

#[test]
fn a_bad_call_is_an_error_and_the_game_goes_on() -> Result<()> {
    let mut simulation = Simulation::new(&scenario(1))?;
    let mut load = customer_load(&simulation, 0)?;
    let id = simulation.post(&load)?;

    let unknown = simulation.offer(LoadId(7), dollars(1), None);
    assert!(matches!(unknown, Err(stet::Error::Failed(Problem::UnknownLoad(LoadId(7))))));
    assert!(matches!(simulation.offer(id, dollars(-1), None), Err(stet::Error::Call(_))));
    load.freight.delivery.opens = load.freight.delivery.closes + 1;
    assert!(matches!(simulation.post(&load), Err(stet::Error::Call(_))));

    assert_eq!(simulation.advance()?, Report::default());
    Ok(())
}

#[test]
fn the_same_seed_and_calls_give_the_same_game() -> Result<()> {
    let week = |seed| -> Result<Vec<Report>> {
        let mut desk = Desk::new(80, seed)?;
        (0..7 * 24).map(|_| desk.play_hour()).collect()
    };

    assert_eq!(week(1)?, week(1)?);
    assert_ne!(week(1)?, week(2)?);
    Ok(())
}
