//! A Rust caller hears that the freight won't be ready until later.

mod common;

use broker_desk::region::dollars;
use broker_desk::Result;
use common::*;
use stet_truckers::*;

/// It's hour 1, and the van has accepted a load that leaves it 2 hours of its shift.
fn game_with_booking() -> Result<(Simulation, LoadId)> {
    let mut game = new_game(Carrier { home_pull: dollars(0), ..usual_van() })?;
    let load = game.post(&load_for(stop(B, 2, 2), stop(C, 2, 12)))?;
    game.offer(load, dollars(1_200), None)?;
    game.advance()?;
    Ok((game, load))
}

#[test]
fn a_postponement_that_is_turned_down_says_why_and_changes_nothing() -> Result<()> {
    use stet::Error::{Call, Failed};

    let (mut game, load) = game_with_booking()?;
    for hours in [-1, 0, 10_001] {
        assert!(matches!(game.postpone(load, hours), Err(Call(_))));
    }
    assert!(matches!(game.postpone(LoadId(7), 1), Err(Failed(Problem::UnknownLoad(LoadId(7))))));
    assert!(matches!(game.postpone(load, 3), Err(Failed(Problem::WouldBeLate(LoadId(0))))));

    game.advance()?;
    game.advance()?;
    assert!(matches!(game.postpone(load, 24), Err(Failed(Problem::TooLate(LoadId(0))))));
    assert_eq!(game.truck(VAN)?.free_at, Some(14));
    Ok(())
}

#[test]
fn a_booking_that_is_postponed_to_the_last_hour_is_delivered_then() -> Result<()> {
    let (mut game, load) = game_with_booking()?;
    for _ in 0..99 {
        game.postpone(load, 10_000)?;
    }
    game.postpone(load, 9_988)?;
    assert!(matches!(game.postpone(load, 1), Err(stet::Error::Failed(Problem::PastLastHour))));
    assert_eq!(game.truck(VAN)?.free_at, Some(1_000_002));

    while matches!(game.status(load)?, Status::Booked(_)) {
        game.advance()?;
    }
    assert!(matches!(game.status(load)?, Status::Delivered(Delivery { hours_late: 0, .. })));
    assert_eq!((game.now()?, game.books()?.margin), (1_000_002, dollars(1_800)));
    Ok(())
}
