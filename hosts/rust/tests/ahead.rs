//! A Rust caller covers tomorrow's load with a truck that unloads nearby tonight.

mod common;

use broker_desk::region::dollars;
use broker_desk::Result;
use common::*;
use stet_truckers::*;

#[test]
fn a_next_load_is_shown_and_is_given_back_after_a_long_delay() -> Result<()> {
    let mut game = new_game(usual_van())?;
    let first =
        game.post(&Load { delivery_delay: 10, ..load_for(stop(A, 0, 4), stop(C, 0, 30)) })?;
    game.offer(first, dollars(1_000), None)?;
    game.advance()?;

    let second = game.post(&load_for(stop(C, 16, 20), stop(B, 16, 60)))?;
    let Verdict::Asks(quote) = game.quote(second, VAN)? else { panic!("it's free in time") };
    assert_eq!((quote.asking, quote.starts_at), ("767.15".parse()?, 15));
    game.offer(second, quote.asking, None)?;
    game.advance()?;

    let truck = game.truck(VAN)?;
    assert_eq!((truck.load, truck.next_load), (Some(first), Some(second)));
    assert_eq!((truck.free_at, truck.free_in), (Some(15), Some(C)));

    while game.now()? < 19 {
        assert_eq!(game.advance()?.abandonments, []);
    }
    let given_back = Abandonment { load: second, carrier: VAN, reason: Reason::EarlierLoad };
    assert_eq!(game.advance()?.abandonments, [given_back]);
    Ok(())
}
