//! The simulation has to teach the right lessons about price.

use broker_desk::region::{dollars, scenario};
use broker_desk::{Desk, Result};
use std::collections::HashSet;
use stet_truckers::*;

#[derive(Debug, Default)]
struct Tally {
    accepted: usize,
    poached: usize,
    /// This leaves out loads whose truck left a slow dock, since no price prevents that.
    missed: usize,
}

/// Plays four weeks with each of ten seeds.
fn play(opening_percent: i64) -> Result<Tally> {
    let mut tally = Tally::default();
    for seed in 0..10 {
        let mut desk = Desk::new(opening_percent, seed)?;
        let mut walked_out = HashSet::new();
        for _ in 0..28 * 24 {
            let report = desk.play_hour()?;
            for gone in &report.abandonments {
                tally.poached += usize::from(gone.reason == Reason::BetterLoad);
                if gone.reason == Reason::HeldAtDock {
                    walked_out.insert(gone.load);
                }
            }
            tally.accepted += report.acceptances.len();
            tally.missed += report.missed.iter().filter(|load| !walked_out.contains(load)).count();
        }
    }
    Ok(tally)
}

#[test]
fn paying_more_misses_fewer_loads_and_loses_fewer_trucks() -> Result<()> {
    let (thin, generous) = (play(70)?, play(110)?);
    assert!(thin.missed > 2 * generous.missed, "{thin:?} {generous:?}");
    assert!(thin.poached * generous.accepted > generous.poached * thin.accepted);
    Ok(())
}

/// Books a load two days early with each of 40 seeds. Returns how many were delivered, and the seed
/// and reason for each abandonment.
fn book_early(pay: i64) -> Result<(usize, Vec<(i64, Reason)>)> {
    // Other brokers pay $1,900 for this lane.
    let (chicago, atlanta) = (CityId(0), CityId(5));
    let freight = Freight {
        needs: Trailer::DryVan,
        pounds: 40_000,
        pickup: Appointment::with_defaults(chicago, 48, 52),
        delivery: Appointment::with_defaults(atlanta, 68, 88),
    };

    let (mut delivered, mut reasons) = (0, Vec::new());
    for seed in 0..40 {
        let mut simulation = Simulation::new(&scenario(seed))?;
        let load = simulation.post(&Load::with_defaults(freight, dollars(6_000)))?;
        simulation.offer(load, dollars(pay), None)?;
        for _ in 0..100 {
            let report = simulation.advance()?;
            delivered += report.deliveries.len();
            reasons.extend(report.abandonments.iter().map(|gone| (seed, gone.reason)));
        }
    }

    Ok((delivered, reasons))
}

#[test]
fn booking_early_and_paying_well_keeps_the_truck() -> Result<()> {
    // With seed 3 the driver will be due home by the pickup, and its price allows for that. This
    // pay then gains it so little that another broker's load toward home wins the truck.
    assert_eq!(book_early(2_800)?, (39, vec![(3, Reason::BetterLoad)]));
    assert_eq!(book_early(3_600)?, (40, vec![]));
    Ok(())
}
