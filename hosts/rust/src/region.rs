//! Six cities, their carriers, and the customers' loads.

use crate::Result;
use stet_truckers::*;

pub const CITIES: [&str; 6] =
    ["Chicago", "Indianapolis", "St. Louis", "Memphis", "Nashville", "Atlanta"];

const CARRIERS: i64 = 36;

const ROADS: [(i64, i64, i64); 9] = [
    (0, 1, 185),
    (0, 2, 297),
    (1, 2, 243),
    (1, 4, 289),
    (2, 3, 284),
    (2, 4, 309),
    (3, 4, 212),
    (3, 5, 384),
    (4, 5, 248),
];

/// Other brokers' runs, as (from, to, dollars for a dry van, loads a week). Freight out of Chicago
/// is good, and freight out of Memphis is poor.
const LANES: [(usize, i64, i64, i64); 12] = [
    (0, 5, 1900, 10),
    (0, 3, 1600, 10),
    (1, 4, 800, 7),
    (1, 5, 1350, 7),
    (2, 0, 750, 7),
    (2, 4, 800, 7),
    (3, 0, 1100, 4),
    (3, 5, 750, 4),
    (4, 0, 1100, 7),
    (4, 2, 750, 7),
    (5, 1, 1250, 8),
    (5, 3, 950, 8),
];

pub fn dollars(amount: i64) -> Usd {
    Usd::from_units(amount * 100)
}

pub fn scenario(seed: i64) -> Scenario {
    let mut cities = vec![City { lanes: Vec::new() }; CITIES.len()];
    for (from, to, pay, loads_per_week) in LANES {
        for (needs, percent) in [(Trailer::DryVan, 100), (Trailer::Flatbed, 110)] {
            let pay = dollars(pay * percent / 100);
            cities[from].lanes.push(Lane { to: CityId(to), needs, pay, loads_per_week });
        }
    }

    let roads = ROADS.map(|(from, to, miles)| Road { from: CityId(from), to: CityId(to), miles });
    let carriers = (0..CARRIERS).map(|number| {
        let rig = Rig::with_defaults(trailer(number as usize));
        let (home, starts_in) = (CityId(number / 6), CityId(number % 6));
        Carrier {
            starting_hours_away: number * 4,
            patience: 2 + number % 8,
            ..Carrier::with_defaults(rig, home, starts_in)
        }
    });

    Scenario { seed, ..Scenario::with_defaults(cities, roads.to_vec(), carriers.collect()) }
}

fn trailer(number: usize) -> Trailer {
    [Trailer::DryVan, Trailer::Reefer, Trailer::DryVan, Trailer::Flatbed, Trailer::DryVan]
        [number % 5]
}

/// The customers' loads follow a fixed pattern, so that two trainees' weeks can be compared.
pub fn customer_load(simulation: &Simulation, number: usize) -> Result<Load> {
    let from = CityId((number * 5 % 6) as i64);
    let to = CityId((from.0 + 1 + (number * 3 / 2 % 5) as i64) % 6);
    let miles = simulation.miles(from, to)?;
    let opens = simulation.now()? + 8;
    let due = opens + 14 + miles / 30;

    let freight = Freight {
        needs: trailer(number),
        pounds: 40_000,
        pickup: Appointment::with_defaults(from, opens, opens + 10),
        delivery: Appointment::with_defaults(to, due - 16, due),
    };

    Ok(Load {
        late_fee_per_hour: dollars(25),
        pickup_delay: [0, 0, 3, 0, 1, 0, 6][number % 7],
        delivery_delay: [0, 2, 0][number % 3],
        ..Load::with_defaults(freight, dollars(300 + miles * 23 / 10))
    })
}
