//! A game that's far larger than a lesson would be.

use broker_desk::region::dollars;
use broker_desk::Result;
use std::collections::{HashMap, HashSet};
use stet_truckers::*;

/// The cities form a square grid with this many on a side.
const SIDE: i64 = 20;
const CITIES: i64 = SIDE * SIDE;
const CARRIERS: i64 = 1_000;

fn grid() -> Scenario {
    let mut roads = Vec::new();
    for city in 0..CITIES {
        let east = (city % SIDE < SIDE - 1).then_some(city + 1);
        let south = (city + SIDE < CITIES).then_some(city + SIDE);
        for to in [east, south].into_iter().flatten() {
            roads.push(Road { from: CityId(city), to: CityId(to), miles: 40 + city % 30 });
        }
    }

    let cities = (0..CITIES).map(|city| {
        let to = CityId((city * 7 + 3) % CITIES);
        let blocks = (city % SIDE - to.0 % SIDE).abs() + (city / SIDE - to.0 / SIDE).abs();
        let pay = dollars(150 + blocks * (90 + city % 11 * 2));
        City { lanes: vec![Lane { to, needs: Trailer::DryVan, pay, loads_per_week: 7 }] }
    });
    let carriers = (0..CARRIERS).map(|number| {
        let home = CityId(number % CITIES);
        Carrier::with_defaults(Rig::with_defaults(Trailer::DryVan), home, home)
    });

    Scenario::with_defaults(cities.collect(), roads, carriers.collect())
}

#[test]
fn a_month_with_a_thousand_carriers_keeps_its_books() -> Result<()> {
    let mut simulation = Simulation::new(&grid())?;
    let (mut booked, mut paid, mut margin) = (HashMap::new(), HashSet::new(), 0);
    for now in 0..30 * 24 {
        for number in now * 10..(now + 1) * 10 {
            let (from, to) = (CityId(number * 13 % CITIES), CityId(number * 29 / 3 % CITIES));
            let freight = Freight {
                needs: Trailer::DryVan,
                pounds: 40_000,
                pickup: Appointment::with_defaults(from, now + 12, now + 36),
                delivery: Appointment::with_defaults(to, now + 24, now + 90),
            };
            let miles = simulation.miles(from, to)?;
            let load = Load::with_defaults(freight, dollars(miles * 3));
            let id = simulation.post(&Load { pickup_delay: number % 6, ..load })?;
            simulation.offer(id, dollars(miles * (18 + number % 10) / 10), None)?;
        }

        let report = simulation.advance()?;
        for booking in report.acceptances {
            assert!(booked.insert(booking.load, booking).is_none());
        }
        for gone in report.abandonments {
            assert_eq!(
                booked.remove(&gone.load).map(|booking| booking.carrier),
                Some(gone.carrier)
            );
        }
        for Delivery { load, carrier, carrier_pay: pay, revenue, .. } in report.deliveries {
            assert_eq!(booked.remove(&load), Some(Booking { load, carrier, pay }));
            assert!(paid.insert(load));
            margin += revenue.units() - pay.units();
        }
        assert_eq!(report.margin.units(), margin);
    }

    println!("{} were delivered", paid.len());
    assert!(paid.len() > 1_000, "only {} were delivered", paid.len());
    Ok(())
}
