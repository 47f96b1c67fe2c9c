//! A small map with one carrier: A --100-- B --400-- C.

use broker_desk::region::dollars;
use broker_desk::Result;
use stet_truckers::*;

pub const A: CityId = CityId(0);
pub const B: CityId = CityId(1);
pub const C: CityId = CityId(2);
pub const VAN: CarrierId = CarrierId(0);

/// A dry van that lives and starts in A, with every setting at its default.
pub fn usual_van() -> Carrier {
    Carrier::with_defaults(Rig::with_defaults(Trailer::DryVan), A, A)
}

/// A game with no lanes, whose only carrier is `VAN`.
pub fn new_game(carrier: Carrier) -> Result<Simulation> {
    let cities = vec![City { lanes: vec![] }; 3];
    let roads = vec![Road { from: A, to: B, miles: 100 }, Road { from: B, to: C, miles: 400 }];
    Ok(Simulation::new(&Scenario::with_defaults(cities, roads, vec![carrier]))?)
}

pub fn stop(city: CityId, opens: i64, closes: i64) -> Appointment {
    Appointment::with_defaults(city, opens, closes)
}

pub fn load_for(pickup: Appointment, delivery: Appointment) -> Load {
    let freight = Freight { needs: Trailer::DryVan, pounds: 40_000, pickup, delivery };
    Load::with_defaults(freight, dollars(3_000))
}
