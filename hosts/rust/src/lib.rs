//! A small stand-in for the training game: a map, some customers, and a trainee who follows a script.

pub mod region;

use region::dollars;
use stet_truckers::{Load, LoadId, Report, Simulation, Status, Usd};

pub type Result<T> = std::result::Result<T, Box<dyn std::error::Error>>;

/// A broker's desk. Its trainee offers each load to every carrier, for a share of the customer's
/// price, and raises the offer to all of that price when the pickup is about to close.
pub struct Desk {
    pub simulation: Simulation,
    /// The loads so far, in the order of their ids.
    pub loads: Vec<Load>,
    opening_percent: i64,
}

impl Desk {
    pub fn new(opening_percent: i64, seed: i64) -> Result<Desk> {
        let simulation = Simulation::new(&region::scenario(seed))?;
        Ok(Desk { simulation, loads: Vec::new(), opening_percent })
    }

    /// Plays one hour. A customer calls with a load every six.
    pub fn play_hour(&mut self) -> Result<Report> {
        let now = self.simulation.now()?;
        if now % 6 == 0 {
            let load = region::customer_load(&self.simulation, self.loads.len())?;
            self.simulation.post(&load)?;
            self.loads.push(load);
        }

        for (index, load) in self.loads.iter().enumerate() {
            let id = LoadId(index as i64);
            let pay = self.price(load, now);
            match self.simulation.status(id)? {
                Status::Open => self.simulation.offer(id, pay, None)?,
                Status::Offered(offer) if offer.pay != pay => {
                    self.simulation.offer(id, pay, None)?
                }
                _ => {}
            }
        }

        Ok(self.simulation.advance()?)
    }

    fn price(&self, load: &Load, now: i64) -> Usd {
        let is_urgent = load.freight.pickup.closes - now <= 2;
        let percent = if is_urgent { self.opening_percent.max(100) } else { self.opening_percent };
        dollars(load.customer_pays.units() / 100 * percent / 100)
    }
}
