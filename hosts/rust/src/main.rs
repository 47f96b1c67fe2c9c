//! Plays a week at the desk, and prints what happens. The argument is the trainee's opening offer,
//! as a percentage of the customer's price.

use broker_desk::region::{dollars, CITIES};
use broker_desk::{Desk, Result};
use std::collections::BTreeMap;
use stet_truckers::{Abandonment, CarrierId, LoadId, Report, Usd};

/// Scoring is the game's job. This stands for the goodwill that a missed load costs.
const MISSED_LOAD_PENALTY: i64 = 300;

fn main() -> Result<()> {
    let percent = std::env::args().nth(1).map_or(Some(80), |text| text.parse().ok());
    let percent =
        percent.filter(|n| (0..=200).contains(n)).ok_or("give a percentage from 0 to 200")?;

    let mut desk = Desk::new(percent, 1)?;
    let mut refusals = BTreeMap::new();
    let (mut delivered, mut late, mut missed) = (0, 0, 0);
    for hour in 0..7 * 24 {
        let report = desk.play_hour()?;
        for (LoadId(id), news) in news(&report) {
            let freight = desk.loads[id as usize].freight;
            let [from, to] =
                [freight.pickup, freight.delivery].map(|stop| CITIES[stop.city.0 as usize]);
            println!(
                "day {} {:02}:00  load {id}, {from} to {to}: {news}",
                hour / 24 + 1,
                hour % 24
            );
        }

        for refusal in &report.refusals {
            *refusals.entry(refusal.reason).or_insert(0) += 1;
        }
        delivered += report.deliveries.len();
        late += report.deliveries.iter().filter(|delivery| delivery.hours_late > 0).count();
        missed += report.missed.len();
    }

    println!("\nRefusals:");
    for (reason, count) in refusals {
        println!("{count:5} {}", reason.as_ref());
    }

    let books = desk.simulation.books()?;
    println!("\n{delivered} delivered, {late} of them late, and {missed} missed.");
    println!(
        "Revenue ${}, carrier pay ${}, margin ${}.",
        books.revenue, books.carrier_pay, books.margin
    );
    let score = books.margin.units() - dollars(MISSED_LOAD_PENALTY).units() * missed as i64;
    println!(
        "Score ${}, after ${MISSED_LOAD_PENALTY} for each missed load.",
        Usd::from_units(score)
    );
    Ok(())
}

fn news(report: &Report) -> Vec<(LoadId, String)> {
    let name = |carrier: CarrierId| format!("carrier {}", carrier.0);
    let mut news = Vec::new();
    for booking in &report.acceptances {
        news.push((booking.load, format!("{} accepts ${}", name(booking.carrier), booking.pay)));
    }
    for Abandonment { load, carrier, reason } in &report.abandonments {
        news.push((*load, format!("{} abandons it ({})", name(*carrier), reason.as_ref())));
    }
    for delivery in &report.deliveries {
        let timing = match delivery.hours_late {
            0 => "on time".to_string(),
            hours => format!("{hours} h late"),
        };
        news.push((delivery.load, format!("delivered {timing}, margin ${}", delivery.margin)));
    }
    for load in &report.missed {
        news.push((*load, "missed".to_string()));
    }
    news
}
