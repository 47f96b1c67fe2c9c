use stet_truckers::*;

fn main() -> Result<(), Box<dyn std::error::Error>> {
    let (chicago, memphis) = (CityId(0), CityId(1));
    let cities = vec![City { lanes: vec![] }; 2];
    let roads = vec![Road { from: chicago, to: memphis, miles: 530 }];
    let carrier = Carrier::with_defaults(Rig::with_defaults(Trailer::DryVan), chicago, chicago);
    let mut game = Simulation::new(&Scenario::with_defaults(cities, roads, vec![carrier]))?;

    let freight = Freight {
        needs: Trailer::DryVan,
        pounds: 40_000,
        pickup: Appointment::with_defaults(chicago, 0, 8),
        delivery: Appointment::with_defaults(memphis, 12, 36),
    };
    let load = game.post(&Load::with_defaults(freight, "1200".parse()?))?;

    game.offer(load, "700".parse()?, None)?;
    println!("{:?}", game.advance()?.refusals[0].reason); // LowPay

    game.offer(load, "950".parse()?, None)?;
    for _ in 0..24 {
        game.advance()?;
    }
    println!("{}", game.books()?.margin); // 250.00
    Ok(())
}
