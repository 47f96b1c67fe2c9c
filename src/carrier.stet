// The equipment, costs and temperament of a carrier, which is one driver with one truck.

import ./freight { Rig }
import ./units { CityId, Hours, PerMile, Period, Price }

pub data Carrier {
  rig: Rig,
  home: CityId,
  starts_in: CityId,
  // Fuel and wear, loaded or empty.
  cost_per_mile: PerMile = 1.10,
  // The least that it wants to clear for each hour of a trip, asleep or awake.
  min_hourly: Price = 15,
  // How much better off it has to be to abandon a load that it has accepted. At 0, a cent will do.
  loyalty: Price = 150,
  // The longest delay that it will sit through at a pickup. It leaves empty if it's held longer.
  patience: Hours = 4,
  // After this many hours away it's due home, and heads there whenever it has no load.
  tour_hours: Period = 168,
  // How long it then stays. Due or not, this many hours in a row at home with no load are its time
  // off, and start its hours away again.
  home_hours: Period = 36,
  // What it would give to end a load one mile nearer home, at the end of a tour. The wish grows in
  // proportion to its time away: by the trip's end for a charge, and by its start for a discount.
  home_pull: PerMile = 0.50,
  // How long it has been away when the game begins.
  starting_hours_away: Hours = 0,
}

pub fn Carrier.is_due_home(self, hours_away: Int) -> Bool { hours_away >= @tour_hours }
