// The equipment, costs and temperament of a carrier, which is one driver with one truck.

import ./freight { Rig }
import ./units { CityId, PerMile, Price }

pub data Carrier {
  rig: Rig,
  starts_in: CityId,
  // Fuel and wear, loaded or empty.
  cost_per_mile: PerMile = 1.10,
  // The least that it wants to clear for each hour of a trip, asleep or awake.
  min_hourly: Price = 15,
}
