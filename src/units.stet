// The numbers that the game passes in. Their ranges are far beyond any real freight, and are there
// so that prices and times can't overflow.

pub const last_hour = 1_000_000

// A time, in whole hours since the simulation began.
pub type Hour = Int where 0 <= it <= last_hour

// A length of time.
pub type Hours = Int where 0 <= it <= 10_000

// A length of time that can't be zero.
pub type Period = Int where 1 <= it <= 10_000

// Once around the Earth.
pub const max_miles = 25_000

pub type Miles = Int where 1 <= it <= max_miles

// A city's position in the scenario's list.
pub type CityId = distinct Int

pub type MilesPerHour = Int where 1 <= it <= 1_000

pub type Pounds = Int where 1 <= it <= 10_000_000

pub type Usd = Decimal(2)

pub type Price = Usd where 0 <= it <= 1_000_000

pub type PerMile = Usd where 0 <= it <= 100

// A carrier's position in the scenario's list.
pub type CarrierId = distinct Int

// Loads are numbered from 0, in the order that they're posted.
pub type LoadId = distinct Int
