// What a carrier asks for a load, and why.

import ./carrier { Carrier }
import ./forecast { Highways, Schedule }
import ./market { LikelyLoad, usual_rest }
import ./rest { RestRules }
import ./units { Usd }

// Why a carrier won't take a load.
pub type Reason =
  | wrong_trailer
  | too_heavy
  // It already has freight on board, or is at a dock.
  | busy
  // It couldn't make the pickup, even if it never rested.
  | misses_pickup
  // It couldn't make the delivery, even if it never rested.
  | misses_delivery
  // It could only be on time by breaking the rest rules.
  | needs_rest
  // The pay is too low, and no single extra accounts for that.
  | low_pay
  // The pay would do, but for the empty run to the pickup.
  | empty_miles
  // The pay would do, but for the extra rest that this driver needs.
  | tired
  // The pay would do, but for the wait for the appointments.
  | long_wait
  // The pay would do, but for the poor freight where the load ends.
  | poor_reload
  // The pay would do, but it prefers another load.
  | better_load

// The least that a carrier would take for a load, and the parts that it's made of.
pub data Quote {
  // The sum of the parts, or the cost of running the miles if that's more.
  asking: Usd,
  // The loaded miles, and the time for them, the docks and the usual rest.
  haul: Usd,
  // The miles and time to reach the pickup.
  empty_run: Usd,
  // Rest on the road, beyond what's usual for the loaded miles.
  extra_rest: Usd,
  // Time spent waiting for appointments to open.
  waiting: Usd,
  // How much worse the next likely load is at the far end than here. It's negative if it's better.
  reload: Usd,
}

// What a carrier expects if it turns a load down, and if it delivers it.
pub data Outlook { here: LikelyLoad?, after: LikelyLoad? }

pub fn quote(
  carrier: Carrier,
  outlook: Outlook,
  now: Int,
  schedule: Schedule,
  highways: Highways,
  rules: RestRules,
) -> Quote {
  claim result.asking >= carrier.cost_per_mile * (schedule.empty_miles + schedule.loaded_miles)

  // An hour is worth what the next likely load would make of it.
  hourly: Usd = max(carrier.min_hourly, outlook.here?.hourly() else 0)

  empty_hours = highways.driving_hours(schedule.empty_miles)
  usual = usual_rest(rules, highways.driving_hours(schedule.loaded_miles))
  extra_rest_hours = max(0, schedule.rest_hours - usual)
  haul_hours = schedule.ends - now - empty_hours - extra_rest_hours - schedule.waiting_hours

  haul = carrier.cost_per_mile * schedule.loaded_miles + hourly * haul_hours
  empty_run = carrier.cost_per_mile * schedule.empty_miles + hourly * empty_hours
  extra_rest = hourly * extra_rest_hours
  waiting = hourly * schedule.waiting_hours
  reload = shortfall(outlook.after, hourly) - shortfall(outlook.here, hourly)

  running_cost = carrier.cost_per_mile * (schedule.empty_miles + schedule.loaded_miles)
  asking = max(running_cost, haul + empty_run + extra_rest + waiting + reload)
  Quote { asking, haul, empty_run, extra_rest, waiting, reload }
}

// How far a load falls short of paying for its hours.
fn shortfall(likely: LikelyLoad?, hourly: Usd) -> Usd {
  load = likely else return 0
  hourly * load.hours - load.profit
}

// Returns why the pay isn't enough. That's the largest extra, if it covers the whole gap.
pub fn Quote.objection(self, pay: Usd) -> Reason? {
  claim (result is none) == (pay >= @asking)

  if pay >= @asking { return none }
  extras: List<(Reason, Usd)> = [
    (:empty_miles, @empty_run),
    (:tired, @extra_rest),
    (:long_wait, @waiting),
    (:poor_reload, @reload),
  ]

  (reason, largest) = extras.max_by(((_, cost)) => cost) else panic("the list isn't empty")
  if largest >= @asking - pay { reason } else { :low_pay }
}
