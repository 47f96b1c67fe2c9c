// What a carrier asks for a load, and why.

import ./carrier { Carrier }
import ./forecast { Highways, Schedule }
import ./market { LikelyLoad, usual_rest }
import ./rest { RestRules }
import ./units { Usd }

// Why a carrier won't take a load, or has abandoned one.
pub type Reason =
  | wrong_trailer
  | too_heavy
  // It holds a next load. Or it has freight on board or is at a dock, and won't be free in time.
  | busy
  // It's due home, and is taking time off there that won't end in time.
  | home_time
  // It couldn't make the pickup, even if it never rested.
  | misses_pickup
  // It couldn't make the delivery, even if it never rested.
  | misses_delivery
  // The rest rules would make it late, if it set out now and drove whenever they allow. It doesn't
  // plan a later start or an early rest, so it may take the same load in a later hour.
  | needs_rest
  // The pay is less than the haul with its discounts taken off, or than the loaded miles cost.
  | low_pay
  // The pay would do for the haul, but doesn't cover the cost of the empty miles too. Or it covers
  // that but not the extras, and the largest is the empty run to the pickup.
  | empty_miles
  // The largest extra is the rest that this driver needs, beyond what's usual.
  | tired
  // The largest extra is the wait for the appointments.
  | long_wait
  // The largest extra is for the poor freight where the load ends.
  | poor_reload
  // The largest extra is for the wish to get home. If it abandons a load for this, it has fallen
  // due home since accepting, hadn't priced the load for that, and holds no next load.
  | wants_home
  // The pay would do, but it prefers another load.
  | better_load
  // It left because the pickup's dock held it for longer than its patience.
  | held_at_dock
  // It once abandoned this load, for a reason other than `earlier_load`, and won't come back to it.
  | abandoned_before
  // It gave back its next load, because the load before was delayed, postponed or abandoned. It
  // weighs a new offer of that load like any other.
  | earlier_load

// The least that a carrier would take for a load, and the parts that it's made of.
pub data Quote {
  // The sum of the parts from `haul` to `home`, or `running_cost` if that's more, plus `switching`.
  asking: Usd,
  // What it costs the carrier to run the miles, empty and loaded.
  running_cost: Usd,
  // The part of `running_cost` that's for the loaded miles.
  loaded_cost: Usd,
  // The loaded miles, and the time for them, the docks and the usual rest.
  haul: Usd,
  // The miles and time to reach the pickup.
  empty_run: Usd,
  // Rest on the road, beyond what's usual for the loaded miles.
  extra_rest: Usd,
  // Time spent waiting for appointments to open.
  waiting: Usd,
  // How much worse the next likely load is at the far end than here. It's negative if it's better.
  // It's 0 for a driver who's due home at `starts_at`, since that one counts on no likely load.
  reload: Usd,
  // The price of ending further from home. It's negative for a load that goes toward home. A charge
  // goes by the hours away when the trip would end, and a discount by those at `starts_at`.
  home: Usd,
  // What it would take to tempt the carrier away from a load that it's on its way to pick up: what
  // that load counts for, plus its loyalty, or plus a cent if it has none.
  switching: Usd,
  // When the carrier would set out: its free hour for a next load, and otherwise the present time.
  starts_at: Int,
}

// Whether `asking` is made of the parts, of which only `reload` and `home` can be discounts.
pub spec fn Quote.adds_up(self) -> Bool {
  parts = @haul + @empty_run + @extra_rest + @waiting + @reload + @home
  @asking == max(@running_cost, parts) + @switching
    and @empty_run >= 0
    and @extra_rest >= 0
    and @waiting >= 0
    and @loaded_cost <= @running_cost
}

// What a carrier expects if it turns a load down, and if it delivers it.
pub data Outlook {
  here: LikelyLoad?,
  after: LikelyLoad?,
  miles_home_here: Int = 0,
  miles_home_after: Int = 0,
  hours_away: Int = 0,
}

// What a carrier would ask if it had no other load to give up.
pub fn quote(
  carrier: Carrier,
  outlook: Outlook,
  now: Int,
  schedule: Schedule,
  highways: Highways,
  rules: RestRules,
) -> Quote {
  claim result.asking >= carrier.cost_per_mile * (schedule.empty_miles + schedule.loaded_miles)
  claim result.switching == 0

  // An hour is worth what the next likely load would make of it.
  hourly: Usd = max(carrier.min_hourly, outlook.here?.hourly() else 0)

  empty_hours = highways.driving_hours(schedule.empty_miles)
  usual = usual_rest(rules, highways.driving_hours(schedule.loaded_miles))
  extra_rest_hours = max(0, schedule.rest_hours - usual)
  haul_hours = schedule.ends - now - empty_hours - extra_rest_hours - schedule.waiting_hours

  loaded_cost = carrier.cost_per_mile * schedule.loaded_miles
  haul = loaded_cost + hourly * haul_hours
  empty_run = carrier.cost_per_mile * schedule.empty_miles + hourly * empty_hours
  extra_rest = hourly * extra_rest_hours
  waiting = hourly * schedule.waiting_hours
  reload = shortfall(outlook.after, hourly) - shortfall(outlook.here, hourly)
  is_due = is_due_by_loading(carrier, outlook.hours_away, now, schedule)
  home = homesickness(carrier, outlook, now, schedule, is_due)

  running_cost = carrier.cost_per_mile * (schedule.empty_miles + schedule.loaded_miles)
  asking = max(running_cost, haul + empty_run + extra_rest + waiting + reload + home)
  Quote {
    asking,
    running_cost,
    loaded_cost,
    haul,
    empty_run,
    extra_rest,
    waiting,
    reload,
    home,
    switching: 0,
    starts_at: now,
  }
}

// Adds what the carrier would give up by abandoning its present load, with its loyalty.
pub fn Quote.with_switching(self, cost: Usd) -> Quote {
  switching: Usd = max(cost, 0)
  Quote { ..self, asking: @asking + switching, switching }
}

// How far a load falls short of paying for its hours.
fn shortfall(likely: LikelyLoad?, hourly: Usd) -> Usd {
  load = likely else return 0
  hourly * load.hours - load.profit
}

// A driver who expects to be due when loading begins prices the load as one who's due already.
pub fn is_due_by_loading(carrier: Carrier, hours_away: Int, now: Int, schedule: Schedule) -> Bool {
  carrier.is_due_home(hours_away + schedule.starts_loading - now)
}

// What being due home adds to a quote's `home`.
pub fn charge_for_being_due(
  carrier: Carrier,
  outlook: Outlook,
  now: Int,
  schedule: Schedule,
) -> Usd {
  spec detour = schedule.empty_miles
    + schedule.loaded_miles
    + outlook.miles_home_after
    - outlook.miles_home_here
  spec away_by_then = outlook.hours_away + schedule.ends - now
  claim if detour >= 0 and 0 <= outlook.hours_away <= away_by_then {
    (result - 0.01) * carrier.tour_hours <= carrier.home_pull * detour * away_by_then
  }

  spec further = outlook.miles_home_after - outlook.miles_home_here
  prove if detour >= 0 and 0 <= outlook.hours_away <= away_by_then {
    carrier.home_pull * detour * outlook.hours_away <= carrier.home_pull * detour * away_by_then
      and (further >= 0
        or carrier.home_pull * further * away_by_then
          <= carrier.home_pull * further * outlook.hours_away)
  }

  homesickness(carrier, outlook, now, schedule, is_due: true)
    - homesickness(carrier, outlook, now, schedule, is_due: false)
}

fn homesickness(
  carrier: Carrier,
  outlook: Outlook,
  now: Int,
  schedule: Schedule,
  is_due: Bool,
) -> Usd {
  further = outlook.miles_home_after - outlook.miles_home_here

  // A driver who's due home also minds a detour, or it could circle its home forever.
  detour = schedule.empty_miles + schedule.loaded_miles + further
  miles = if is_due { further + detour } else { further }

  // A charge grows with the trip's own hours. A discount mustn't, or it would reward a long wait.
  hours_away = if miles < 0 { outlook.hours_away } else { outlook.hours_away + schedule.ends - now }
  (carrier.home_pull * miles * hours_away).div(carrier.tour_hours, :down)
}

// How much better off some pay leaves the carrier than having no load would.
pub fn Quote.gain(self, pay: Usd) -> Usd { pay - (@asking - @switching) }

// Returns why the pay isn't enough. Once it covers the haul and all the miles, that's the largest
// extra.
pub fn Quote.objection(self, pay: Usd) -> Reason? {
  claim (result is none) == (pay >= @asking)
  claim if @adds_up() and @switching >= 0 {
    (result == :low_pay) == (pay < @haul + min(@reload, 0) + min(@home, 0) or pay < @loaded_cost)
  }

  if pay >= @asking { return none }
  if pay >= @asking - @switching { return :better_load }

  extras: List<(Reason, Usd)> = [
    (:empty_miles, @empty_run),
    (:tired, @extra_rest),
    (:long_wait, @waiting),
    (:poor_reload, @reload),
    (:wants_home, @home),
  ]

  without_extras = @haul + extras.sum(((_, cost)) => min(cost, 0))
  if pay < without_extras or pay < @loaded_cost { return :low_pay }
  if pay < @running_cost { return :empty_miles }

  (reason, _) = extras.max_by(((_, cost)) => cost) else panic("the list isn't empty")
  reason
}
