# Notes

## Open questions about the spec
None.

## Rules that must always hold
A rule's name also labels its claims, so `git grep -F '**Cause'` finds those of **Cause**.

- **Fit.** A carrier never accepts a load that doesn't fit its trailer.
- **Reach.** A carrier never accepts a load that it doesn't expect to pick up and deliver in time, with
  its rest included. For a next load, that's after its present load and any time off. So a load is only
  ever late because its own pickup held the truck.
- **Rest.** Nobody drives past the game's limits, even after a dock delay, or faster than the game's speed.
- **One carrier.** A load never has two carriers.
- **One ending.** Every load comes to just one end: it's delivered or it's missed. One that's accepted is
  delivered or abandoned, and is never missed in the report that has it as abandoned.
- **Paid once.** A delivered load is paid for exactly once, at the agreed pay, and no other load is paid
  for. The broker's margin is exactly what customers paid, less what carriers were paid.
- **Cost.** No carrier accepts less than it costs to run the miles, empty and loaded. A next load's are
  counted from where the carrier will be free.
- **Cause.** A carrier abandons its present load only because it takes a better one, a pickup holds it too
  long, or it has fallen due home since accepting, and didn't price the load for that. The reason given
  says which. A better load beats both the gain now and the gain when accepted by at least the carrier's
  loyalty, and a tie never wins. Only falling due in that way lowers the gain when accepted, and by no
  more than the charge for being due.
- **Reported.** A report has every acceptance, abandonment, pickup, delivery and missed load of its hour, once.
- **Time off.** A driver's hours away start again when, and only when, it has spent its `home_hours` in a
  row at home with no present load, due or not. Holding a next load makes no difference.
- **Low pay.** A carrier never says `low_pay` to pay that covers both the haul, less its discounts, and the
  cost of the loaded miles.
- **Lanes.** A carrier never counts on a lane whose average pay is no more than its own cost for the loaded
  miles. One that's due home when it would set out counts on no lane at all, so apart from `switching` it
  prices a load just as it would on a map with none.
- **Home.** From the same start, later appointments never earn a bigger discount for going home.
- **Next load.** A carrier holds at most one next load, which is the trainee's. While it does, it takes no
  other freight, trades neither load, and never leaves its present load for `wants_home`. A delay on one
  load never makes the next late, or strands it: the next is given back, for `earlier_load`, in the first
  hour that the carrier doesn't expect to keep its appointments. It's also given back if the carrier
  abandons its present load, and the pay doesn't cover the miles from where it stands. Nothing else loses it.
- **No foresight.** No price, answer or free hour reveals a dock delay that hasn't yet happened.
- **Postponing.** A postponement moves one load's appointments, and changes no customer's price, carrier,
  agreed pay or gain when accepted. No freight is loaded or unloaded before its appointment opens, as last
  postponed. A postponement that would put the load out of its carrier's reach is turned down, and one
  that's turned down changes nothing.

## Other rules that a player would notice
### Driving and docks
- A part of an hour of driving counts as a whole one, and a truck can't turn around between cities.
- The rest rules limit driving, the shift, driving without a break and the work cycle. There are no
  split rests, and no rolling eight days.
- Time at a dock is work. Waiting for an appointment or for a load is off duty, and can count as rest.
- Arriving at an appointment's closing hour is on time. A delay at the delivery dock isn't lateness.
- A load's pickup delay holds every truck that comes for it. Freight that's fully loaded is never abandoned.
- An empty truck drives to where its next likely load is, or home if it's due there, and still weighs
  offers on the way.

### Offers and money
- Of two offers that are as far above its asking prices, a carrier takes the load that was posted
  first, and the trainee's before another broker's. When several carriers want a load, chance decides.
- Pay that isn't `low_pay`, but is less than `running_cost`, is refused for `empty_miles`. From there up
  to the price without `switching`, a refusal names the largest extra.
- A refusal is only repeated if its reason changes, or the load is offered again or postponed.
- Withdrawing succeeds on an open load that has no offer. A booking can't be canceled or repriced.
- A load can be accepted and abandoned in the same report.
- A carrier that's barred from a load says `abandoned_before` even when it's busy.
- Late fees come out of the broker's revenue, and never take a load's below zero.
- Other brokers' loads pay within 20% of their lane's average, have no appointments and no delays, and
  don't run out when many trucks want them. A truck is offered at most one an hour, from the city that
  it's in or is driving to.
- A lane that would earn a carrier nothing is still offered to it. One that clears the cost of its miles
  counts toward its next likely load, however far away it is, and even if it would refuse most of its loads.

### Home
- A charge for home goes by the hours away when the trip would end, and a discount by those when the
  driver would set out.
- A driver who only expects to fall due after setting out still counts on its likely loads.
- The charge for falling due comes off a load's gain when accepted, and is already in its gain now, so
  it's charged once.
- A driver who's due takes nothing but a next load during its time off at home. One who isn't due has
  no free hour there: it weighs offers as starting now, and leaves for its next likely load.
- Waiting at home with no present load isn't time away. Starting a load or driving off ends a wait.
  Those shorter than `home_hours` count for nothing, and don't add up.
- A driver who was due when it booked its next load, and loses its time off by abandoning its load
  home, can't then leave the next one for `wants_home`.

### Next loads and postponements
- A truck's free hour leaves out any next load. Once a dock's planned hours are up, it allows one more there.
- A next load becomes the present one as soon as the carrier is empty and not on home time, and can be
  abandoned like any other from that hour's report.
- A driver who gives its next load back can leave its present one for `wants_home` from the report after.
- Postponements add up, and a load keeps its dock delays. One that was abandoned at the dock can be postponed.
- A postponement with several problems gets the first of `unknown_load`, `too_late`, `past_last_hour`
  and `would_be_late`.
- A next load that's already out of reach, because the load before it has just been postponed, is never
  turned down as `would_be_late`. It's given back if it's still out of reach after the next hour.
