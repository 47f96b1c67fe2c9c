# Reviews

## 2027-01-07, after postponing was added
**No bug was found.**

### What was tried
All of it was through a Rust caller, which isn't committed.
- 20,000 random games of 300 hours, on odd maps, speeds and rest rules, with offers within a cent of
  the quote, ties, dock delays and some 650,000 postponed bookings. Each hour's answers were checked
  against the quotes, each free hour against what happened, and each dock time and payment against the
  load. Postponed loads were quoted just as twins that were posted with the new times.
- Unknown and extreme ids, hours out of range, and 2,048 mixes of the smallest and largest numbers.
  Nothing panicked, and the game went on after each bad call.
- Size. A day with 100,000 standing offers and one carrier took 0.3 seconds, and the demo's fleet ran
  past hour 1,000,000 in 3. Starting with 1,000 cities and 1,000 carriers took 14.

### For the owner to decide
These follow README.md and NOTES.md, but could teach a trainee the wrong thing. Unless it says
otherwise, A to B is 100 miles, B to C is 400, and one default dry van lives and starts in A.

1. **A postponement can be turned down as `would_be_late`,** which the ticket doesn't provide for. It's
   the open question in NOTES.md. With a load from B (2 to 2) to C (2 to 12) booked, 3 to 9 hours are
   turned down at time 1. The trainee can't cancel a booking, so the truck loads at the old time. It
   isn't rare: in the demo's region, postponing each new booking by 1 to 12 hours met it 214 times in 7,122.
2. **Postponing both of a truck's loads by the same hours can lose the second.** Offer $1,000 at time 0
   for B (3 to 4) to A (3 to 30), and at time 1 for A (9 to 10) to B (9 to 13). At time 2, postpone the
   first and then the second by any of 2 to 8 hours. Both calls are granted, and the second is given back
   at hour 3. By 9 hours, both are kept in that order, but in the other the second is `would_be_late`.
3. **A next load that the trainee's own postponement cost can't go back to its carrier.** Book A (2 to 4)
   to C (2 to 30), and then C (16 to 20) to B (16 to 60), at $1,000 each. Postpone the first by 24 hours,
   and the second by 24 one report later. The carrier has given it back, and says `abandoned_before`.
4. **A driver can leave for `wants_home` after a week parked at home,** since waiting for a pickup is time
   away. Book A (2 to 8) to C (2 to 40) at $1,200, and postpone it by 168 hours at time 1. The truck never
   moves, abandons the load at hour 168, and then takes 36 hours off. The load is missed.
5. **A driver who priced a load as due waits out any postponement.** One who has been away for 160 hours
   accepts B (10 to 14) to C (10 to 40) at its quote. Postponed by 10,000 hours, it waits 100 miles
   from home for all of them, and hauls the load for the same pay.
6. **A truck can't fit a job into the wait.** Book B (10 to 14) to C (10 to 40) at $1,200, and postpone it
   by 72 hours at time 1. Offered $567.93 for B (4 to 8) to A (4 to 20), the carrier abandons the first as
   `better_load`, though it's empty again 72 hours before that pickup opens.
7. **`busy` can hide the real trouble.** `post` takes a load from A (20 to 24) to B (0 to 5), which nobody
   could deliver. An empty truck says `misses_delivery`, but one that's loading and free at hour 6 says `busy`.
8. **A truck chases a lane that earns a cent,** which is the limit that README.md names. With one such lane
   on the map, 2,000 miles off, the truck sets out in the first hour, and then says `misses_pickup` to a
   load that's open until hour 24 in the city that it left.

## 2027-01-07, a second look, mainly at prices
**No bug was found.** The last review checked answers against the quotes, so this one checked the quotes.

### What was tried
All of it was through the demo, or a Rust caller that isn't committed.
- 6,000 random games of 400 hours, beside an hour-by-hour model. They agreed on every part of 4.8 million
  quotes, next loads included, on each refusal's reason and when it's repeated, on `driving_left`, and on
  where empty trucks go. The model leaves out `switching`. It takes its formulas and rounding from the code
  where README.md gives none, so it doesn't show that they're the right ones.
- A twin of each game, with longer dock delays on its later loads, and each postponement made an hour at a
  time. Reports and trucks were the same until a delay could have shown.
- Chance. Five equal trucks shared 10,000 ties evenly, and lanes were offered at their weekly rates.
- The same game on 16 threads at once, and one moved to a new thread each hour, all with the same reports.
  Starting and dropping 9,000 games leaked no memory.
- Scenarios that are empty, have an island or an unknown city, or span 25,000 and 25,001 miles. Odd text as
  money, and the demo with good and bad arguments.
- Large fleets. Starting took 4 seconds with 135 cities, 18,000 lanes and 10,000 carriers, and 37 with 900
  cities and 5,000 carriers.

### For the owner to decide
These too follow README.md and NOTES.md, and the map and the carrier are as above.

1. **A driver who's due turns down a well-paid load home, and then drives the same road empty.** It charges
   for the freight that it would leave behind, though it's leaving anyway. Start it in C, away for 168 hours,
   with a lane from C to B at $1,000 and 7 loads a week. For C (0 to 4) to A (0 to 40), whose miles cost $550,
   it asks $1,337.68, with $835 of `reload`. It refuses $1,200 for `poor_reload`, and is home, empty, at hour
   11. In the demo's region, due drivers drove out of a city empty 4,914 times, and in 3,155 of them had
   just asked over one and a half times the miles' cost for a load straight home.
2. **The discount for going home grows the longer a load keeps the driver from home.** With no lanes, that
   driver gives $272.32 off for the same load, and $522.32 if it's a week later. That can pay for the whole
   wait: one with a `home_pull` of $2, at the end of a 48-hour tour, asks $550 whether the pickup is now or at
   hour 1,000, and waits in C for it.
3. **A driver can abandon a load for `wants_home`, and then drive that load's route empty, away from home.**
   It has been away for 143 hours. Book B (24 to 28) to C (24 to 60) at its quote, and at time 1 book C (36 to
   70) to B (36 to 110) at $1,500. At time 5, postpone the first by 24 hours. It abandons that in B at hour
   25, and runs to C for the second.
4. **An abandoned load isn't always open again,** though the comment on `Abandonment` tells the game that it
   "needs a new offer". Book A (0 to 4) to C (0 to 30) at $1,000, with a pickup delay of 5. At hour 6 it's
   both abandoned and missed, so `offer` is `not_open`, `postpone` is `too_late`, and the trainee has no turn
   to save it. In 500 of the demo's weeks, that was 372 of 1,002 abandonments for `held_at_dock`.
5. **An hour's delay can cost a next load that has 34 hours to spare.** Start the driver in B, away for 161
   hours. Book B (0 to 4) to A (0 to 30) at $500, and at time 1 book A (10 to 40) to C (10 to 80) at $2,900.
   A delivery delay of 1 makes it due at home, so it gives the second back at hour 6 to take its time off,
   though it had already charged for being due. The reason is `earlier_load`, which doesn't mention home.
6. **A wider appointment can raise the price, and lose the truck.** Book B (10 to 14) to C (10 to 40) at
   $1,200. At time 1, $740 wins the truck for B (10 to 14) to A (10 to 80). If that pickup closes at 60, it's
   only weighed as a next load, so the carrier asks $826.67, and says `empty_miles`.
7. **A fully rested driver can say `tired`,** since the usual rest leaves out breaks. Make B to C 500 miles,
   and have the carrier live in C and start in A. At time 0 it refuses $1,010 for A (0 to 0) to C (0 to 60)
   as `tired`, though no fresher driver exists.
8. **More freight in a city can make its trucks cheaper,** since its lanes are averaged. With a lane from A
   to B at $1,000 and 7 loads a week, the carrier asks $480.08 for A (0 to 4) to B (0 to 30). Add a lane from
   A to C at $600 and 20 a week, and it asks $356.78.
