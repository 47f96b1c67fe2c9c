# Reviews

## 2027-01-07, after postponing was added
**No bug was found.**

### What was tried
All of it was through a Rust caller, which isn't committed.
- 20,000 random games of 300 hours, on odd maps, speeds and rest rules, with offers within a cent of
  the quote, ties, dock delays and some 650,000 postponed bookings. Each hour's answers were checked
  against the quotes, each free hour against what happened, and each dock time and payment against the
  load. Postponed loads were quoted just as twins that were posted with the new times.
- Unknown and extreme ids, hours out of range, and 2,048 mixes of the smallest and largest numbers.
  Nothing panicked, and the game went on after each bad call.
- Size. A day with 100,000 standing offers and one carrier took 0.3 seconds, and the demo's fleet ran
  past hour 1,000,000 in 3. Starting with 1,000 cities and 1,000 carriers took 14.

### For the owner to decide
These follow README.md and NOTES.md, but could teach a trainee the wrong thing. Unless it says
otherwise, A to B is 100 miles, B to C is 400, and one default dry van lives and starts in A.

1. **A postponement can be turned down as `would_be_late`,** which the ticket doesn't provide for. It's
   the open question in NOTES.md. With a load from B (2 to 2) to C (2 to 12) booked, 3 to 9 hours are
   turned down at time 1. The trainee can't cancel a booking, so the truck loads at the old time. It
   isn't rare: in the demo's region, postponing each new booking by 1 to 12 hours met it 214 times in 7,122.
2. **Postponing both of a truck's loads by the same hours can lose the second.** Offer $1,000 at time 0
   for B (3 to 4) to A (3 to 30), and at time 1 for A (9 to 10) to B (9 to 13). At time 2, postpone the
   first and then the second by any of 2 to 8 hours. Both calls are granted, and the second is given back
   at hour 3. By 9 hours, both are kept in that order, but in the other the second is `would_be_late`.
3. **A next load that the trainee's own postponement cost can't go back to its carrier.** Book A (2 to 4)
   to C (2 to 30), and then C (16 to 20) to B (16 to 60), at $1,000 each. Postpone the first by 24 hours,
   and the second by 24 one report later. The carrier has given it back, and says `abandoned_before`.
4. **A driver can leave for `wants_home` after a week parked at home,** since waiting for a pickup is time
   away. Book A (2 to 8) to C (2 to 40) at $1,200, and postpone it by 168 hours at time 1. The truck never
   moves, abandons the load at hour 168, and then takes 36 hours off. The load is missed.
5. **A driver who priced a load as due waits out any postponement.** One who has been away for 160 hours
   accepts B (10 to 14) to C (10 to 40) at its quote. Postponed by 10,000 hours, it waits 100 miles
   from home for all of them, and hauls the load for the same pay.
6. **A truck can't fit a job into the wait.** Book B (10 to 14) to C (10 to 40) at $1,200, and postpone it
   by 72 hours at time 1. Offered $567.93 for B (4 to 8) to A (4 to 20), the carrier abandons the first as
   `better_load`, though it's empty again 72 hours before that pickup opens.
7. **`busy` can hide the real trouble.** `post` takes a load from A (20 to 24) to B (0 to 5), which nobody
   could deliver. An empty truck says `misses_delivery`, but one that's loading and free at hour 6 says `busy`.
8. **A truck chases a lane that earns a cent,** which is the limit that README.md names. With one such lane
   on the map, 2,000 miles off, the truck sets out in the first hour, and then says `misses_pickup` to a
   load that's open until hour 24 in the city that it left.
