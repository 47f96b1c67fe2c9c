# Notes

## Open questions about the spec
- Who pays for lateness? The spec doesn't say. Here the customer takes a fee off the broker's
  revenue, and the carrier gets the agreed pay, since only a dock can make it late.
- Is a load that's never hauled paid for? "Paid for exactly once" is taken to mean on delivery. A load
  that nobody picks up earns and costs nothing, and a carrier that abandons one gets nothing.
- Which rest rules can the game supply? Here: limits on driving, the shift, driving without a break
  and the work cycle, all in whole hours. There are no split rests, and no rolling eight days.

## Rules that must always hold
1. A carrier never accepts a load that doesn't fit its trailer.
2. A carrier never accepts a load that it doesn't expect to pick up and deliver in time, with its
   rest included. So a load is only ever late because a dock held the truck.
3. Nobody drives past the game's limits, even after a dock delay.
4. A load never has two carriers.
5. A delivered load is paid for exactly once, at the agreed pay, and no other load is paid for.
6. The broker's margin is exactly what customers paid, less what carriers were paid.
7. No carrier accepts less than it costs to run the miles.
