// The third step of an hour: each carrier thinks again about the loads that aren't yet on board.

part of truckers

fn Simulation.reconsider(edit self, edit report: Report) {
  claim report.keeps_up(@board, old report, old @board)
  claim @stands_as(old self)
    and report.pickups == old report.pickups
    and report.deliveries == old report.deliveries
  claim every truck in @trucks { truck.has_next_in_hand(@highways) }

  for index in 0..@trucks.size {
    has_abandoned = @reconsider_present(CarrierId(index), edit report)
    @reconsider_next(CarrierId(index), has_abandoned, edit report)
  }
}

// Returns whether the carrier abandoned its present load.
fn Simulation.reconsider_present(edit self, carrier: CarrierId, edit report: Report) -> Bool {
  claim report.keeps_up(@board, old report, old @board)
  claim @stands_as(old self) and @keeps_other_trucks_of(old self, carrier)
  claim result
    == (old @trucks[Int(carrier)].trip is not none and @trucks[Int(carrier)].trip is none)

  reason = @trucks[Int(carrier)].second_thoughts(@highways, @hour) else return false
  @abandon(carrier, reason, proof_only(none), edit report)
  true
}

// Has a carrier give back a next load that has fallen through, or take it up if it's now free.
fn Simulation.reconsider_next(
  edit self,
  carrier: CarrierId,
  has_abandoned: Bool,
  edit report: Report,
) {
  proved require @trucks.get(Int(carrier)) is some(truck)
    and (not has_abandoned or truck.trip is none)
  claim report.keeps_up(@board, old report, old @board)
  claim @stands_as(old self) and @keeps_other_trucks_of(old self, carrier)
  claim @trucks[Int(carrier)].has_next_in_hand(@highways)

  // **Next load.** One that has fallen through is reported, with that reason.
  spec before = old @trucks[Int(carrier)]
  claim if before.has_lost_next(@highways, has_abandoned) {
    before.next_booking() is some(booking)
      and report.abandonments
        == old report.abandonments
          + [Abandonment { load: booking.load, carrier, reason: :earlier_load }]
  }

  edit truck = @trucks[Int(carrier)]
  booking = truck.next_booking() else return
  if truck.must_give_back_next(@highways, @hour, has_abandoned) {
    truck.give_back_next(@highways, has_abandoned)
    @board.reopen(booking.load)
    report.abandonments.push(Abandonment { load: booking.load, carrier, reason: :earlier_load })
  } else if truck.is_free() {
    truck.start_next(@highways)

    // A driver who has fallen due since booking this load may leave it in this same report. Whether
    // it does would only matter to a next load, and it now has none.
    _ = @reconsider_present(carrier, edit report)
  }
}

// Has a carrier give up its present load. `instead` is any trip that it leaves for.
fn Simulation.abandon(
  edit self,
  carrier: CarrierId,
  reason: Reason,
  instead: ProofOnly<Trip?>,
  edit report: Report,
) {
  // **Cause.** The reason that's reported is the true one.
  proved require @trucks.get(Int(carrier)) is some(truck)
    and not truck.is_loaded()
    and truck.may_abandon(@highways, @hour, reason, instead)
  claim report.abandonments
    == old report.abandonments + match (old @trucks[Int(carrier)]).booking() {
      some(booking) => [Abandonment { load: booking.load, carrier, reason }]
      none => []
    }

  claim report.keeps_up(@board, old report, old @board)

  held = @trucks[Int(carrier)].booking()
  @trucks[Int(carrier)].abandon(@highways, @hour, proof_only(reason), instead)
  booking = held else return
  @board.reopen(booking.load)
  @barred.add((booking.load, carrier))
  report.abandonments.push(Abandonment { load: booking.load, carrier, reason })
}
