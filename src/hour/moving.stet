// The second step of an hour: each truck drives, works or rests, and deliveries are paid for.

part of truckers

fn Simulation.move_trucks(edit self, edit report: Report) {
  proved require report.pickups.is_empty() and report.deliveries.is_empty()
  claim report.has_all_freight(@board.loads, @trucks, old @trucks)
  claim report.keeps_up(@board, old report, old @board)
  claim has_paid_just(@board, old @board, report.deliveries)
  claim @hour == old @hour + 1 and @trucks.size == old @trucks.size
  claim every index, truck in @trucks { truck.is_an_hour_after(old @trucks[index], @highways) }

  for index in 0..@trucks.size {
    invariant @trucks.size == old @trucks.size and @board.loads == old @board.loads
    invariant every later in index..@trucks.size { identical(@trucks[later], old @trucks[later]) }
    invariant report.keeps_up(@board, old report, old @board)
    invariant report.has_all_freight(@board.loads, @trucks[..index], old @trucks)

    held = @trucks[index].booking()
    progress = @trucks[index].pass_hour(@highways, @hour)
    booking = held else continue
    match progress {
      :nothing => {}
      :loaded => report.pickups.push(booking)
      :unloaded(hours_late) => report.deliveries.push(@board.settle(booking, hours_late))
    }
  }

  @hour += 1
}
