// Promises that take several turns to keep. Each function plays them on any game at all, and its
// claim says how that has to end. The program itself never calls them.
part of game

// Whatever the tinkerer does from here on, undoing it puts every wire back where it is now.
pub fn undo_takes_back(take game: Game, commands: [Command]) -> Bool {
  claim result
  claim terminates

  start = game.wiring
  kept = game.earlier_wires.size
  for command in commands {
    // The way back to the start is never lost.
    invariant unwinds_to(game, kept, start)

    // An undo of older work would go back past the start.
    if command is not :undo or game.earlier_wires.size > kept {
      play_on(edit game, command, kept, start)
    }
  }

  while game.earlier_wires.size > kept {
    decreases game.earlier_wires.size

    play_on(edit game, :undo, kept, start)
  }

  proof same_wires(game.wiring, start)

  game.wiring == start
}

// One turn of the above, so that its proof needs only the claims of `play`.
fn play_on(edit game: Game, command: Command, kept: Size, start: Wiring) {
  proved require unwinds_to(game, kept, start)
  proved require command is not :undo or game.earlier_wires.size > kept

  claim unwinds_to(game, kept, start)
  claim if command is :undo { game.earlier_wires.size < old game.earlier_wires.size }
  claim terminates

  game.play(command)
}

// Taking back all but the first `kept` changes would give this wiring.
spec fn unwinds_to(game: Game, kept: Int, wiring: Wiring) -> Bool {
  0 <= kept <= game.earlier_wires.size and every lug: Lug {
    wire_before(game.earlier_wires[kept..], lug, game.wiring.wire(lug)) == wiring.wire(lug)
  }
}

spec fn wire_before(changes: [(Lug, Wire)], lug: Lug, now: Wire) -> Wire {
  (changed, was) = changes.last() else return now
  wire_before(changes[..changes.size - 1], lug, if changed == lug { was } else { now })
}

// Whatever the mess, soldering each wire as its maker did restores every honest card, and refusing
// whoever is then left waiting empties the queue.
pub fn any_mess_can_be_won(take game: Game) -> Bool {
  claim result
  claim terminates

  // Customers leave when a wire moves, and this makes sure that one will.
  game.play(:solder(:lever(:crank), :loose))
  for at, lug in all_lugs {
    // Each lug so far is mended, and once the crank has moved, nobody is waiting needlessly.
    invariant every done in all_lugs[..at] { game.wiring.wire(done) == makers_wire(done) }
    invariant game.wiring.wire(:lever(:crank)) == :loose or is_settled(game)

    game.play(:solder(lug, makers_wire(lug)))
  }

  proof lists_every_lug()
  proof same_wires(game.wiring, as_made())

  while game.served < queue_size {
    invariant game.wiring == as_made() and is_settled(game)
    decreases queue_size - game.served

    game.play(:refuse)
  }

  game.setup.queue.all(customer => customer.is_forger() or is_restored(game.wiring, customer))
}
