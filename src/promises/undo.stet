// The promise that undo takes back any amount of work.
part of game

// Whatever the tinkerer does from here on, undoing it puts every wire back where it is now.
pub fn undo_takes_back(take game: Game, commands: [Command]) -> Bool {
  claim result
  claim terminates

  start = game.wiring
  kept = game.earlier_wires.size
  for command in commands {
    // The way back to the start is never lost.
    invariant unwinds_to(game, kept, start)

    // An undo of older work would go back past the start.
    if command is not :undo or game.earlier_wires.size > kept {
      play_keeping_way_back(edit game, command, kept, start)
    }
  }

  while game.earlier_wires.size > kept {
    decreases game.earlier_wires.size

    play_keeping_way_back(edit game, :undo, kept, start)
  }

  proof same_wires(game.wiring, start)

  game.wiring == start
}

// Plays one turn, after which undo can still get back to `start`. It's apart from the loops that
// call it, so that its proof needs only the claims of `play`.
fn play_keeping_way_back(edit game: Game, command: Command, kept: Size, start: Wiring) {
  proved require unwinds_to(game, kept, start)
  proved require command is not :undo or game.earlier_wires.size > kept

  claim unwinds_to(game, kept, start)
  claim if command is :undo { game.earlier_wires.size < old game.earlier_wires.size }
  claim terminates

  game.play(command)
}

// Taking back all but the first `kept` changes would give this wiring.
spec fn unwinds_to(game: Game, kept: Int, wiring: Wiring) -> Bool {
  0 <= kept <= game.earlier_wires.size and every lug: Lug {
    wire_before(game.earlier_wires[kept..], lug, game.wiring.wire(lug)) == wiring.wire(lug)
  }
}

spec fn wire_before(changes: [(Lug, Wire)], lug: Lug, now: Wire) -> Wire {
  (changed, was) = changes.last() else return now
  wire_before(changes[..changes.size - 1], lug, if changed == lug { was } else { now })
}
