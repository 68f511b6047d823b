// The promise that the story or a job can be finished from any mess.
part of game

// Whatever the mess, soldering each wire as its maker did restores every honest card, and refusing
// whoever is then left waiting empties the queue.
pub fn any_mess_can_be_won(take game: Game) -> Bool {
  claim result
  claim terminates

  // Customers leave when a wire moves, and this makes sure that one will.
  game.play(:solder(:lever(:crank), :loose))
  for at, lug in all_lugs {
    // Each lug so far is mended, and once the crank has moved, nobody is waiting needlessly.
    invariant every done in all_lugs[..at] { game.wiring.wire(done) == makers_wire(done) }
    invariant game.wiring.wire(:lever(:crank)) == :loose or is_settled(game)

    game.play(:solder(lug, makers_wire(lug)))
  }

  // The loop missed no lug, so the whole wiring is the maker's.
  proof lists_every_lug()
  proof same_wires(game.wiring, as_made())

  refuse_the_rest(edit game)
  game.departed == queue_size
    and game.setup.queue.all(customer => customer.is_forger() or is_restored(game.wiring, customer))
}

// With every honest card restored, only a forger is ever left waiting.
fn refuse_the_rest(edit game: Game) {
  proved require is_settled(game) and restores_shop(game.wiring, game.setup.queue, queue_size)

  claim game.departed == queue_size and game.score() == (old game).score()
  claim game.wiring == old game.wiring and game.setup == old game.setup
  claim terminates

  while game.departed < queue_size {
    invariant game.wiring == old game.wiring and game.setup == old game.setup
    invariant is_settled(game) and game.score() == (old game).score()
    decreases queue_size - game.departed

    game.play(:refuse)
    proof same_wires(game.wiring, old game.wiring)
  }
}
