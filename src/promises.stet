// Promises that take several turns to keep. Each function plays them on any game at all, and its
// claim says how that has to end. The program itself never calls them.
part of game

// Whatever the tinkerer does from here on, undoing it puts every wire back where it is now.
pub fn undo_takes_back(take game: Game, commands: [Command]) -> Bool {
  claim result
  claim terminates

  start = game.wiring
  kept = game.earlier_wires.size
  for command in commands {
    // The way back to the start is never lost.
    invariant unwinds_to(game, kept, start)

    // An undo of older work would go back past the start.
    if command is not :undo or game.earlier_wires.size > kept {
      play_on(edit game, command, kept, start)
    }
  }

  while game.earlier_wires.size > kept {
    decreases game.earlier_wires.size

    play_on(edit game, :undo, kept, start)
  }

  proof same_wires(game.wiring, start)

  game.wiring == start
}

// One turn of the above, so that its proof needs only the claims of `play`.
fn play_on(edit game: Game, command: Command, kept: Size, start: Wiring) {
  proved require unwinds_to(game, kept, start)
  proved require command is not :undo or game.earlier_wires.size > kept

  claim unwinds_to(game, kept, start)
  claim if command is :undo { game.earlier_wires.size < old game.earlier_wires.size }
  claim terminates

  game.play(command)
}

// Taking back all but the first `kept` changes would give this wiring.
spec fn unwinds_to(game: Game, kept: Int, wiring: Wiring) -> Bool {
  0 <= kept <= game.earlier_wires.size and every lug: Lug {
    wire_before(game.earlier_wires[kept..], lug, game.wiring.wire(lug)) == wiring.wire(lug)
  }
}

spec fn wire_before(changes: [(Lug, Wire)], lug: Lug, now: Wire) -> Wire {
  (changed, was) = changes.last() else return now
  wire_before(changes[..changes.size - 1], lug, if changed == lug { was } else { now })
}

// A turn has the same events, and leaves the same game, whether or not `again` came before it.
pub fn again_changes_nothing(take game: Game, command: Command) -> ProofOnly<Bool> {
  claim result
  claim terminates

  var repeating = copy game
  repeating.play(:again)
  repeating.play(command)
  game.play(command)
  proof_only(identical(repeating, game))
}

// Whatever the mess, soldering each wire as its maker did restores every honest card, and refusing
// whoever is then left waiting empties the queue.
pub fn any_mess_can_be_won(take game: Game) -> Bool {
  claim result
  claim terminates

  // Customers leave when a wire moves, and this makes sure that one will.
  game.play(:solder(:lever(:crank), :loose))
  for at, lug in all_lugs {
    // Each lug so far is mended, and once the crank has moved, nobody is waiting needlessly.
    invariant every done in all_lugs[..at] { game.wiring.wire(done) == makers_wire(done) }
    invariant game.wiring.wire(:lever(:crank)) == :loose or is_settled(game)

    game.play(:solder(lug, makers_wire(lug)))
  }

  // The loop missed no lug, so the whole wiring is the maker's.
  proof lists_every_lug()
  proof same_wires(game.wiring, as_made())

  refuse_the_rest(edit game)
  game.departed == queue_size
    and game.setup.queue.all(customer => customer.is_forger() or is_restored(game.wiring, customer))
}

// Soldering the way to any wiring that restores the honest cards, and then refusing whoever is left
// waiting, finishes a job and costs only those solders. By `is_par`, one such wiring takes just
// par.
pub fn par_can_be_made(setup: Setup, seed: Int, target: Wiring) -> Bool {
  proved require setup.job is not none and restores_shop(target, setup.queue, queue_size)

  claim result
  claim terminates

  found = setup.found
  var game = Game.new(setup, seed)
  for at, lug in all_lugs {
    invariant every done in all_lugs[..at] {
      not needs_solder(game.wiring.wire(done), target.wire(done))
    }

    invariant every other: Lug {
      game.wiring.wire(other) == found.wire(other) or game.wiring.wire(other) == target.wire(other)
    }

    // Each lug so far has cost a point only if it needed a solder.
    invariant game.score()
      <= all_lugs[..at].count(done => needs_solder(found.wire(done), target.wire(done)))

    wire = target.wire(lug)
    if needs_solder(game.wiring.wire(lug), wire) { move_wire(edit game, lug, wire) }
  }

  prove every lug: Lug {
    all_lugs.has(lug) and not needs_solder(game.wiring.wire(lug), target.wire(lug))
  }

  prove every place: Place {
    if can_say(target, setup.queue[place].words) { can_say(game.wiring, setup.queue[place].words) }
  } by {
    keeps_card_of_plan(target, game.wiring, setup.queue[place].words)
  }

  refuse_the_rest(edit game)
  game.departed == queue_size and game.score() <= solders_between(found, target)
}

// One turn of the above.
fn move_wire(edit game: Game, lug: Lug, wire: Wire) {
  proved require wire != game.wiring.wire(lug)

  claim game.setup == old game.setup and is_settled(game) and game.score() <= (old game).score() + 1
  claim every other: Lug {
    game.wiring.wire(other) == if other == lug { wire } else { (old game.wiring).wire(other) }
  }

  claim terminates

  game.play(:solder(lug, wire))
}

// With every honest card restored, only a forger is ever left waiting.
fn refuse_the_rest(edit game: Game) {
  proved require is_settled(game) and restores_shop(game.wiring, game.setup.queue, queue_size)

  claim game.departed == queue_size and game.score() == (old game).score()
  claim game.wiring == old game.wiring and game.setup == old game.setup
  claim terminates

  while game.departed < queue_size {
    invariant game.wiring == old game.wiring and game.setup == old game.setup
    invariant is_settled(game) and game.score() == (old game).score()
    decreases queue_size - game.departed

    game.play(:refuse)
    proof same_wires(game.wiring, old game.wiring)
  }
}

// However a job is played, it's never finished for less than par.
pub fn par_cannot_be_beaten(setup: Setup, seed: Int, commands: [Command]) -> Bool {
  claim result
  claim terminates

  job = setup.job else return true
  var game = Game.new(setup, seed)

  // Nothing is owed at the start.
  proof {
    prove every lug in all_lugs { not has_new_wire(game, lug) }
    count_range(all_lugs, lug => has_new_wire(game, lug))
    prove is_paid_for(game, job.par)
  }

  for command in commands {
    // No new wire ever goes unpaid for.
    invariant game.setup.job == job and is_paid_for(game, job.par)

    pay_on(edit game, command, job)
  }

  game.departed < queue_size or game.score() >= job.par
}

// One turn of the above.
fn pay_on(edit game: Game, command: Command, job: Job) {
  proved require game.setup.job == job and is_paid_for(game, job.par)

  claim game.setup.job == job and is_paid_for(game, job.par)
  claim terminates

  game.play(command)
  proof {
    if old game.departed < queue_size {
      spec paid: Lug? = if command is :solder(lug, _) and cost_of(old game, command) == 1 {
        lug
      } else {
        none
      }

      prove every lug: Lug {
        if has_new_wire(game, lug) { has_new_wire(old game, lug) or paid == lug }
      }

      lists_no_lug_twice()
      at_most_one_more(
        all_lugs,
        paid,
        lug => has_new_wire(old game, lug),
        lug => has_new_wire(game, lug),
      )
      prove all_lugs.count(lug => has_new_wire(game, lug)) <= game.score()
      if game.departed == queue_size {
        prove game.events.has(:all_restored)
        prove restores_shop(game.wiring, game.setup.queue, queue_size)
        prove solders_between(game.setup.found, game.wiring) >= job.par
        at_most_one_more(
          all_lugs,
          none,
          lug => has_new_wire(game, lug),
          lug => needs_solder(game.setup.found.wire(lug), game.wiring.wire(lug)),
        )
      }
    }
  }
}

// Until the job is done, each lug with a new wire has cost a point.
spec fn is_paid_for(game: Game, par: Int) -> Bool {
  if game.departed == queue_size { return game.score() >= par }
  game.score() >= all_lugs.count(lug => has_new_wire(game, lug))
}

// Its wire takes a solder from where it was found, or did so at a time that undo can go back to.
spec fn has_new_wire(game: Game, lug: Lug) -> Bool {
  found = game.setup.found.wire(lug)
  needs_solder(found, game.wiring.wire(lug))
    or any change in game.earlier_wires { change.0 == lug and needs_solder(found, change.1) }
}

proof fn at_most_one_more(
  lugs: [Lug],
  extra: Lug?,
  before: fn(Lug) -> Bool,
  after: fn(Lug) -> Bool,
) {
  require lugs.all_distinct(lug => lug)
  require every lug in lugs {
    if after(lug) { before(lug) or extra == lug }
  }

  claim lugs.count(after) <= lugs.count(before) + Int(extra is some(lug) and lugs.has(lug))

  if lugs.size > 0 {
    at_most_one_more(lugs[..lugs.size - 1], extra, before, after)
  }
}
