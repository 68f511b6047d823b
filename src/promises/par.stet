// The promise that a job can be finished in par, and never in less.
part of game

// Soldering the way to any wiring that restores the honest cards, and then refusing whoever is left
// waiting, finishes a job and costs only those solders. By `is_par`, one such wiring takes just
// par.
pub fn par_can_be_made(setup: Setup, seed: Int, target: Wiring) -> Bool {
  proved require setup.job is not none and restores_shop(target, setup.queue, queue_size)

  claim result
  claim terminates

  found = setup.found
  var game = Game.new(setup, seed)
  for at, lug in all_lugs {
    invariant every done in all_lugs[..at] {
      not needs_solder(game.wiring.wire(done), target.wire(done))
    }

    invariant every other: Lug {
      game.wiring.wire(other) == found.wire(other) or game.wiring.wire(other) == target.wire(other)
    }

    // Each lug so far has cost a point only if it needed a solder.
    invariant game.score()
      <= all_lugs[..at].count(done => needs_solder(found.wire(done), target.wire(done)))

    wire = target.wire(lug)
    if needs_solder(game.wiring.wire(lug), wire) {
      solder_for_at_most_a_point(edit game, lug, wire)
    }
  }

  prove every lug: Lug {
    all_lugs.has(lug) and not needs_solder(game.wiring.wire(lug), target.wire(lug))
  }

  prove every place: Place {
    if can_say(target, setup.queue[place].words) { can_say(game.wiring, setup.queue[place].words) }
  } by {
    keeps_card_of_plan(target, game.wiring, setup.queue[place].words)
  }

  refuse_the_rest(edit game)
  game.departed == queue_size and game.score() <= solders_between(found, target)
}

// Moves just this wire, for a point at most, and leaves nobody waiting who could be served.
fn solder_for_at_most_a_point(edit game: Game, lug: Lug, wire: Wire) {
  proved require wire != game.wiring.wire(lug)

  claim game.setup == old game.setup and is_settled(game) and game.score() <= (old game).score() + 1
  claim every other: Lug {
    game.wiring.wire(other) == if other == lug { wire } else { (old game.wiring).wire(other) }
  }

  claim terminates

  game.play(:solder(lug, wire))
}

// However a job is played, it's never finished for less than par.
pub fn par_cannot_be_beaten(setup: Setup, seed: Int, commands: [Command]) -> Bool {
  claim result
  claim terminates

  job = setup.job else return true
  var game = Game.new(setup, seed)

  // Nothing is owed at the start.
  proof {
    prove every lug in all_lugs { not has_new_wire(game, lug) }
    count_range(all_lugs, lug => has_new_wire(game, lug))
    prove is_paid_for(game, job.par)
  }

  for command in commands {
    // No new wire ever goes unpaid for.
    invariant game.setup.job == job and is_paid_for(game, job.par)

    play_keeping_wires_paid_for(edit game, command, job)
  }

  game.departed < queue_size or game.score() >= job.par
}

// Plays one turn, after which the score still covers every new wire. If the turn finishes the job,
// those wires restore all the honest cards, so there are at least par of them.
fn play_keeping_wires_paid_for(edit game: Game, command: Command, job: Job) {
  proved require game.setup.job == job and is_paid_for(game, job.par)

  claim game.setup.job == job and is_paid_for(game, job.par)
  claim terminates

  game.play(command)
  proof {
    if old game.departed < queue_size {
      spec paid: Lug? = if command is :solder(lug, _) and cost_of(old game, command) == 1 {
        lug
      } else {
        none
      }

      prove every lug: Lug {
        if has_new_wire(game, lug) { has_new_wire(old game, lug) or paid == lug }
      }

      lists_no_lug_twice()
      count_grows_only_by_extra(
        all_lugs,
        paid,
        lug => has_new_wire(old game, lug),
        lug => has_new_wire(game, lug),
      )
      prove all_lugs.count(lug => has_new_wire(game, lug)) <= game.score()
      if game.departed == queue_size {
        prove game.events.has(:all_restored)
        prove restores_shop(game.wiring, game.setup.queue, queue_size)
        prove solders_between(game.setup.found, game.wiring) >= job.par
        count_grows_only_by_extra(
          all_lugs,
          none,
          lug => has_new_wire(game, lug),
          lug => needs_solder(game.setup.found.wire(lug), game.wiring.wire(lug)),
        )
      }
    }
  }
}

// Until the job is done, each lug with a new wire has cost a point.
spec fn is_paid_for(game: Game, par: Int) -> Bool {
  if game.departed == queue_size { return game.score() >= par }
  game.score() >= all_lugs.count(lug => has_new_wire(game, lug))
}

// Its wire takes a solder from where it was found, or did so at a time that undo can go back to.
spec fn has_new_wire(game: Game, lug: Lug) -> Bool {
  found = game.setup.found.wire(lug)
  needs_solder(found, game.wiring.wire(lug))
    or any change in game.earlier_wires { change.0 == lug and needs_solder(found, change.1) }
}

// If every lug that passes `after` passed `before`, except perhaps `extra`, then at most one more
// passes now, and none more if there's no `extra`. This takes a fact about each lug to one about
// their count, which is what the score is compared with.
proof fn count_grows_only_by_extra(
  lugs: [Lug],
  extra: Lug?,
  before: fn(Lug) -> Bool,
  after: fn(Lug) -> Bool,
) {
  require lugs.all_distinct(lug => lug)
  require every lug in lugs {
    if after(lug) { before(lug) or extra == lug }
  }

  claim lugs.count(after) <= lugs.count(before) + Int(extra is some(lug) and lugs.has(lug))

  if lugs.size > 0 {
    count_grows_only_by_extra(lugs[..lugs.size - 1], extra, before, after)
  }
}
