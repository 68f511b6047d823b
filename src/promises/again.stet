// The promise that `again` makes no difference to what comes after it.
part of game

// A turn has the same events, and leaves the same game, whether or not `again` came before it.
pub fn again_changes_nothing(take game: Game, command: Command) -> ProofOnly<Bool> {
  claim result
  claim terminates

  var repeating = copy game
  repeating.play(:again)
  repeating.play(command)
  game.play(command)
  proof_only(identical(repeating, game))
}
