import ./commands { parse }

fn Game.enter(edit self, lines: Str) {
  for line in lines.split(';') { @play(parse(line)) }
}

test "the next saying follows a new wire" {
  var game = Game.new(1)
  game.enter("solder crank bell; listen")
  expect game.events == [:said(Saying { source: :lever(:crank), route: [], end: :bell })]
}

test "a solder that changes nothing leaves nothing to undo" {
  var game = Game.new(1)
  game.enter("solder a1 b; undo")
  expect game.events == [:nothing_to_undo]
}

test "enough undos put every wire back" (commands: List<Command>) {
  var game = Game.new(1)
  for command in commands { game.play(command) }
  for _ in commands { game.play(:undo) }
  expect game.wiring == as_found()
}
