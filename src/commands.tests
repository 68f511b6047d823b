test "any kind of space parts the words of a command" {
  space = each(" ", "\t", "\u{a0}", "\u{2009}", "\u{3000}")
  expect parse("{space}solder{space}b1{space}c{space}") == :solder(:face(:b1), :drum(:crown))
}

test "each command has its long name and its short ones" {
  (lines, command) = each(
    ("listen; l; crank", Command.listen(:lever(:crank))),
    ("again; AGAIN", Command.again),
    ("drums; d", Command.drums),
    ("probe bow; p bow", Command.probe_lug(:lever(:bow))),
    ("solder a1 b; s a1 b", Command.solder(:face(:a1), :drum(:boot))),
    ("undo; u", Command.undo),
    ("cards; card; c", Command.cards),
    ("refuse; REFUSE", Command.refuse),
    ("score", Command.score),
    ("help; ?; help solder", Command.help),
    ("quit; exit", Command.quit),
  )
  for line in lines.split(';') { expect parse(line) == command }
}
