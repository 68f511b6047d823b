// What `ask` prints when she tries a fortune of your own. How the line is split into words is
// tested in ../ask_words.tests.
import server/scenarios
import ../main { with_tool }
import ./driver { Step, checked_sitting }
import ./program { sitting }

test "the machine tries the tinkerer's own words" with scenarios {
  (input, expected) = each(
    ("ask Soon you will find a tall friend.", "She can say that.\n  | SOON  YOU WILL FIND  A "),
    ("ask soon it will rain", "She gets through 1 of 4 words.\n  | SOON  *clunk*\n"),
    (
      "ask {"before the frost ".repeat(13)}",
      "One winding only turns 12 phrases. Still to say: BEFORE THE FROST\n",
    ),
    ("ask \u{1b}[2j", "Still to say: \u{fffd} 2J\n"),
  )
  with_tool(() => { expect sitting(input).contains(expected) })
}

test "words that just fit one winding are told that they lack the bell" with scenarios {
  ask = "ask never trust {"very ".repeat(9)}tall stranger"
  with_tool(() => {
    expect sitting("solder d1 d\nsolder e1 bell\n{ask}").contains("She can say that.")
    expect sitting("solder d1 d\n{ask}").contains("it isn't a fortune until the bell rings")
  })
}

test "an ask of a thousand words gets an answer that agrees with the wires" with scenarios {
  steps = List.filled(5, Step.mend) + [:ask(List.filled(997, u8(0)), :i1)]
  with_tool(() => { _ = checked_sitting(steps, seed: 0) })
}
