// What `ask` prints when she tries a fortune of your own.
import server/scenarios
import ../main { with_tool }
import ./driver { Step, checked_sitting }
import ./program { sitting }

const stranger_pasted = "  | SOON  YOU WILL MEET  A   TALL  STRANGER  BY THE SEA"

test "the machine tries the tinkerer's own words" with scenarios {
  (input, expected) = each(
    ("ask Soon you will find a tall friend.", "She can say that.\n  | SOON  YOU WILL FIND  A "),
    ("ask soon it will rain", "She gets through 1 of 4 words.\n  | SOON  *clunk*\n"),
    (
      "ask {"before the frost ".repeat(13)}",
      "One winding only turns 12 phrases. Still to say: BEFORE THE FROST\n",
    ),
    ("ask \u{1b}[2j", "Still to say: \u{fffd} 2J\n"),
  )
  with_tool(() => { expect sitting(input).contains(expected) })
}

test "words that just fit one winding are told that they lack the bell" with scenarios {
  ask = "ask never trust {"very ".repeat(9)}tall stranger"
  with_tool(() => {
    expect sitting("solder d1 d\nsolder e1 bell\n{ask}").contains("She can say that.")
    expect sitting("solder d1 d\n{ask}").contains("it isn't a fortune until the bell rings")
  })
}

test "an ask of a thousand words gets an answer that agrees with the wires" with scenarios {
  steps = List.filled(5, Step.mend) + [:ask(List.filled(997, u8(0)), :i1)]
  with_tool(() => { _ = checked_sitting(steps, seed: 0) })
}

test "she can say the words, however they were typeset" with scenarios {
  input = each(
    "solder c4 i\nask When the lamps are lit you will dance with the mayor’s goat by the sea",
    "ask soon—you will find a tall friend",
    "ask soon...you will find a tall friend",
    "ask soon you will find a long-lost friend",
    "ask soon\u{a0}you will find a tall friend",
  )
  with_tool(() => { expect sitting(input).contains("She can say that.") })
}

test "brackets, bars and the like are gaps between words" with scenarios {
  typed = each(
    "<soon you will meet a tall stranger by the sea>",
    stranger_pasted,
    "~soon+you=will^meet$a|tall<stranger>by the sea",
  )
  with_tool(() => {
    expect sitting("solder b1 c\nask {typed}")
      .contains("She can say that.\n{stranger_pasted}  *ding*\n")
  })
}

test "a mark that looks like an apostrophe is one, inside a word" with scenarios {
  ask = "ask never trust the mayor{each("\u{2bc}", "´", "\u{ff07}", "`")}s goat at last"
  with_tool(() => {
    expect sitting(ask).contains("Still to say: THE MAYOR'S GOAT AT LAST\n")
    expect sitting("solder a4 c\nsolder c4 i\n{ask}").contains("She can say that.")
  })
}

test "an apostrophe is a quotation mark at either end of a word, and never a gap" with scenarios {
  (typed, expected) = each(
    ("`soon you will meet a tall stranger by the sea`", "She can say that."),
    ("´never trust´ \u{2bc}the mayor's goat\u{2bc} \u{ff07}at last\u{ff07}", "She can say that."),
    (
      "never`trust the mayor's goat at last",
      "Still to say: NEVER'TRUST THE MAYOR'S\nGOAT AT LAST\n",
    ),
  )
  with_tool(() => {
    expect sitting("solder b1 c\nsolder a4 c\nsolder c4 i\nask {typed}").contains(expected)
  })
}

test "marks alone are no words" with scenarios {
  typed = each("<|>", "``` ´ ʼ")
  with_tool(() => {
    expect sitting("solder b1 c\nask {typed}").contains("\nGive her some words to try, as in: ")
  })
}

test "other symbols are words or parts of words, and so is a pasted ding" with scenarios {
  (typed, progress, left) = each(
    ("soon $5", "1 of 2", "5"),
    ("soon €5", "1 of 2", "€5"),
    ("soon 🐐", "1 of 2", "🐐"),
    ("{stranger_pasted}  *ding*", "10 of 11", "DING"),
  )
  with_tool(() => {
    printed = sitting("solder b1 c\nask {typed}")
    expect printed.contains("\nShe gets through {progress} words.\n")
    expect printed.contains(" Still to say: {left}\n")
  })
}
