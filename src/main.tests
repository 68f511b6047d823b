// These tests run the real main on a simulated machine.
import server/scenarios { becomes_true, run_command, start_command }
import ./sittings/driver { HeadStart, Step, checked_sitting }
import ./sittings/program { sitting }

// The tests in sittings/ use this too. It lives here because only this file can name `main`.
pub fn with_tool(scene: fn()) { scenarios.run(main, autostart: false, scene) }

test "each line is answered before the next is typed" with scenarios {
  with_tool(() => {
    process = start_command("")
    process.type_text("listen jug\n")
    expect becomes_true(1s, () => process.stdout().contains("*the spring runs down*"))
    process.type_text("quit\n")
    expect process.wait_for_exit(1s) == 0
  })
}

test "a seed repeats a sitting" with scenarios {
  with_tool(() => {
    expect sitting("l\nl\nl\n", seed: 7) == sitting("l\nl\nl\n", seed: 7)
    expect sitting("l\nl\nl\n", seed: 7) != sitting("l\nl\nl\n", seed: 8)
  })
}

test "a mistake gets advice, and nothing after quit is read" with scenarios {
  with_tool(() => {
    printed = sitting("\nkick it\nquit\nlisten jug\n")
    expect printed.count("Type help for the list.") == 1
    expect not printed.contains("runs down")
  })
}

test "any bytes at all end in a farewell" (input: List<u8>) with scenarios {
  with_tool(() => { expect sitting(input).contains("dust sheet") })
}

test "a probe shows the wires, and only the words that have been heard" with scenarios {
  with_tool(() => {
    expect sitting("probe b4\n").contains("  B4   ... ....                  -> loose\n")
    expect sitting("solder b1 c\nlisten b\nlisten b\nlisten b\nlisten b\nlisten b\nprobe b\n")
      .contains("B, the Boot\n  B1   YOU WILL MEET             -> C, the Crown\n")
  })
}

test "a card shows how far the machine gets, and what stops it" with scenarios {
  (input, expected) = each(
    (
      "",
      "4 of 10 words\n  | SOON  YOU WILL MEET  *fzzt*\n    A1    B1\nThe current goes nowhere. Still to say: A TALL STRANGER BY THE SEA\n",
    ),
    ("s b1 bell", "*ding*\n    A1    B1\nThe bell rings too soon. Still to say: A TALL STRANGER"),
    ("s b1 b", "*clunk*\n    A1    B1\nThe next drum has nothing that fits. Still to say: A TALL"),
    ("cut crank", "0 of 10 words\n  | *fzzt*\n"),
    ("cut f1\ns b1 c", "She has every word, but it isn't a fortune until the bell rings.\n"),
    ("s f1 f\ns b1 c", "She has every word, but it isn't a fortune until the bell rings.\n"),
  )
  with_tool(() => {
    printed = sitting(input)
    expect printed.contains(expected) and not printed.contains("RESTORED")
  })
}

test "a restored card is said to the bell" with scenarios {
  with_tool(() => {
    expect sitting("solder b1 c").contains(
      "Card 1, for Mrs Odell: RESTORED\n  | SOON  YOU WILL MEET  A   TALL  STRANGER  BY THE SEA  *ding*\n"
    )
  })
}

test "the machine tries the tinkerer's own words" with scenarios {
  (input, expected) = each(
    ("ask Soon you will find a tall friend.", "She can say that.\n  | SOON  YOU WILL FIND  A "),
    ("ask soon it will rain", "She gets through 1 of 4 words.\n  | SOON  *clunk*\n"),
    (
      "ask {"before the frost ".repeat(13)}",
      "One winding only turns 12 phrases. Still to say: BEFORE THE FROST\n",
    ),
    ("ask \u{1b}[2j", "Still to say: \u{fffd} 2J\n"),
  )
  with_tool(() => { expect sitting(input).contains(expected) })
}

test "she can say the words, however they were typeset" with scenarios {
  input = each(
    "solder c4 i\nask When the lamps are lit you will dance with the mayor’s goat by the sea",
    "ask soon—you will find a tall friend",
    "ask soon...you will find a tall friend",
    "ask soon you will find a long-lost friend",
    "ask soon\u{a0}you will find a tall friend",
  )
  with_tool(() => { expect sitting(input).contains("She can say that.") })
}

const stranger_pasted = "  | SOON  YOU WILL MEET  A   TALL  STRANGER  BY THE SEA"

test "brackets, bars and the like are gaps between words" with scenarios {
  typed = each(
    "<soon you will meet a tall stranger by the sea>",
    stranger_pasted,
    "~soon+you=will^meet$a|tall<stranger>by the sea",
  )
  with_tool(() => {
    expect sitting("solder b1 c\nask {typed}")
      .contains("She can say that.\n{stranger_pasted}  *ding*\n")
  })
}

test "a mark that looks like an apostrophe is one, inside a word" with scenarios {
  ask = "ask never trust the mayor{each("\u{2bc}", "´", "\u{ff07}", "`")}s goat at last"
  with_tool(() => {
    expect sitting(ask).contains("Still to say: THE MAYOR'S GOAT AT LAST\n")
    expect sitting("solder a4 c\nsolder c4 i\n{ask}").contains("She can say that.")
  })
}

test "it's a quotation mark at either end of a word, and never a gap" with scenarios {
  (typed, expected) = each(
    ("`soon you will meet a tall stranger by the sea`", "She can say that."),
    ("´never trust´ \u{2bc}the mayor's goat\u{2bc} \u{ff07}at last\u{ff07}", "She can say that."),
    (
      "never`trust the mayor's goat at last",
      "Still to say: NEVER'TRUST THE MAYOR'S\nGOAT AT LAST\n",
    ),
  )
  with_tool(() => {
    expect sitting("solder b1 c\nsolder a4 c\nsolder c4 i\nask {typed}").contains(expected)
  })
}

test "marks alone are no words" with scenarios {
  typed = each("<|>", "``` ´ ʼ")
  with_tool(() => {
    expect sitting("solder b1 c\nask {typed}").contains("\nGive her some words to try, as in: ")
  })
}

test "other symbols are words or parts of words, and so is a pasted ding" with scenarios {
  (typed, progress, left) = each(
    ("soon $5", "1 of 2", "5"),
    ("soon €5", "1 of 2", "€5"),
    ("soon 🐐", "1 of 2", "🐐"),
    ("{stranger_pasted}  *ding*", "10 of 11", "DING"),
  )
  with_tool(() => {
    printed = sitting("solder b1 c\nask {typed}")
    expect printed.contains("\nShe gets through {progress} words.\n")
    expect printed.contains(" Still to say: {left}\n")
  })
}

test "words that just fit one winding are told that they lack the bell" with scenarios {
  ask = "ask never trust {"very ".repeat(9)}tall stranger"
  with_tool(() => {
    expect sitting("solder d1 d\nsolder e1 bell\n{ask}").contains("She can say that.")
    expect sitting("solder d1 d\n{ask}").contains("it isn't a fortune until the bell rings")
  })
}

test "only the jobs from 1 to 9999 can be taken" with scenarios {
  value = each("0", "10000", "x", "-1", "1.5", "99999999999999999999", "")
  with_tool(() => {
    result = run_command("--job {value}")
    expect result.exit_code == 2 and result.stdout == "" and result.stderr.contains("--job")
  })
}

test "in the story, refuse and score only say that they're for jobs" with scenarios {
  answer = "That's for jobs. To take one, start again with --job 1.\n\n"
  with_tool(() => {
    printed = sitting("refuse\nscore\nsolder b1 c\n")
    expect printed.count(answer) == 2 and printed.replace(answer, "") == sitting("solder b1 c\n")
    expect sitting("help\n").contains("--job N")
  })
}

test "every printed line agrees with the wires" (mended: HeadStart, steps: List<Step>, seed: u8)
    with scenarios {
  with_tool(() => {
    _ = checked_sitting(List.filled(mended, Step.mend) + steps, seed)
  })
}

test "so does a whole game, with every card spoiled at the end and the work undone" with scenarios {
  steps = List.filled(19, Step.mend)
    + [:cards, :solder(:lever(:crank), :loose), :cards, :drums]
    + List.filled(21, Step.undo)
  with_tool(() => {
    player = checked_sitting(steps, seed: 1)
    expect player.served == 7 and player.past.is_empty()
  })
}

test "so does a try at a thousand words" with scenarios {
  steps = List.filled(5, Step.mend) + [:ask(List.filled(997, u8(0)), :i1)]
  with_tool(() => { _ = checked_sitting(steps, seed: 0) })
}
