// These tests run the real main on a simulated machine.
import server/scenarios { becomes_true, run_command, start_command }

fn with_tool(scene: fn()) { scenarios.run(main, autostart: false, scene) }

// What a whole sitting prints.
fn sitting(input: [u8], seed: Int = 1) -> Text {
  result = run_command("--seed {seed}", input: input)
  expect result.exit_code == 0 and result.stderr == ""
  result.stdout
}

test "each line is answered before the next is typed" with scenarios {
  with_tool(() => {
    process = start_command("")
    process.type_text("listen jug\n")
    expect becomes_true(1s, () => process.stdout().contains("*the spring runs down*"))
    process.type_text("quit\n")
    expect process.wait_for_exit(1s) == 0
  })
}

test "a seed repeats a sitting" with scenarios {
  with_tool(() => {
    expect sitting("l\nl\nl\n", seed: 7) == sitting("l\nl\nl\n", seed: 7)
    expect sitting("l\nl\nl\n", seed: 7) != sitting("l\nl\nl\n", seed: 8)
  })
}

test "a mistake gets advice, and nothing after quit is read" with scenarios {
  with_tool(() => {
    printed = sitting("\nkick it\nquit\nlisten jug\n")
    expect printed.count("Type help for the list.") == 1
    expect not printed.contains("runs down")
  })
}

test "any bytes at all end in a farewell" (input: List<u8>) with scenarios {
  with_tool(() => { expect sitting(input).contains("dust sheet") })
}

test "a probe shows the wires, and only the words that have been heard" with scenarios {
  with_tool(() => {
    expect sitting("probe b4\n").contains("  B4   ... ....                  -> loose\n")
    expect sitting("solder b1 c\nlisten b\nlisten b\nlisten b\nlisten b\nlisten b\nprobe b\n")
      .contains("B, the Boot\n  B1   YOU WILL MEET             -> C, the Crown\n")
  })
}

test "a card shows how far the machine gets, and what stops it" with scenarios {
  (input, expected) = each(
    (
      "",
      "4 of 10 words\n  | SOON  YOU WILL MEET  *fzzt*\n    A1    B1\nThe current goes nowhere. Still to say: A TALL STRANGER BY THE SEA\n",
    ),
    ("s b1 bell", "*ding*\n    A1    B1\nThe bell rings too soon. Still to say: A TALL STRANGER"),
    ("s b1 b", "*clunk*\n    A1    B1\nThe next drum has nothing that fits. Still to say: A TALL"),
    ("cut crank", "0 of 10 words\n  | *fzzt*\n"),
    ("cut f1\ns b1 c", "She has every word, but it isn't a fortune until the bell rings.\n"),
    ("s f1 f\ns b1 c", "She has every word, but it isn't a fortune until the bell rings.\n"),
  )
  with_tool(() => {
    printed = sitting(input)
    expect printed.contains(expected) and not printed.contains("RESTORED")
  })
}

test "a restored card is said to the bell" with scenarios {
  with_tool(() => {
    expect sitting("solder b1 c").contains(
      "Card 1, for Mrs Odell: RESTORED\n  | SOON  YOU WILL MEET  A   TALL  STRANGER  BY THE SEA  *ding*\n"
    )
  })
}

test "the machine tries the tinkerer's own words" with scenarios {
  (input, expected) = each(
    ("ask Soon you will find a tall friend.", "She can say that.\n  | SOON  YOU WILL FIND  A "),
    ("ask soon it will rain", "She gets through 1 of 4 words.\n  | SOON  *clunk*\n"),
    (
      "ask {"before the frost ".repeat(13)}",
      "One winding only turns 12 phrases. Still to say: BEFORE THE FROST\n",
    ),
    ("ask \u{1b}[2j", "Still to say: \u{fffd}[2J\n"),
  )
  with_tool(() => { expect sitting(input).contains(expected) })
}
