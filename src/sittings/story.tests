// Sittings in the story: its probes and cards, and whole games that the player checks.
import server/scenarios
import ../jobs
import ../main { with_tool }
import ./driver { HeadStart, Step, checked_sitting }
import ./program { sitting }

const readme: Str = embed "../../README.md"

test "the README's example of a first card runs as shown" with scenarios {
  example = readme.split_text("\n### ").first_where(part => part.starts_with("Your first card"))
    else panic("the README has no example")
  shown = example.split_text("\n\n").filter_map(part => part.strip_prefix("    "))
  expect ["--seed 1`", "`probe B1`", "`solder B1 C`"].all(typed => example.contains(typed))
  expect not shown.is_empty()
  with_tool(() => {
    printed = sitting("probe B1\nsolder B1 C", seed: 1)
    for part in shown {
      expect printed.contains("\n\n{part.replace("\n    ", "\n")}\n\n")
    }
  })
}

test "a probe shows the wires, and only the words that have been heard" with scenarios {
  with_tool(() => {
    expect sitting("probe b4\n").contains("  B4   ... ....                  -> loose\n")
    expect sitting("solder b1 c\nlisten b\nlisten b\nlisten b\nlisten b\nlisten b\nprobe b\n")
      .contains("B, the Boot\n  B1   YOU WILL MEET             -> C, the Crown\n")
  })
}

test "a card shows how far the machine gets, and what stops it" with scenarios {
  (input, expected) = each(
    (
      "",
      "4 of 10 words\n  | SOON  YOU WILL MEET  *fzzt*\n    A1    B1\nThe current goes nowhere. Still to say: A TALL STRANGER BY THE SEA\n",
    ),
    ("s b1 bell", "*ding*\n    A1    B1\nThe bell rings too soon. Still to say: A TALL STRANGER"),
    ("s b1 b", "*clunk*\n    A1    B1\nThe next drum has nothing that fits. Still to say: A TALL"),
    ("cut crank", "0 of 10 words\n  | *fzzt*\n"),
    ("cut f1\ns b1 c", "She has every word, but it isn't a fortune until the bell rings.\n"),
    ("s f1 f\ns b1 c", "She has every word, but it isn't a fortune until the bell rings.\n"),
  )
  with_tool(() => {
    printed = sitting(input)
    expect printed.contains(expected) and not printed.contains("RESTORED")
  })
}

test "a restored card is said to the bell" with scenarios {
  with_tool(() => {
    expect sitting("solder b1 c").contains(
      "Card 1, for Mrs Odell: RESTORED\n  | SOON  YOU WILL MEET  A   TALL  STRANGER  BY THE SEA  *ding*\n"
    )
  })
}

test "in the story, refuse and score only say that they're for jobs" with scenarios {
  answer = "That's for jobs. To take one, start again with --job 1.\n\n"
  with_tool(() => {
    printed = sitting("refuse\nscore\nsolder b1 c\n")
    expect printed.count(answer) == 2 and printed.replace(answer, "") == sitting("solder b1 c\n")
    expect sitting("help\n").contains("--job N")
  })
}

test "every printed line of the story agrees with the wires" (
  mended: HeadStart,
  steps: List<Step>,
  seed: u8,
) with scenarios {
  with_tool(() => {
    _ = checked_sitting(List.filled(mended, Step.mend) + steps, seed)
  })
}

test "each line agrees with the wires as the story is won, spoiled and undone" with scenarios {
  steps = List.filled(19, Step.mend)
    + [:cards, :solder(:lever(:crank), :loose), :cards, :drums]
    + List.filled(21, Step.undo)
  with_tool(() => {
    player = checked_sitting(steps, seed: 1)
    expect player.departed == 7 and player.past.is_empty()
  })
}
