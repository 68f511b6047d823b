// These tests run the real main on a simulated machine.
import random
import server/scenarios { becomes_true, run_command, start_command }
import ./jobs
import ./model { lug_text, wire_text }
import ./printout { pin_drops, single_spaced, still_on_counter }
import ./setup { JobNumber }
import ./sittings/driver { HeadStart, Step, check_lines, checked_sitting, lines_to_serve }
import ./sittings/program { setup_of, sitting }
import ./wiring { all_lugs }

// The tests in sittings/ use this too. It lives here because only this file can name `main`.
pub fn with_tool(scene: fn()) { scenarios.run(main, autostart: false, scene) }

test "each line is answered before the next is typed" with scenarios {
  with_tool(() => {
    process = start_command("")
    process.type_text("listen jug\n")
    expect becomes_true(1s, () => process.stdout().contains("*the spring runs down*"))
    process.type_text("quit\n")
    expect process.wait_for_exit(1s) == 0
  })
}

test "a seed repeats a sitting" with scenarios {
  with_tool(() => {
    expect sitting("l\nl\nl\n", seed: 7) == sitting("l\nl\nl\n", seed: 7)
    expect sitting("l\nl\nl\n", seed: 7) != sitting("l\nl\nl\n", seed: 8)
  })
}

test "a mistake gets advice, and nothing after quit is read" with scenarios {
  with_tool(() => {
    printed = sitting("\nkick it\nquit\nlisten jug\n")
    expect printed.count("Type help for the list.") == 1
    expect not printed.contains("runs down")
  })
}

test "any bytes at all end in a farewell" (input: List<u8>) with scenarios {
  with_tool(() => { expect sitting(input).contains("dust sheet") })
}

test "a probe shows the wires, and only the words that have been heard" with scenarios {
  with_tool(() => {
    expect sitting("probe b4\n").contains("  B4   ... ....                  -> loose\n")
    expect sitting("solder b1 c\nlisten b\nlisten b\nlisten b\nlisten b\nlisten b\nprobe b\n")
      .contains("B, the Boot\n  B1   YOU WILL MEET             -> C, the Crown\n")
  })
}

test "a card shows how far the machine gets, and what stops it" with scenarios {
  (input, expected) = each(
    (
      "",
      "4 of 10 words\n  | SOON  YOU WILL MEET  *fzzt*\n    A1    B1\nThe current goes nowhere. Still to say: A TALL STRANGER BY THE SEA\n",
    ),
    ("s b1 bell", "*ding*\n    A1    B1\nThe bell rings too soon. Still to say: A TALL STRANGER"),
    ("s b1 b", "*clunk*\n    A1    B1\nThe next drum has nothing that fits. Still to say: A TALL"),
    ("cut crank", "0 of 10 words\n  | *fzzt*\n"),
    ("cut f1\ns b1 c", "She has every word, but it isn't a fortune until the bell rings.\n"),
    ("s f1 f\ns b1 c", "She has every word, but it isn't a fortune until the bell rings.\n"),
  )
  with_tool(() => {
    printed = sitting(input)
    expect printed.contains(expected) and not printed.contains("RESTORED")
  })
}

test "a restored card is said to the bell" with scenarios {
  with_tool(() => {
    expect sitting("solder b1 c").contains(
      "Card 1, for Mrs Odell: RESTORED\n  | SOON  YOU WILL MEET  A   TALL  STRANGER  BY THE SEA  *ding*\n"
    )
  })
}

test "the machine tries the tinkerer's own words" with scenarios {
  (input, expected) = each(
    ("ask Soon you will find a tall friend.", "She can say that.\n  | SOON  YOU WILL FIND  A "),
    ("ask soon it will rain", "She gets through 1 of 4 words.\n  | SOON  *clunk*\n"),
    (
      "ask {"before the frost ".repeat(13)}",
      "One winding only turns 12 phrases. Still to say: BEFORE THE FROST\n",
    ),
    ("ask \u{1b}[2j", "Still to say: \u{fffd} 2J\n"),
  )
  with_tool(() => { expect sitting(input).contains(expected) })
}

test "she can say the words, however they were typeset" with scenarios {
  input = each(
    "solder c4 i\nask When the lamps are lit you will dance with the mayor’s goat by the sea",
    "ask soon—you will find a tall friend",
    "ask soon...you will find a tall friend",
    "ask soon you will find a long-lost friend",
    "ask soon\u{a0}you will find a tall friend",
  )
  with_tool(() => { expect sitting(input).contains("She can say that.") })
}

const stranger_pasted = "  | SOON  YOU WILL MEET  A   TALL  STRANGER  BY THE SEA"

test "brackets, bars and the like are gaps between words" with scenarios {
  typed = each(
    "<soon you will meet a tall stranger by the sea>",
    stranger_pasted,
    "~soon+you=will^meet$a|tall<stranger>by the sea",
  )
  with_tool(() => {
    expect sitting("solder b1 c\nask {typed}")
      .contains("She can say that.\n{stranger_pasted}  *ding*\n")
  })
}

test "a mark that looks like an apostrophe is one, inside a word" with scenarios {
  ask = "ask never trust the mayor{each("\u{2bc}", "´", "\u{ff07}", "`")}s goat at last"
  with_tool(() => {
    expect sitting(ask).contains("Still to say: THE MAYOR'S GOAT AT LAST\n")
    expect sitting("solder a4 c\nsolder c4 i\n{ask}").contains("She can say that.")
  })
}

test "it's a quotation mark at either end of a word, and never a gap" with scenarios {
  (typed, expected) = each(
    ("`soon you will meet a tall stranger by the sea`", "She can say that."),
    ("´never trust´ \u{2bc}the mayor's goat\u{2bc} \u{ff07}at last\u{ff07}", "She can say that."),
    (
      "never`trust the mayor's goat at last",
      "Still to say: NEVER'TRUST THE MAYOR'S\nGOAT AT LAST\n",
    ),
  )
  with_tool(() => {
    expect sitting("solder b1 c\nsolder a4 c\nsolder c4 i\nask {typed}").contains(expected)
  })
}

test "marks alone are no words" with scenarios {
  typed = each("<|>", "``` ´ ʼ")
  with_tool(() => {
    expect sitting("solder b1 c\nask {typed}").contains("\nGive her some words to try, as in: ")
  })
}

test "other symbols are words or parts of words, and so is a pasted ding" with scenarios {
  (typed, progress, left) = each(
    ("soon $5", "1 of 2", "5"),
    ("soon €5", "1 of 2", "€5"),
    ("soon 🐐", "1 of 2", "🐐"),
    ("{stranger_pasted}  *ding*", "10 of 11", "DING"),
  )
  with_tool(() => {
    printed = sitting("solder b1 c\nask {typed}")
    expect printed.contains("\nShe gets through {progress} words.\n")
    expect printed.contains(" Still to say: {left}\n")
  })
}

test "words that just fit one winding are told that they lack the bell" with scenarios {
  ask = "ask never trust {"very ".repeat(9)}tall stranger"
  with_tool(() => {
    expect sitting("solder d1 d\nsolder e1 bell\n{ask}").contains("She can say that.")
    expect sitting("solder d1 d\n{ask}").contains("it isn't a fortune until the bell rings")
  })
}

test "only the jobs from 1 to 9999 can be taken" with scenarios {
  value = each("0", "10000", "x", "-1", "1.5", "99999999999999999999", "")
  with_tool(() => {
    result = run_command("--job {value}")
    expect result.exit_code == 2 and result.stdout == "" and result.stderr.contains("--job")
  })
}

fn par_of(number: JobNumber) -> Int { jobs.numbered(number).job?.par else panic("it's a job") }

test "a job opens with its par and a warning" with scenarios {
  number = each(1, 12, 9999)
  with_tool(() => {
    printed = sitting("", job: number)
    expect printed.contains("\nJob {number}. Par is {par_of(number)}.\n")
    expect printed.contains("Beware of forgers.")
  })
}

test "only a solder that moves a wire and a wrong refusal cost points" with scenarios {
  number = each(1, 12, 9999)
  elsewhere = if jobs.numbered(number).found.wire(:face(:a1)) == :drum(:jug) { "I" } else { "J" }
  (input, score) = each(
    ("", 0),
    ("solder A1 {elsewhere}\nsolder A1 {elsewhere}\ncut A1\nundo\nundo\n", 1),
    ("refuse\nrefuse\n", 6),
  )
  with_tool(() => {
    printed = sitting("{input}score\n{every_probe}cards\n", job: number)
    expect printed.contains("\nScore {score}, par {par_of(number)}.\n")
    expect probed_wires(printed) == probed_wires(sitting(every_probe, job: number))
    expect not printed.contains("Card 2")
  })
}

const every_probe: Text = all_lugs.map(lug => "probe {lug_text(lug)}\n").join("")

fn probed_wires(printed: Str) -> List<Text> {
  wires = printed.lines().filter_map(line => line.cut_text(" -> ").1.map(wire => copy wire))
  expect wires.size == all_lugs.size
  wires
}

fn par_round(number: JobNumber) -> List<Text> { lines_to_serve(jobs.numbered(number), 7) }

test "job 12 is done in par, with the same wires and customers whatever the seed" with scenarios {
  par = par_of(12)
  queue = jobs.numbered(12).queue
  input = "{every_probe}{par_round(12).join("\n")}\ncards\nsolder bow bell\nrefuse\nscore\n"
  with_tool(() => {
    sittings = [1, 2].map(seed => sitting(input, job: 12, seed: seed))
    expect sittings[0] != sittings[1] and probed_wires(sittings[0]) == probed_wires(sittings[1])
    for printed in sittings {
      expect printed.count("DONE") == 1
      (before, some(after)) = printed.cut_text("\nJOB 12 DONE. Score {par}, par {par}.\n")
        else panic("the job wasn't done in par")
      for customer in queue {
        expect single_spaced(before).contains(customer.arrival)
        expect single_spaced(before.replace(":", "")).contains("{customer.card()} Madame Voltana")
        expect after.contains("for {customer.title}: ") == not customer.is_forger()
      }

      expect after.contains("A curl of smoke.")
      expect after.contains("There's nobody at the counter.\n\nScore {par}, par {par}.\n")
    }
  })
}

test "in the story, refuse and score only say that they're for jobs" with scenarios {
  answer = "That's for jobs. To take one, start again with --job 1.\n\n"
  with_tool(() => {
    printed = sitting("refuse\nscore\nsolder b1 c\n")
    expect printed.count(answer) == 2 and printed.replace(answer, "") == sitting("solder b1 c\n")
    expect sitting("help\n").contains("--job N")
  })
}

fn warnings(printed: Str) -> List<Text> {
  printed.split_text("\n\n").map(part => single_spaced(part)).filter(part => part.contains("spoil"))
}

test "no pin drops for a forgery, which is still on the counter" with scenarios {
  input = "solder a1 b\nsolder b4 j\nsolder j3 f\nsolder f3 bell\nsolder j3 h\nundo\nscore\nrefuse"
  with_tool(() => {
    printed = sitting(input, job: 6)
    expect warnings(printed) == [pin_drops("the Great Alonzo"), still_on_counter("Mr Gudgeon")]
    expect printed.contains("\nScore 5, par 16.\n\n\"The real one got away,\" Mr Gudgeon admits")
  })
}

test "nor for an honest card, until it has been pinned up" with scenarios {
  input = "solder b1 c\ncut b1\nsolder a4 c\nsolder e5 bell\ncut e5\nundo\nsolder b1 c\ncut e5"
  with_tool(() => {
    expect warnings(sitting(input))
      == [pin_drops("Mrs Odell"), still_on_counter("Mr Pask"), pin_drops("Mr Pask")]
  })
}

test "one cut can spoil a pinned card and the one on the counter" with scenarios {
  input = "solder b1 c\nsolder a4 c\nsolder e5 bell\ncut b1\nsolder a2 b\nsolder d1 d\nsolder e3 f\ncut crank"
  with_tool(() => {
    printed = sitting(input)
    expect warnings(printed)
      == [pin_drops("Mrs Odell"), pin_drops("Mr Pask"), still_on_counter("the Bellamy twins")]
    expect printed.contains("the Bellamy twins, which is still on the\ncounter.\n\nCard 3, ")
  })
}

test "every printed line agrees with the wires" (mended: HeadStart, steps: List<Step>, seed: u8)
    with scenarios {
  with_tool(() => {
    _ = checked_sitting(List.filled(mended, Step.mend) + steps, seed)
  })
}

test "so does a whole game, with every card spoiled at the end and the work undone" with scenarios {
  steps = List.filled(19, Step.mend)
    + [:cards, :solder(:lever(:crank), :loose), :cards, :drums]
    + List.filled(21, Step.undo)
  with_tool(() => {
    player = checked_sitting(steps, seed: 1)
    expect player.served == 7 and player.past.is_empty()
  })
}

test "so does a try at a thousand words" with scenarios {
  steps = List.filled(5, Step.mend) + [:ask(List.filled(997, u8(0)), :i1)]
  with_tool(() => { _ = checked_sitting(steps, seed: 0) })
}

// Each round mends what it can, so that the sitting gets on to the later customers.
data Round { mended: HeadStart, steps: [Step; 3], refuses: Bool }

test "so does every line of a job" (number: JobNumber, rounds: [Round; 3], seed: u8)
    with scenarios {
  steps = rounds.flat_map(round => {
    List.filled(round.mended, Step.mend)
      + round.steps
      + List.filled(Int(round.refuses), Step.refuse)
  })

  with_tool(() => { _ = checked_sitting(steps + [:cards, :score], seed, number) })
}

test "any job can be done in par, with its solders in any order" (number: JobNumber, seed: u8)
    with scenarios {
  var lines = par_round(number), rng = random.new(seed)
  rng.shuffle(edit lines[..par_of(number)])
  with_tool(() => {
    player = check_lines(lines.size, seed, number, (at, _) => copy lines[at])
    expect player.served == 7 and player.score == player.par
  })
}

// A restored card stays on the counter only while a pinned one is spoiled, which steps at random
// seldom bring about. So this cuts the pinned cards short, and wires the next one from end to end.
test "each warning says where the spoiled card is, whoever brought it" (job: JobNumber?, seed: u8)
    with scenarios {
  place = each(1..7)
  setup = setup_of(job)
  cuts = setup.queue[..place]
    .filter_map(customer => customer.printed_by?.last())
    .map(face => "cut {face.label()}")
  unwired = Map.of(all_lugs, lug => (lug_text(lug), wire_text(:loose)))
  solders = model.fewest_solders(unwired, [setup.queue[place].card()])
    else panic("any one card can be restored")
  lines = lines_to_serve(setup, place) + cuts + solders + ["cut crank", "undo", "solder crank bell"]
  with_tool(() => {
    _ = check_lines(lines.size, seed, job, (at, _) => copy lines[at])
  })
}
