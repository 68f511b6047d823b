// Sittings in a job: its opening, its score and its par.
import random
import server/scenarios
import ../jobs
import ../main { with_tool }
import ../model { lug_text }
import ../printout { single_spaced }
import ../setup { JobNumber }
import ../wiring { all_lugs }
import ./driver { HeadStart, Step, check_lines, checked_sitting, lines_to_see_off }
import ./program { sitting }

const every_probe: Text = all_lugs.map(lug => "probe {lug_text(lug)}\n").join("")

// Each round mends what it can, so that the sitting gets on to the later customers.
data Round { mended: HeadStart, steps: [Step; 3], refuses: Bool }

fn probed_wires(printed: Str) -> List<Text> {
  wires = printed.lines().filter_map(line => line.cut_text(" -> ").1.map(wire => copy wire))
  expect wires.size == all_lugs.size
  wires
}

fn par_of(number: JobNumber) -> Int { jobs.numbered(number).job?.par else panic("it's a job") }

fn par_round(number: JobNumber) -> List<Text> { lines_to_see_off(jobs.numbered(number), 7) }

test "a job opens with its par and a warning" with scenarios {
  number = each(1, 12, 9999)
  with_tool(() => {
    printed = sitting("", job: number)
    expect printed.contains("\nJob {number}. Par is {par_of(number)}.\n")
    expect printed.contains("Beware of forgers.")
  })
}

test "help gives the numbers of the jobs, and what costs points" with scenarios {
  with_tool(() => {
    printed = single_spaced(sitting("help"))
    expect printed.contains("Start with --job N, from 1 to 9999, to play")
    expect printed.contains("a wire costs 1 point, and refusing an honest customer costs 3. All")
  })
}

test "only a solder that moves a wire and a wrong refusal cost points" with scenarios {
  number = each(1, 12, 9999)
  elsewhere = if jobs.numbered(number).found.wire(:face(:a1)) == :drum(:jug) { "I" } else { "J" }
  (input, score) = each(
    ("", 0),
    ("solder A1 {elsewhere}\nsolder A1 {elsewhere}\ncut A1\nundo\nundo\n", 1),
    ("refuse\nrefuse\n", 6),
  )
  with_tool(() => {
    printed = sitting("{input}score\n{every_probe}cards\n", job: number)
    expect printed.contains("\nScore {score}, par {par_of(number)}.\n")
    expect probed_wires(printed) == probed_wires(sitting(every_probe, job: number))
    expect not printed.contains("Card 2")
  })
}

test "job 12 is done in par, with the same wires and customers whatever the seed" with scenarios {
  par = par_of(12)
  queue = jobs.numbered(12).queue
  input = "{every_probe}{par_round(12).join("\n")}\ncards\nsolder bow bell\nrefuse\nscore\n"
  with_tool(() => {
    sittings = [1, 2].map(seed => sitting(input, job: 12, seed: seed))
    expect sittings[0] != sittings[1] and probed_wires(sittings[0]) == probed_wires(sittings[1])
    for printed in sittings {
      expect printed.count("DONE") == 1
      (before, some(after)) = printed.cut_text("\nJOB 12 DONE. Score {par}, par {par}.\n")
        else panic("the job wasn't done in par")
      for customer in queue {
        expect single_spaced(before).contains(customer.arrival)
        expect single_spaced(before.replace(":", "")).contains("{customer.card()} Madame Voltana")
        expect after.contains("for {customer.title}: ") == not customer.is_forger()
      }

      expect after.contains("A curl of smoke.")
      expect after.contains("There's nobody at the counter.\n\nScore {par}, par {par}.\n")
    }
  })
}

test "every printed line of a job agrees with the wires" (
  number: JobNumber,
  rounds: [Round; 3],
  seed: u8,
) with scenarios {
  steps = rounds.flat_map(round => {
    List.filled(round.mended, Step.mend)
      + round.steps
      + List.filled(Int(round.refuses), Step.refuse)
  })

  with_tool(() => { _ = checked_sitting(steps + [:cards, :score], seed, number) })
}

test "any job can be done in par, with its solders in any order" (number: JobNumber, seed: u8)
    with scenarios {
  var lines = par_round(number), rng = random.new(seed)
  rng.shuffle(edit lines[..par_of(number)])
  with_tool(() => {
    player = check_lines(lines.size, seed, number, (at, _) => copy lines[at])
    expect player.departed == 7 and player.score == player.par
  })
}
