// What `again` prints, and that it changes nothing else.
import server/scenarios
import ../main { with_tool }
import ../model
import ../routes { Source }
import ../setup { JobNumber }
import ../wiring { Wire }
import ./driver { Step, check_lines, line_for, solder_line }
import ./program { setup_of, sitting }

const wound_back = "You wind her back, and she says it again.\n"
const not_listened = "You haven't listened to her yet. Type listen.\n\n"
const cannot_repeat = "You wind her back, but her wires have changed and she can't say it now.\n\n"

const fortune = """
    | WHEN THE LAMPS ARE LIT  YOU WILL FIND  THE MAYOR'S  SAILOR  AND
      A3                      B2             C4           E2      F4
    | I FEEL LIKE  A   TALL  FRIEND  *ding*
      G4           C1  D2    E4
  """

const frost = """
    | BEFORE THE FROST  BEFORE THE FROST  BEFORE THE FROST  BEFORE THE FROST
      A2                A2                A2                A2
  """

const jug = """
    | GROW OLD  FIND YOUR FEET  LAUGH AGAIN  LAUGH AGAIN  GROW OLD  GROW OLD
      J3        J1              J4           J4           J3        J3
    | COME HOME  COME HOME  FIND YOUR FEET  COME HOME  GROW OLD  COME HOME
      J2         J2         J1              J2         J3        J2
    | *the spring runs down*
  """

const complaint = """
    | SOMETHING IS LOOSE IN  MY  RUSTY  BOOT  I FEAR  *ding*
      G1                     C3  D7     I2    F3
  """

const poor_stranger = "  | POOR  STRANGER  IN A HAT  *ding*\n    D5    E1        F5"

// All that `again` prints, up to the bow at the end of the input.
fn again_after(input: Str, job: JobNumber? = none) -> Text {
  before = sitting(input, job)
  after = sitting("{input}\nagain", job)
  farewell = before.split_text("She creaks into a bow.").last() else panic("it's never empty")
  ending = "She creaks into a bow.{farewell}"
  answer = after.strip_prefix(before.trim_suffix(ending))?.strip_suffix(ending)
  answer else panic("again changed what another command printed")
}

test "before the first listen, again has nothing to repeat" with scenarios {
  input = each("", "again\ncards\nask soon", "solder b1 c\nlisten k")
  with_tool(() => { expect again_after(input) == not_listened })
}

test "again takes no more words, and help lists it below listen D" with scenarios {
  with_tool(() => {
    expect sitting("again please") == sitting("kick")
    expect sitting("help")
      .contains("the phrases on it\n  again           hear your last listen once more\n  drums ")
  })
}

test "again repeats the latest listen, whatever has been said since" with scenarios {
  others = "probe a\ncards\nask never trust a tall sailor"
  (input, saying) = each<(Text, Text)>(
    ("listen\n{others}", fortune),
    ("listen\n{others}\nAGAIN", fortune),
    ("listen\n{others}\nagain\nlisten", "{frost}\n{frost}\n{frost}\n  | *the spring runs down*"),
    ("l j", jug),
    ("l j\nagain\ngauge", complaint),
    ("l j\nagain\ngauge\nsolder b1 c", complaint),  // That mends the fault that it's about.
    (
      "l j\nagain\ngauge\nagain\nlisten bow",
      "  | THANK YOU  ANCHOR  IN A HAT  *ding*\n    H1         I1      F5",
    ),
    ("listen d\nsolder b1 c", poor_stranger),
    ("listen d\ncut d5\nagain\nundo", poor_stranger),
  )
  with_tool(() => { expect again_after(input) == "{wound_back}{saying}\n\n" })
}

test "in a job, again repeats a listen for free, even one that had no phrases" with scenarios {
  with_tool(() => {
    expect again_after("listen", job: 12) == "{wound_back}  | *fzzt*\n\n"
    expect again_after("listen\nagain\nlisten d\nrefuse", job: 12)
      == "{wound_back}  | GOLDEN  BOOT  CROWN  *fzzt*\n    D6      I2    I3\n\n"
    expect sitting("listen\nagain\nlisten d\nrefuse\nagain\nscore\nundo", job: 12)
      .contains("\nScore 3, par 16.\n\nThere's no work of yours to take back.\n")
  })
}

test "undo passes over again" with scenarios {
  with_tool(() => {
    expect sitting("listen d\nsolder b1 c\nagain\nundo\nprobe b1")
      .contains("\n  B1   YOU WILL MEET             -> loose\n")
  })
}

test "again doesn't repeat what the wires no longer give" with scenarios {
  input = each(
    "listen d\ncut d5",
    "listen d\nsolder e1 j",
    "listen d\ncut f5",
    "listen d\nsolder f5 a",
    "listen\nsolder crank b",
    "gauge\ncut gauge",
    "cut crank\nlisten\nundo",
    "cut bow\nbow\nsolder bow bell",
  )
  with_tool(() => { expect again_after(input) == cannot_repeat })
}

// Each move takes the wire at some point along the saying, or at its lever, and is then undone.
test "again agrees with the wires, as those of its saying come and go" (
  job: JobNumber?,
  source: Source,
  moves: [(u8, Wire); 4],
  seed: u8,
) with scenarios {
  with_tool(() => {
    _ = check_lines(1 + moves.size * 4, seed, job, (at, player) => {
      (name, rows) =
        player.listened else return line_for(:listen(source), player.queue, player.wires)
      if at % 2 == 0 { return "again" }
      if at % 4 == 3 { return "undo" }
      lugs = "{name} {rows}".words().filter(word => player.wires.has(word)).map(word => copy word)
      (along, wire) = moves[at / 4]
      solder_line(lugs[Int(along) % lugs.size], wire)
    })
  })
}

test "again anywhere in a sitting changes nothing that the other commands print" (
  job: JobNumber?,
  steps: List<(Step, Bool)>,
  seed: u8,
) with scenarios {
  setup = setup_of(job)
  var plain = "", repeating = ""
  for (step, repeats) in steps + [(Step.drums, true), (Step.score, true)] {
    line = line_for(step, setup.queue, model.wires_of(setup.found))
    if repeats { repeating.add("again\n") }
    repeating.add("{line}\n")
    if step is not :again { plain.add("{line}\n") }
  }

  with_tool(() => {
    printed = sitting(repeating, job, seed)
    others = printed.split_text("\n\n").filter(
      part => not [wound_back, not_listened, cannot_repeat].any(
        answer => "{part}\n\n".starts_with(answer)
      )
    )
    expect others.join("\n\n") == sitting(plain, job, seed)
  })
}
