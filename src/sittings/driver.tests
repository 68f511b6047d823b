// Drives random sittings. It makes up the lines to type, and the player checks each answer.
import server/scenarios { becomes_true, start_command }
import ../customers { Place, Queue, original_routes }
import ../drums { Drum, Face }
import ../model { letter, lug_text, wire_text }
import ../player { Player }
import ../routes { Source }
import ../setup { JobNumber, Setup }
import ../wiring { Lug, Wire, all_lugs, makers_wire }
import ./program { arguments, setup_of }

// Solders at random would seldom touch a card, so `meddle` and `mend` pick a wire on a card's
// route.
pub type Step =
  | listen(Source)
  | again
  | drums
  | probe_drum(Drum)
  | probe_lug(Lug)
  | solder(Lug, Wire)
  | meddle(Place, along: u8, Wire)
  | mend
  | undo
  | cards
  | ask(picks: List<u8>, last_word: Face?)
  | refuse
  | score

// The machine is found with 19 faults, so a sitting can start at any stage of the game.
pub type HeadStart = Int where 0 <= it <= 19

pub fn checked_sitting(steps: [Step], seed: u8, job: JobNumber? = none) -> Player {
  check_lines(
    steps.size,
    seed,
    job,
    (at, player) => line_for(steps[at], player.queue, player.wires),
  )
}

// Types each line into the real program, and has the player check the answer.
pub fn check_lines(
  count: Int,
  seed: u8,
  job: JobNumber?,
  line_at: fn(Int, Player) -> Text,
) -> Player {
  process = start_command(arguments(job, seed))
  expect becomes_true(1s, () => not process.stdout().is_empty())
  var player = Player(setup_of(job), process.stdout())
  for at in 0..=count {
    line = if at < count { line_at(at, player) } else { "quit" }
    seen = process.stdout().size
    process.type_text("{line}\n")
    expect becomes_true(1s, () => process.stdout().size > seen)
    player.expect_answer(line, process.stdout()[seen..])
  }

  expect process.wait_for_exit(1s) == 0
  player
}

pub fn line_for(step: Step, queue: Queue, wires: model.Wires) -> Text {
  originals = original_routes(queue)
  match step {
    :listen(:lever(lever)) => "listen {lever.name}"
    :listen(:test_lead(drum)) => "listen {letter(drum)}"
    :again => "again"
    :drums => "drums"
    :probe_drum(drum) => "probe {letter(drum)}"
    :probe_lug(lug) => "probe {lug_text(lug)}"
    :solder(lug, wire) => solder_line(lug_text(lug), wire)
    :meddle(place, along, wire) => {
      route = originals[place % originals.size]
      solder_line(lug_text(:face(route[Int(along) % route.size])), wire)
    }
    :mend => {
      on_cards = originals.flat_map(route => route.map(face => Lug.face(face)))
      lugs = [Lug.lever(:crank)] + on_cards + all_lugs
      lug = lugs.first_where(lug => wires[lug_text(lug)] != wire_text(makers_wire(lug)))
        else lugs[0]
      solder_line(lug_text(lug), makers_wire(lug))
    }
    :undo => "undo"
    :cards => "cards"
    :refuse => "refuse"
    :score => "score"
    :ask(picks, last_word) => {
      words = "{model.walk(wires, picks)} {last_word?.text else ""}".trim()
      "ask {if words.is_empty() { "RAIN" } else { words }}"
    }
  }
}

pub fn solder_line(lug: Str, wire: Wire) -> Text {
  if wire is :loose { "cut {lug}" } else { "solder {lug} {wire_text(wire)}" }
}

// The fewest solders for the first customers, by the model's own search, and then a refusal for
// each forger among them.
pub fn lines_to_see_off(setup: Setup, count: Int) -> List<Text> {
  honest = setup.queue[..count]
    .filter(customer => not customer.is_forger())
    .map(customer => customer.card())
  solders = model.fewest_solders(model.wires_of(setup.found), honest) else panic("they're honest")
  solders + List.filled(count - honest.size, "refuse")
}
