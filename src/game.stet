// One sitting at the workbench. It turns each command into events, which the view puts into words.
import random
import ./commands { Command }
import ./drums { Drum, Face }
import ./routes { Saying, Source, follows_wiring }
import ./voice
import ./wiring { Lug, Wire, Wiring, as_found }

pub type Event =
  | welcome
  | help
  | said(Saying)
  | drums
  | probed_drum(Drum)
  | probed_lug(Lug)
  | rewired(Lug, was: Wire)
  | left_alone(Lug)
  | nothing_to_undo
  | farewell

// `events` is what happened in the latest turn, and `heard` is the faces whose words are known.
pub type Game {
  pub readonly wiring: Wiring,
  pub readonly heard: Set<Face> = Set(),
  pub readonly events: List<Event> = [],
  earlier_wires: List<(Lug, Wire)> = [],  // Each change, with where the wire led before it.
  rng: random.Rng,
}
  claim every event in @events { is_truthful(event, @wiring) }

spec fn is_truthful(event: Event, wiring: Wiring) -> Bool {
  match event {
    :said(saying) => follows_wiring(wiring, saying)
    :welcome | :help | :drums | :probed_drum(_) | :probed_lug(_) => true
    :rewired(_, _) | :left_alone(_) | :nothing_to_undo | :farewell => true
  }
}

pub fn Game.new(seed: Int) -> Game {
  Game { wiring: as_found(), events: [:welcome], rng: random.new(seed) }
}

spec fn wire_after_command(game: Game, command: Command, lug: Lug) -> Wire {
  match command {
    :solder(soldered, wire) if soldered == lug => wire
    :undo if game.earlier_wires.last() is some((changed, wire)) and changed == lug => wire
    else => game.wiring.wire(lug)
  }
}

pub fn Game.play(edit self, command: Command) {
  // Only a solder or an undo moves a wire, and it moves just the one.
  claim every lug: Lug {
    @wiring.wire(lug) == wire_after_command(old self, command, lug)
  }

  claim terminates

  @events.clear()
  match command {
    :listen(source) => @say(source, [])
    :drums => @events.push(:drums)
    :probe_drum(drum) => @events.push(:probed_drum(drum))
    :probe_lug(lug) => @events.push(:probed_lug(lug))
    :solder(lug, wire) if wire == @wiring.wire(lug) => @events.push(:left_alone(lug))
    :solder(lug, wire) => {
      @earlier_wires.push((lug, @wiring.wire(lug)))
      @rewire(lug, wire)
    }
    :undo => match @earlier_wires.pop() {
      some((lug, wire)) => @rewire(lug, wire)
      none => @events.push(:nothing_to_undo)
    }
    :help => @events.push(:help)
    :quit => @events.push(:farewell)
  }
}

fn Game.rewire(edit self, lug: Lug, wire: Wire) {
  @events = [:rewired(lug, was: @wiring.wire(lug))]
  @wiring.connect(lug, wire)
}

fn Game.say(edit self, source: Source, take thought: List<Face>) {
  saying = voice.speak(@wiring, source, thought, @heard, edit @rng)
  @heard.extend(saying.route)
  @events.push(:said(saying))
}
