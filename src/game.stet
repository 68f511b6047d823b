// One sitting at the workbench. It turns each command into events, which the view puts into words.
import random
import ./commands { Command }
import ./drums { Face }
import ./routes { Saying, Source, follows_wiring }
import ./voice
import ./wiring { Wiring, as_found }

pub type Event = welcome | help | said(Saying) | farewell

// `events` is what happened in the latest turn, and `heard` is the faces whose words are known.
pub type Game {
  pub readonly wiring: Wiring,
  pub readonly heard: Set<Face> = Set(),
  pub readonly events: List<Event> = [],
  rng: random.Rng,
}
  claim every event in @events { is_truthful(event, @wiring) }

spec fn is_truthful(event: Event, wiring: Wiring) -> Bool {
  match event {
    :said(saying) => follows_wiring(wiring, saying)
    :welcome | :help | :farewell => true
  }
}

pub fn Game.new(seed: Int) -> Game {
  Game { wiring: as_found(), events: [:welcome], rng: random.new(seed) }
}

pub fn Game.play(edit self, command: Command) {
  claim terminates

  @events.clear()
  match command {
    :listen(source) => @say(source, [])
    :help => @events.push(:help)
    :quit => @events.push(:farewell)
  }
}

fn Game.say(edit self, source: Source, take thought: List<Face>) {
  saying = voice.speak(@wiring, source, thought, @heard, edit @rng)
  @heard.extend(saying.route)
  @events.push(:said(saying))
}
