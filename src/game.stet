// One sitting at the workbench. It turns each command into events, which the view puts into words.
//
// The parts in promises/ are about what takes several turns. Each plays those turns on any game at
// all, and its claim says how that has to end. The program itself never calls them.
part turn_rules, promises/again, promises/par, promises/undo, promises/winning

import random
import ./commands { Command }
import ./customers {
  Customer, Place, Queue, is_in_shop, is_pinned, places, queue_size, restores_shop, shop,
}
import ./drums { Drum, Face }
import ./plans { follows_plan, keeps_card_of_plan, needs_solder, solders_between }
import ./reading { Reading, can_say, is_best_reading, read_card }
import ./routes { Saying, Source, can_repeat, follows_wiring, is_finished, sounds_alike, spring }
import ./setup { Job, Setup, could_be_served }
import ./thoughts
import ./voice
import ./wiring {
  Lug, Wire, Wiring, all_lugs, as_made, lists_every_lug, lists_no_lug_twice, makers_wire,
  same_wires,
}

// A customer is named by their place in the queue.
pub type Event =
  | welcome
  | first_steps
  | help
  | said(Saying)
  | repeated(Saying)
  | nothing_to_repeat
  | cannot_repeat
  | drums
  | probed_drum(Drum)
  | probed_lug(Lug)
  | rewired(Lug, was: Wire)
  | left_alone(Lug)
  | nothing_to_undo
  | arrived(Place)
  | read(Place, Reading)
  | asked(List<Text>, Reading)
  | pin_dropped(Place)
  | spoiled_on_counter(Place)
  | satisfied(Place)
  | owned_up(Place)
  | protested(Place)
  | nobody_to_refuse
  | score(Job)
  | only_for_jobs
  | all_restored
  | good_as_new
  | farewell

type CustomerCount = Int where 0 <= it <= queue_size

// What costs points in a job. All that the player is told about costs comes from here.
pub table Charge | points: u8 {
  solder         | 1
  wrong_refusal  | 3
}

// `events` is what happened in the latest turn, and `heard` is the faces whose words are known.
// `departed` counts those who have left, happy or turned away, so it's the place at the counter
// too.
pub type Game {
  pub readonly setup: Setup,
  pub readonly wiring: Wiring,
  pub readonly heard: Set<Face> = Set(),
  pub readonly events: List<Event> = [],
  departed: CustomerCount = 0,
  earlier_wires: List<(Lug, Wire)> = [],  // Each change, with where the wire led before it.
  charges: List<Charge> = [],
  last_listen: Saying? = none,
  rng: random.Rng,
}
  claim every event in @events { is_truthful(event, @setup.queue, @departed, @wiring) }
  claim if @last_listen is some(saying) { is_finished(saying) and saying.route.size <= spring }

fn is_restored(wiring: Wiring, customer: Customer) -> Bool {
  claim result == can_say(wiring, customer.words)

  read_card(wiring, customer.words).is_restored
}

pub fn Game.new(take setup: Setup, seed: Int) -> Game {
  // The seed has no part in these.
  claim result.setup == old setup and result.wiring == (old setup).found
  claim result.departed == 0 and result.score() == 0 and result.last_listen is none

  claim never panics except ["deep recursion"]
  claim terminates

  var game = Game { wiring: setup.found, setup, events: [:welcome], rng: random.new(seed) }
  game.admit(0)
  _ = game.say(:lever(:gauge))
  game.events.push(:first_steps)
  game
}

// Those whose cards are pinned up, and the one at the counter.
fn Game.shop(self) -> List<Place> { shop(@setup.queue, @departed) }

pub fn Game.customer(self, place: Place) -> read Customer { @setup.queue[place] }

fn Game.unrestored(self) -> List<Customer> {
  @shop()
    .filter(place => not is_restored(@wiring, @customer(place)))
    .map(place => copy @customer(place))
}

pub fn Game.score(self) -> Size { @charges.sum(charge => Int(charge.points)) }

// The story has no score, and a job's is fixed once its last customer has left.
fn Game.is_scoring(self) -> Bool { @setup.job is not none and @departed < queue_size }

fn Game.charge(edit self, charge: Charge) {
  claim @score() - (old self).score() == if @is_scoring() { Int(charge.points) } else { 0 }

  if @is_scoring() { @charges.push(charge) }
}

pub fn Game.play(edit self, command: Command) {
  // Only a solder or an undo moves a wire, and it moves just the one.
  claim every lug: Lug {
    @wiring.wire(lug) == wire_after_command(old self, command, lug)
  }

  // Only a solder notes where a wire led, and an undo uses up the latest note.
  claim @earlier_wires == earlier_wires_after(old self, command)

  // What a listen says is kept for `again`, until the next listen.
  claim if command is :listen(_) {
    @events is [:said(saying)] and @last_listen == saying
  } else {
    @last_listen == old @last_listen
  }

  // `again` leaves no trace, even on what has been heard or on how the drums will spin.
  claim if command is :again { identical(self, Game { ..old self, events: @events }) }

  // A turn that moves no wire and sends nobody away does what was asked, and nothing else.
  claim if not moves_wire(old self, command) and not sends_away(old self, command) {
    answers(self, command)
  }

  // A turn that moves a wire says which, and reports all that came of it.
  claim if moves_wire(old self, command) {
    @events.first() is some(:rewired(lug, was))
      and lug == moved_lug(old self, command)
      and was == (old @wiring).wire(lug)
      and reports_change(@events, @setup.queue, old @wiring, @wiring, old @departed, @departed)
  }

  // A forger who is refused owns up, and the turn reports all who come and go after that.
  claim if sends_away(old self, command) { reports_refusal(@events, old @departed, @departed) }

  // Customers leave only in those two kinds of turn, and then all who can do so. None comes back.
  claim if moves_wire(old self, command) or sends_away(old self, command) {
    is_settled(self)
  } else {
    @departed == old @departed
  }

  claim @departed >= old @departed

  // The score rises by just what the command costs, and the job stays the same job.
  claim @score() == (old self).score() + cost_of(old self, command)
  claim @setup == old @setup

  // The only recursion is the search for a card, which goes no deeper than one winding.
  claim never panics except ["deep recursion"]
  claim terminates

  @events.clear()
  match command {
    :listen(source) => @last_listen = @say(source)
    :again => @events.push(repetition(@wiring, @last_listen))
    :drums => @events.push(:drums)
    :probe_drum(drum) => @events.push(:probed_drum(drum))
    :probe_lug(lug) => @events.push(:probed_lug(lug))
    :solder(lug, wire) if wire == @wiring.wire(lug) => @events.push(:left_alone(lug))
    :solder(lug, wire) => {
      if wire is not :loose { @charge(:solder) }
      @earlier_wires.push((lug, @wiring.wire(lug)))
      @rewire(lug, wire)
    }
    :undo => match @earlier_wires.pop() {
      some((lug, wire)) => @rewire(lug, wire)
      none => @events.push(:nothing_to_undo)
    }
    :cards => @read_shop()
    :ask(words) => @try_words(words)
    :refuse if @setup.job is none => @events.push(:only_for_jobs)
    :refuse => @refuse()
    :score => @events.push(if @setup.job is some(job) { :score(job) } else { :only_for_jobs })
    :help => @events.push(:help)
    :quit => {
      _ = @say(:lever(:bow))
      @events.push(:farewell)
    }
  }
}

fn Game.rewire(edit self, lug: Lug, wire: Wire) {
  claim @events.first() == :rewired(lug, was: (old @wiring).wire(lug))
  claim reports_change(@events, @setup.queue, old @wiring, @wiring, old @departed, @departed)
  claim is_settled(self) and @score() == (old self).score()

  earlier = @wiring
  @events = [:rewired(lug, was: @wiring.wire(lug))]
  @wiring.connect(lug, wire)
  for at, place in @shop() {
    invariant @events.first() == :rewired(lug, was: earlier.wire(lug))
    invariant reports_cards(@events, @setup.queue, earlier, @wiring, @departed, @shop()[..at])
    invariant every event in @events {
      event is :rewired(_, _) | :pin_dropped(_) | :spoiled_on_counter(_) | :read(_, _)
    }

    @report_change(place, read_card(earlier, @customer(place).words))
  }

  // The news of the cards is complete, and serving customers doesn't change it.
  spec present = @shop()
  prove reports_cards(@events, @setup.queue, earlier, @wiring, old @departed, present)
  @serve_customers()
  prove reports_cards(@events, @setup.queue, earlier, @wiring, old @departed, present)
  if @wiring == as_made() { @events.push(:good_as_new) }
  _ = @say(:lever(:gauge))

  // Nor do her closing remarks change any of the news.
  proof {
    prove reports_cards(@events, @setup.queue, earlier, @wiring, old @departed, present)
    prove every place: Place { not follows_forger(@events, place) }
    prove reports_customers(@events, old @departed, @departed)
  }
}

fn Game.report_change(edit self, place: Place, earlier: Reading) {
  proved require is_in_shop(@setup.queue, @departed, place)

  reading = read_card(@wiring, @customer(place).words)
  if reading == earlier or (reading.is_restored and earlier.is_restored) { return }
  if earlier.is_restored {
    @events.push(if place == @departed { :spoiled_on_counter(place) } else { :pin_dropped(place) })
  }

  @read_out(place)
}

fn Game.refuse(edit self) {
  proved require @events.is_empty() and @setup.job is not none

  claim if sends_away(old self, :refuse) {
    reports_refusal(@events, old @departed, @departed) and is_settled(self)
  } else {
    answers(self, :refuse) and @departed == old @departed
  }

  claim @score() == (old self).score() + cost_of(old self, :refuse)

  place = Place.of(@departed) else return @events.push(:nobody_to_refuse)
  if not @customer(place).is_forger() {
    @charge(:wrong_refusal)
    @events.push(:protested(place))
    return
  }

  @events = [:owned_up(place)]
  @departed += 1
  @admit(place + 1)  // The last customer is never a forger.
  @serve_customers()
}

// A customer leaves happy only once every card in the shop is restored, so that a repair which
// spoils an older card has to be put right. The next card may be restored already.
fn Game.serve_customers(edit self) {
  proved require reports_customers(@events, @departed, @departed)

  claim is_settled(self) and @departed >= old @departed
  claim reports_customers(@events, old @departed, @departed) and keeps_news(old @events, @events)

  while Place.of(@departed) is some(place) {
    // Those who have left so far have been reported, after the news of the cards.
    invariant @departed >= old @departed and keeps_news(old @events, @events)
    invariant reports_customers(@events, old @departed, @departed)
    decreases queue_size - @departed

    if not @shop().all(present => is_restored(@wiring, @customer(present))) { return }

    // No wiring restores a forgery with the pinned cards, so this customer is honest.
    prove restores_shop(@wiring, @setup.queue, place)
    prove not @setup.queue[place].is_forger()
    spec earlier = @events
    @events.push(:satisfied(place))
    @departed += 1
    _ = @say(:lever(:bow))
    if Place.of(@departed) is some(next) { @admit(next) } else { @events.push(:all_restored) }

    // Without these steps, the proof is found only by a long search.
    proof {
      one_more_served(earlier, @events[earlier.size..], old @departed, place)
      prove @events == earlier + @events[earlier.size..]
    }
  }
}

fn Game.admit(edit self, place: Place) {
  @events.push(:arrived(place))
  @read_out(place)
}

fn Game.read_shop(edit self) {
  proved require @events.is_empty()

  claim answers(self, :cards)

  for place in @shop() { @read_out(place) }
}

fn Game.read_out(edit self, place: Place) {
  reading = read_card(@wiring, @customer(place).words)
  @heard.extend(reading.saying.route)
  @events.push(:read(place, reading))
}

fn Game.try_words(edit self, words: [Text]) {
  reading = read_card(@wiring, words)
  @heard.extend(reading.saying.route)
  @events.push(:asked(words, reading))
}

// All of the machine's new talk goes through here, apart from its tries at the cards.
fn Game.say(edit self, source: Source) -> Saying {
  thought: List<Face> = match source {
    :lever(:gauge) => thoughts.condition(@wiring, @unrestored(), edit @rng)
    :lever(:bow) => thoughts.thanks(@departed)
    :lever(:crank) | :test_lead(_) => []
  }

  saying = voice.speak(@wiring, source, thought, @heard, edit @rng)
  @heard.extend(saying.route)
  @events.push(:said(saying))
  saying
}

// Even a repeat has to follow the wires as they are now.
fn repetition(wiring: Wiring, last_listen: Saying?) -> Event {
  earlier = last_listen else return :nothing_to_repeat
  :repeated(voice.repeat(wiring, earlier) else return :cannot_repeat)
}
