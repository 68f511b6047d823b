// What a turn has to do. The game's claims are stated in these terms.
part of game

spec fn is_truthful(event: Event, queue: Queue, departed: Int, wiring: Wiring) -> Bool {
  match event {
    :said(saying) | :repeated(saying) => follows_wiring(wiring, saying) and is_finished(saying)
    :read(place, reading) => is_best_reading(reading, wiring, queue[place].words)
    :asked(words, reading) => is_best_reading(reading, wiring, words)
    :pin_dropped(place) =>
      is_pinned(queue, departed, place) and not can_say(wiring, queue[place].words)
    :spoiled_on_counter(place) => place == departed and not can_say(wiring, queue[place].words)
    :satisfied(place) => restores_shop(wiring, queue, place) and not queue[place].is_forger()
    :owned_up(place) => not could_be_served(queue, place)
    :protested(place) => could_be_served(queue, place) and queue[place].protest() is not none
    :all_restored => restores_shop(wiring, queue, queue_size)
    :good_as_new => wiring == as_made()
    :welcome | :first_steps | :help | :drums | :probed_drum(_) | :probed_lug(_) => true
    :rewired(_, _) | :left_alone(_) | :nothing_to_undo | :arrived(_) | :farewell => true
    :nobody_to_refuse | :score(_) | :only_for_jobs | :nothing_to_repeat | :cannot_repeat => true
  }
}

// Nobody is kept waiting while every card in the shop is restored.
spec fn is_settled(game: Game) -> Bool {
  game.departed == queue_size or not restores_shop(game.wiring, game.setup.queue, game.departed)
}

spec fn wire_after_command(game: Game, command: Command, lug: Lug) -> Wire {
  match command {
    :solder(soldered, wire) if soldered == lug => wire
    :undo if game.earlier_wires.last() is some((changed, wire)) and changed == lug => wire
    else => game.wiring.wire(lug)
  }
}

spec fn earlier_wires_after(game: Game, command: Command) -> [(Lug, Wire)] {
  earlier = game.earlier_wires
  if not moves_wire(game, command) { return earlier }
  if command is :solder(lug, _) { return earlier + [(lug, game.wiring.wire(lug))] }
  earlier[..earlier.size - 1]
}

spec fn moves_wire(game: Game, command: Command) -> Bool {
  match command {
    :solder(lug, wire) => wire != game.wiring.wire(lug)
    :undo => not game.earlier_wires.is_empty()
    else => false
  }
}

// The command is a refusal, and no wiring could restore the card at the counter with the pinned
// ones.
spec fn sends_away(game: Game, command: Command) -> Bool {
  command is :refuse
    and game.departed < queue_size
    and not could_be_served(game.setup.queue, game.departed)
}

// The costs are written out here, and not taken from `Charge`, so that a slip there fails a proof.
spec fn cost_of(game: Game, command: Command) -> Int {
  if game.setup.job is none or game.departed == queue_size { return 0 }
  match command {
    :solder(_, :drum(_) | :bell) if moves_wire(game, command) => 1
    :refuse if not sends_away(game, command) => 3
    else => 0
  }
}

spec fn is_saying_from(event: Event, source: Source) -> Bool {
  event is :said(saying) and saying.source == source
}

spec fn is_reading_of(event: Event, place: Place) -> Bool {
  event is :read(owner, _) and owner == place
}

// The events of a turn that moves no wire and sends no forger away. That each of them is true is
// left to `is_truthful`.
spec fn answers(game: Game, command: Command) -> Bool {
  Game { events, setup, departed, .. } = game
  match command {
    :listen(source) => events is [event] and is_saying_from(event, source)
    :again => match game.last_listen {
      none => events is [:nothing_to_repeat]
      some(earlier) if not can_repeat(game.wiring, earlier) => events is [:cannot_repeat]
      some(earlier) => events is [:repeated(saying)] and sounds_alike(saying, earlier)
    }
    :drums => events is [:drums]
    :probe_drum(drum) => events is [:probed_drum(probed)] and probed == drum
    :probe_lug(lug) => events is [:probed_lug(probed)] and probed == lug
    :solder(lug, _) => events is [:left_alone(left)] and left == lug
    :undo => events is [:nothing_to_undo]
    :cards => events.size == shop(setup.queue, departed).size
      and every at, event in events { is_reading_of(event, shop(setup.queue, departed)[at]) }
    :ask(words) => events is [:asked(tried, _)] and tried == words
    :refuse | :score if setup.job is none => events is [:only_for_jobs]
    :score => events is [:score(job)] and job == setup.job
    :refuse if departed == queue_size => events is [:nobody_to_refuse]
    :refuse => events is [:protested(place)] and place == departed
    :help => events is [:help]
    :quit => events is [thanks, :farewell] and is_saying_from(thanks, :lever(:bow))
  }
}

spec fn moved_lug(game: Game, command: Command) -> Lug? {
  if command is :solder(lug, _) { return lug }
  game.earlier_wires.last()?.0
}

// The events of a turn that took the wiring from `before` to `after`, and the number of customers
// who have left from `had_departed` to `departed`.
spec fn reports_change(
  events: [Event],
  queue: Queue,
  before: Wiring,
  after: Wiring,
  had_departed: Int,
  departed: Int,
) -> Bool {
  opaque

  reports_cards(events, queue, before, after, had_departed, shop(queue, had_departed))
    and reports_customers(events, had_departed, departed)
    and events.has(:good_as_new) == (after == as_made())
    and events.last() is some(last)
    and is_saying_from(last, :lever(:gauge))
}

// The events of a turn that sent away the forger at this place.
spec fn reports_refusal(events: [Event], forger: Int, departed: Int) -> Bool {
  opaque

  events.first() is some(:owned_up(place))
    and place == forger
    and forger < departed
    and reports_customers(events, forger + 1, departed)
}

// Of the cards at these places, each one that the change spoiled is called spoiled, and no other
// is. Which warning it gets depends only on whether it's at the counter. Each is read out if it has
// a new verdict, or if the machine now gets a different way through it.
spec fn reports_cards(
  events: [Event],
  queue: Queue,
  before: Wiring,
  after: Wiring,
  counter: Int,
  present: [Place],
) -> Bool {
  every place: Place {
    was = read_card(before, queue[place].words)
    now = read_card(after, queue[place].words)
    is_present = present.has(place)
    has_changed = now.is_restored != was.is_restored or (not now.is_restored and now != was)
    is_spoiled = is_present and was.is_restored and not now.is_restored
    events.has(:pin_dropped(place)) == (is_spoiled and place != counter)
      and events.has(:spoiled_on_counter(place)) == (is_spoiled and place == counter)
      and if is_present and has_changed { reads_out(events, place) }
  }
}

// The customers from place `had_departed` up to `departed` leave happy, with a bow for each. A
// forger who is sent away gets none, and is already counted in `had_departed`. Each who arrives has
// their card tried, and the finale comes as the last one leaves.
spec fn reports_customers(events: [Event], had_departed: Int, departed: Int) -> Bool {
  events.has(:all_restored) == (had_departed < departed and departed == queue_size)
    and events.count(event => is_saying_from(event, :lever(:bow))) == departed - had_departed
    and every place: Place {
      has_arrived = had_departed < place <= departed or follows_forger(events, place)
      events.has(:satisfied(place)) == (had_departed <= place < departed)
        and events.has(:arrived(place)) == has_arrived
        and if has_arrived { reads_out(events, place) }
    }
}

spec fn follows_forger(events: [Event], place: Place) -> Bool {
  events.first() is some(:owned_up(forger)) and place == forger + 1
}

spec fn reads_out(events: [Event], place: Place) -> Bool {
  any event in events { is_reading_of(event, place) }
}

// The later events go on from the earlier, with no more news of a spoiled card or a whole machine.
spec fn keeps_news(earlier: [Event], later: [Event]) -> Bool {
  earlier.is_prefix_of(later) and every event in later[earlier.size..] {
    event is not :pin_dropped(_) | :spoiled_on_counter(_) | :good_as_new
  }
}

// `added` is the events of one customer's leaving, and of what follows it.
proof fn one_more_served(earlier: [Event], added: [Event], had_departed: Int, place: Place) {
  require had_departed <= place and reports_customers(earlier, had_departed, place)
  require added.size >= 3 and added[0] == :satisfied(place)
  require is_saying_from(added[1], :lever(:bow))
  require match Place.of(place + 1) {
    some(next) => added.size == 4 and added[2] == :arrived(next) and is_reading_of(added[3], next)
    none => added.size == 3 and added[2] == :all_restored
  }

  claim reports_customers(earlier + added, had_departed, place + 1)
}
