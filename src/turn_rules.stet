// What a turn has to do. The game's claims are stated in these terms.
part of game

spec fn is_truthful(event: Event, wiring: Wiring) -> Bool {
  match event {
    :said(saying) => follows_wiring(wiring, saying) and is_finished(saying)
    :read(customer, reading) => is_best_reading(reading, wiring, customer.words())
    :asked(words, reading) => is_best_reading(reading, wiring, words)
    :spoiled(customer) => not can_say(wiring, customer.words())
    :satisfied(customer) => restores_cards(wiring, Int(customer) + 1)
    :all_restored => restores_cards(wiring, Customer.all.size)
    :good_as_new => wiring == as_made()
    :welcome | :first_steps | :help | :drums | :probed_drum(_) | :probed_lug(_) => true
    :rewired(_, _) | :left_alone(_) | :nothing_to_undo | :arrived(_) | :farewell => true
  }
}

// The cards of the first `count` customers all hold at once.
spec fn restores_cards(wiring: Wiring, count: Int) -> Bool {
  every customer: Customer {
    if Int(customer) < count { can_say(wiring, customer.words()) }
  }
}

// Nobody is kept waiting while every card in the shop is restored.
spec fn is_settled(game: Game) -> Bool {
  game.served == Customer.all.size or not restores_cards(game.wiring, game.served + 1)
}

spec fn wire_after_command(game: Game, command: Command, lug: Lug) -> Wire {
  match command {
    :solder(soldered, wire) if soldered == lug => wire
    :undo if game.earlier_wires.last() is some((changed, wire)) and changed == lug => wire
    else => game.wiring.wire(lug)
  }
}

spec fn earlier_wires_after(game: Game, command: Command) -> [(Lug, Wire)] {
  earlier = game.earlier_wires
  if not moves_wire(game, command) { return earlier }
  if command is :solder(lug, _) { return earlier + [(lug, game.wiring.wire(lug))] }
  earlier[..earlier.size - 1]
}

spec fn moves_wire(game: Game, command: Command) -> Bool {
  match command {
    :solder(lug, wire) => wire != game.wiring.wire(lug)
    :undo => not game.earlier_wires.is_empty()
    else => false
  }
}

spec fn is_saying_from(event: Event, source: Source) -> Bool {
  event is :said(saying) and saying.source == source
}

spec fn is_reading_of(event: Event, customer: Customer) -> Bool {
  event is :read(owner, _) and owner == customer
}

// The events of a turn that moves no wire. That each of them is true is left to `is_truthful`.
spec fn answers(events: [Event], command: Command, served: Int) -> Bool {
  match command {
    :listen(source) => events is [event] and is_saying_from(event, source)
    :drums => events is [:drums]
    :probe_drum(drum) => events is [:probed_drum(probed)] and probed == drum
    :probe_lug(lug) => events is [:probed_lug(probed)] and probed == lug
    :solder(lug, _) => events is [:left_alone(left)] and left == lug
    :undo => events is [:nothing_to_undo]
    :cards => events.size == min(served + 1, Customer.all.size)
      and every at, event in events { is_reading_of(event, Customer.all[at]) }
    :ask(words) => events is [:asked(tried, _)] and tried == words
    :help => events is [:help]
    :quit => events is [thanks, :farewell] and is_saying_from(thanks, :lever(:bow))
  }
}
