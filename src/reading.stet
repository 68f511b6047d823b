// Finds how far the machine can get through a card's words.
import ./drums { Face }
import ./routes { Saying, follows_wiring, is_route, spring, wire_after }
import ./wiring { Wire, Wiring }

// `saying` is the route from the crank that gets furthest, and it gives the first `reached` words.
pub data Reading { saying: Saying, reached: Size, is_restored: Bool }

pub spec fn spoken(route: [Face]) -> [Text] {
  face = route.first() else return []
  face.words() + spoken(route[1..])
}

// One winding can turn the route, and its words are the first of the card's.
pub spec fn begins_card(
  wiring: Wiring,
  first: Wire,
  turns: Int,
  route: [Face],
  card: [Text],
) -> Bool {
  is_route(wiring, first, route) and route.size <= turns and spoken(route).is_prefix_of(card)
}

// The route runs from the crank to the bell on one winding, and gives just the card's words.
pub spec fn says_card(wiring: Wiring, route: [Face], card: [Text]) -> Bool {
  crank = wiring.wire(:lever(:crank))
  is_route(wiring, crank, route)
    and route.size <= spring
    and wire_after(wiring, crank, route) == :bell
    and spoken(route) == card
}

pub spec fn is_true_reading(reading: Reading, wiring: Wiring, card: [Text]) -> Bool {
  route = reading.saying.route
  reading.saying.source == :lever(:crank)
    and follows_wiring(wiring, reading.saying)
    and reading.reached <= card.size
    and spoken(route) == card[..reading.reached]
    and reading.is_restored == says_card(wiring, route, card)
}

pub spec fn can_say(wiring: Wiring, card: [Text]) -> Bool {
  any route: List<Face> { says_card(wiring, route, card) }
}

// No route that says the card is overlooked, and none gets further than the one that's shown.
pub spec fn is_best_reading(reading: Reading, wiring: Wiring, card: [Text]) -> Bool {
  is_true_reading(reading, wiring, card)
    and reading.is_restored == can_say(wiring, card)
    and every other: List<Face> {
      if begins_card(wiring, wiring.wire(:lever(:crank)), spring, other, card) {
        spoken(other).size <= reading.reached
      }
    }
}

pub fn read_card(wiring: Wiring, card: [Text]) -> Reading {
  claim is_best_reading(result, wiring, card)
  claim terminates

  best = furthest(wiring, wiring.wire(:lever(:crank)), spring, card)
  Reading {
    saying: Saying { source: :lever(:crank), route: best.route, end: best.end },
    reached: best.reached,
    is_restored: best.reached == card.size and best.end == :bell,
  }
}

data Attempt { route: List<Face>, end: Wire, reached: Size }

spec fn is_true_attempt(
  attempt: Attempt,
  wiring: Wiring,
  first: Wire,
  turns: Int,
  words: [Text],
) -> Bool {
  begins_card(wiring, first, turns, attempt.route, words)
    and attempt.reached == spoken(attempt.route).size
    and attempt.end == wire_after(wiring, first, attempt.route)
}

// The attempt gets further than the other route, or as far, and rings the bell if that does.
spec fn is_as_good(attempt: Attempt, wiring: Wiring, first: Wire, other: [Face]) -> Bool {
  size = spoken(other).size
  size < attempt.reached
    or (size == attempt.reached
      and (attempt.end == :bell or wire_after(wiring, first, other) != :bell))
}

// Tries every face that fits, since one phrase may begin another, as YOU WILL does YOU WILL FIND.
fn furthest(wiring: Wiring, wire: Wire, turns: Size, words: [Text]) -> Attempt {
  claim is_true_attempt(result, wiring, wire, turns, words)
  claim every other: List<Face> {
    if begins_card(wiring, wire, turns, other, words) { is_as_good(result, wiring, wire, other) }
  }

  decreases (turns, 1)

  var best = Attempt { route: [], end: wire, reached: 0 }
  for at, face in Face.all {
    invariant every other: List<Face> {
      if (other.is_empty() or Int(other[0]) < at)
          and begins_card(wiring, wire, turns, other, words) {
        is_as_good(best, wiring, wire, other)
      }
    }

    attempt = furthest_through(face, wiring, wire, turns, words) else continue
    if attempt.reached > best.reached
        or (attempt.reached == best.reached and attempt.end == :bell) {
      best = attempt
    }
  }

  best
}

// The best attempt that starts with this face, or none if the face can't come next.
fn furthest_through(
  face: Face,
  wiring: Wiring,
  wire: Wire,
  turns: Size,
  words: [Text],
) -> Attempt? {
  claim if result is some(attempt) { is_true_attempt(attempt, wiring, wire, turns, words) }
  claim every other: List<Face> {
    if other.first() == face and begins_card(wiring, wire, turns, other, words) {
      result is some(attempt) and is_as_good(attempt, wiring, wire, other)
    }
  } by {
    if other.size > 0 { first_step(wiring, wire, turns, other, words) }
  }

  decreases (turns, 0)

  if turns == 0 or wire != :drum(face.drum) { return none }
  phrase = face.words()
  if words.first_items(phrase.size) != phrase { return none }
  rest = furthest(wiring, wiring.wire(:face(face)), turns - 1, words[phrase.size..])
  Attempt { route: [face] + rest.route, end: rest.end, reached: phrase.size + rest.reached }
}

// A route begins a card when its first face does, and the rest of it begins the rest of the card.
pub proof fn first_step(wiring: Wiring, first: Wire, turns: Int, route: [Face], card: [Text]) {
  require route.size > 0

  spec face = route[0]
  spec next = wiring.wire(:face(face))
  claim spoken(route) == face.words() + spoken(route[1..])
  claim wire_after(wiring, first, route) == wire_after(wiring, next, route[1..])
  claim is_route(wiring, first, route)
    == (first == :drum(face.drum) and is_route(wiring, next, route[1..]))
  claim begins_card(wiring, first, turns, route, card)
    == (first == :drum(face.drum)
      and face.words().is_prefix_of(card)
      and begins_card(wiring, next, turns - 1, route[1..], card[face.words().size..]))
}

pub proof fn speaks_each_face(route: [Face]) {
  claim spoken(route) == route.flat_map(face => face.words())

  if route.size > 0 { speaks_each_face(route[1..]) }
}
