// Why the plans are just the ways to say the cards.
part of plans

// From this lug, the wires give just these words in at most `turns` phrases, and then ring the
// bell.
spec fn can_finish(wiring: Wiring, lug: Lug, turns: Int, words: [Text]) -> Bool {
  finishes_by(wiring, lug, turns, words, Face.all.size)
}

// The same, where the next phrase, if there is one, has to be among the first `count` faces.
spec fn finishes_by(wiring: Wiring, lug: Lug, turns: Int, words: [Text], count: Int) -> Bool {
  decreases (turns, count)

  if turns <= 0 or not 0 < count <= Face.all.size {
    return words.is_empty() and wiring.wire(lug) == :bell
  }

  face = Face.all[count - 1]
  finishes_by(wiring, lug, turns, words, count - 1)
    or (wiring.wire(lug) == :drum(face.drum)
      and face.words().is_prefix_of(words)
      and finishes_by(wiring, :face(face), turns - 1, words[face.words().size..], Face.all.size))
}

spec fn is_ending(wiring: Wiring, lug: Lug, turns: Int, words: [Text], route: [Face]) -> Bool {
  is_route(wiring, wiring.wire(lug), route)
    and route.size <= turns
    and wire_after(wiring, wiring.wire(lug), route) == :bell
    and spoken(route) == words
}

proof fn finishes_from_crank(wiring: Wiring, card: [Text]) {
  claim can_finish(wiring, :lever(:crank), spring, card) == can_say(wiring, card)

  prove every route: List<Face> {
    if says_card(wiring, route, card) { can_finish(wiring, :lever(:crank), spring, card) }
  } by {
    route_finishes(wiring, :lever(:crank), spring, card, Face.all.size, route)
  }

  if can_finish(wiring, :lever(:crank), spring, card) {
    prove says_card(wiring, ending(wiring, :lever(:crank), spring, card, Face.all.size), card)
  }
}

proof fn route_finishes(
  wiring: Wiring,
  lug: Lug,
  turns: Int,
  words: [Text],
  count: Int,
  route: [Face],
) {
  require is_ending(wiring, lug, turns, words, route)
  require count <= Face.all.size, route.is_empty() or Int(route[0]) < count

  claim finishes_by(wiring, lug, turns, words, count)
  decreases (turns, count)

  if route.first() is some(face) and Int(face) == count - 1 {
    route_finishes(
      wiring,
      :face(face),
      turns - 1,
      words[face.words().size..],
      Face.all.size,
      route[1..],
    )
  } else if count > 0 {
    route_finishes(wiring, lug, turns, words, count - 1, route)
  }
}

spec fn ending(wiring: Wiring, lug: Lug, turns: Int, words: [Text], count: Int) -> [Face] {
  require turns >= 0, finishes_by(wiring, lug, turns, words, count)

  claim is_ending(wiring, lug, turns, words, result) by {
    if result.size > 0 { first_step(wiring, wiring.wire(lug), turns, result, words) }
  }

  decreases (turns, count)

  if turns <= 0 or not 0 < count <= Face.all.size { return [] }
  if finishes_by(wiring, lug, turns, words, count - 1) {
    return ending(wiring, lug, turns, words, count - 1)
  }

  face = Face.all[count - 1]
  [face] + ending(wiring, :face(face), turns - 1, words[face.words().size..], Face.all.size)
}

proof fn plan_is_cheapest(lugs: [Lug], found: Wiring, plan: Wiring, wiring: Wiring) {
  require follows_plan(wiring, plan)

  claim lugs.count(lug => needs_solder(found.wire(lug), plan.wire(lug)))
    <= lugs.count(lug => needs_solder(found.wire(lug), wiring.wire(lug)))

  if lugs.size > 0 { plan_is_cheapest(lugs[..lugs.size - 1], found, plan, wiring) }
}

// A route to the bell uses no loose wire, so it doesn't matter where those are run.
pub proof fn keeps_card_of_plan(plan: Wiring, wiring: Wiring, card: [Text]) {
  require follows_plan(wiring, plan)

  claim if can_say(plan, card) { can_say(wiring, card) }
}
