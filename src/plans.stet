// Finds every way to wire the machine so that it says some cards all at once.
//
// A plan is a wiring with just the wires that one route for each card needs. The rest are loose,
// and may be run anywhere.
part plan_proofs

import ./drums { Face }
import ./reading { can_say, first_step, says_card, spoken }
import ./routes { is_route, spring, wire_after }
import ./wiring { Lug, Wire, Wiring, all_loose, all_lugs }

// The wiring has every wire that the plan needs.
pub spec fn follows_plan(wiring: Wiring, plan: Wiring) -> Bool {
  every lug: Lug {
    plan.wire(lug) == :loose or wiring.wire(lug) == plan.wire(lug)
  }
}

spec fn follows_any(wiring: Wiring, plans: [Wiring]) -> Bool {
  any plan in plans { follows_plan(wiring, plan) }
}

pub spec fn says_all(wiring: Wiring, cards: [List<Text>]) -> Bool {
  every card in cards { can_say(wiring, card) }
}

pub fn plans_for(cards: [List<Text>]) -> List<Wiring> {
  claim every wiring: Wiring { follows_any(wiring, result) == says_all(wiring, cards) }

  var plans: List<Wiring> = [all_loose()]
  for card in cards { plans = with_card(plans, card) }

  plans
}

fn with_card(plans: [Wiring], card: [Text]) -> List<Wiring> {
  claim every wiring: Wiring {
    follows_any(wiring, result) == (follows_any(wiring, plans) and can_say(wiring, card))
  } by {
    finishes_from_crank(wiring, card)
  }

  var longer = List<Wiring>()
  for plan in plans {
    longer.append(extensions(plan, :lever(:crank), spring, card))
  }

  longer
}

pub fn can_restore_together(cards: [List<Text>]) -> Bool {
  claim result == any wiring: Wiring { says_all(wiring, cards) }

  not plans_for(cards).is_empty()
}

// This is none if no wiring restores all the cards.
pub fn fewest_solders(found: Wiring, cards: [List<Text>]) -> Size? {
  // That many are enough, and no fewer are.
  claim if result is some(fewest) {
    any wiring: Wiring {
      says_all(wiring, cards) and solders_between(found, wiring) == fewest
    }
  }

  claim every wiring: Wiring {
    if says_all(wiring, cards) {
      result is some(fewest) and fewest <= solders_between(found, wiring)
    }
  }

  plans = plans_for(cards)
  best = try plans.min_by(plan => solders_between(found, plan))
  prove every wiring: Wiring {
    if says_all(wiring, cards) {
      solders_between(found, best) <= solders_between(found, wiring)
    }
  } by {
    if plans.first_where(plan => follows_plan(wiring, plan)) is some(plan) {
      plan_is_cheapest(all_lugs, found, plan, wiring)
    }
  }

  solders_between(found, best)
}

pub fn solders_between(from: Wiring, to: Wiring) -> Size {
  all_lugs.count(lug => needs_solder(from.wire(lug), to.wire(lug)))
}

// A wire that ends up loose only needs a cut.
pub fn needs_solder(from: Wire, to: Wire) -> Bool { to != :loose and to != from }

// Each way to add to the plan, so that it gives the words from this lug on and then rings the bell.
// There can be several, since GOAT is on two drums.
fn extensions(plan: Wiring, lug: Lug, turns: Size, words: [Text]) -> List<Wiring> {
  claim every wiring: Wiring {
    follows_any(wiring, result)
      == (follows_plan(wiring, plan) and can_finish(wiring, lug, turns, words))
  }

  decreases turns

  var plans = List<Wiring>()
  if words.is_empty() and with_wire(plan, lug, :bell) is some(finished) { plans.push(finished) }
  if turns == 0 { return plans }
  for at, face in Face.all {
    invariant every wiring: Wiring {
      follows_any(wiring, plans)
        == (follows_plan(wiring, plan) and finishes_by(wiring, lug, turns, words, at))
    }

    phrase = face.words()
    if words.first_items(phrase.size) != phrase { continue }
    longer = with_wire(plan, lug, :drum(face.drum)) else continue
    plans.append(extensions(longer, :face(face), turns - 1, words[phrase.size..]))
  }

  plans
}

// This is none if the plan already needs that wire to lead somewhere else.
fn with_wire(take plan: Wiring, lug: Lug, wire: Wire) -> Wiring? {
  proved require wire != :loose

  claim every wiring: Wiring {
    (result is some(longer) and follows_plan(wiring, longer))
      == (follows_plan(wiring, old plan) and wiring.wire(lug) == wire)
  }

  if plan.wire(lug) != :loose and plan.wire(lug) != wire { return none }
  plan.connect(lug, wire)
  plan
}
