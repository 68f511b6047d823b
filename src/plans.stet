// Finds every way to wire the machine so that it says some cards all at once.
//
// A plan is a wiring with just the wires that one route for each card needs. The rest are loose,
// and may be run anywhere.
import ./drums { Face }
import ./routes { spring }
import ./wiring { Lug, Wire, Wiring, all_loose, all_lugs }

pub fn plans_for(cards: [List<Text>]) -> List<Wiring> {
  var plans: List<Wiring> = [all_loose()]
  for card in cards {
    plans = plans.flat_map(plan => extensions(plan, :lever(:crank), spring, card))
  }

  plans
}

pub fn can_restore_together(cards: [List<Text>]) -> Bool { not plans_for(cards).is_empty() }

// This is none if no wiring restores all the cards.
pub fn fewest_solders(found: Wiring, cards: [List<Text>]) -> Size? {
  plans_for(cards).map(plan => solders_between(found, plan)).min()
}

// A wire that ends up loose only needs a cut.
pub fn solders_between(from: Wiring, to: Wiring) -> Size {
  all_lugs.count(lug => to.wire(lug) != :loose and to.wire(lug) != from.wire(lug))
}

// Each way to add to the plan, so that it gives the words from this lug on and then rings the bell.
// There can be several, since GOAT is on two drums.
fn extensions(plan: Wiring, lug: Lug, turns: Size, words: [Text]) -> List<Wiring> {
  var plans = List<Wiring>()
  if words.is_empty() and with_wire(plan, lug, :bell) is some(finished) { plans.push(finished) }
  if turns == 0 { return plans }
  for face in Face.all {
    phrase = face.words()
    if words.first_items(phrase.size) != phrase { continue }
    longer = with_wire(plan, lug, :drum(face.drum)) else continue
    plans.append(extensions(longer, :face(face), turns - 1, words[phrase.size..]))
  }

  plans
}

// This is none if the plan already needs that wire to lead somewhere else.
fn with_wire(take plan: Wiring, lug: Lug, wire: Wire) -> Wiring? {
  if plan.wire(lug) != :loose and plan.wire(lug) != wire { return none }
  plan.connect(lug, wire)
  plan
}
