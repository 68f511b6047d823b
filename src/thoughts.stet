// What the machine means to say about itself. A thought is only a list of faces, and has to get
// through the wires like any fortune.
import random
import ./customers { Customer, original_routes }
import ./drums { Drum, Face }
import ./wiring { Lug, Wire, Wiring, all_lugs, makers_wire }

// The wire that troubles the machine most: the first that isn't as its maker left it along the
// route that printed one of these cards, or else anywhere. No route printed a forgery.
pub fn worst_fault(wiring: Wiring, unrestored: [Customer]) -> Lug? {
  suspects = original_routes(unrestored).flat_map(route => lugs_on(route)) + all_lugs
  suspects.first_where(lug => wiring.wire(lug) != makers_wire(lug))
}

fn lugs_on(route: [Face]) -> List<Lug> { [Lug.lever(:crank)] + route.map(face => Lug.face(face)) }

// Such as SOMETHING IS LOOSE IN MY POOR BOOT I FEAR.
pub fn condition(wiring: Wiring, unrestored: [Customer], edit rng: random.Rng) -> List<Face> {
  fault = worst_fault(wiring, unrestored) else return contentment
  ailing: Face = if rng.next() % 2 == 0 { :d5 } else { :d7 }
  [complaint(fault, wiring.wire(fault)), :c3, ailing, name_of(seat_of(fault)), :f3]
}

// I FEEL LIKE A GOLDEN FIDDLE AT LAST
const contentment: List<Face> = [:g4, :c1, :d6, :i6, :f2]

fn complaint(fault: Lug, wire: Wire) -> Face {
  match wire {
    :loose => :g1
    :drum(next) if next == seat_of(fault) => :g3
    :drum(_) | :bell => :g2
  }
}

// The machine has no word for a lever, so it feels one in the drum that the lever should start.
table seat_of(fault: Lug) -> Drum {
  :face(face)    => face.drum
  :lever(:crank) => :anchor
  :lever(:gauge) => :goat
  :lever(:bow)   => :heart
}

fn name_of(drum: Drum) -> Face { Drum.inkwell.faces()[Int(drum)] }

// The machine grows fonder of the tinkerer with each customer who leaves, even a forger.
pub table thanks(departed: Int) -> List<Face> {
  0 or 1 => [:h1, :c3, :d2, :e1, :f5]
  2      => [:h2, :c3, :d3, :e1, :f2]
  3      => [:h1, :c3, :d3, :e4]
  4      => [:h3, :c3, :d5, :i8, :f2]
  5      => [:h2, :c3, :d1, :d3, :e4]
  6      => [:h3, :c3, :d1, :d7, :i8, :f2]
  else   => [:h1, :c3, :d1, :d1, :d1, :d3, :e4]
}
