// What it means for a saying to follow the wires. The claims of the other modules rest on this.
import ./drums { Drum, Face, Lever }
import ./wiring { Wire, Wiring }

// One winding of the spring turns this many phrases, which is what ends a loop.
pub const spring = 12

// The other claims take their limit from `spring`, so they would allow a spring of any length.
claim spring == 12

// A saying starts at a lever, or wherever the tinkerer holds the test lead.
pub type Source = lever(Lever) | test_lead(Drum)

// `end` is where the last wire leads. If that's a drum, the saying broke off before reaching it.
pub data Saying { source: Source, route: List<Face>, end: Wire }

pub fn first_wire(wiring: Wiring, source: Source) -> Wire {
  claim if source is :lever(lever) { result == wiring.wire(:lever(lever)) }
  claim if source is :test_lead(drum) { result == :drum(drum) }

  match source {
    :lever(lever) => wiring.wire(:lever(lever))
    :test_lead(drum) => :drum(drum)
  }
}

// Each face is on the drum that the wire before it leads to.
pub spec fn is_route(wiring: Wiring, first: Wire, route: [Face]) -> Bool {
  every at in 0..route.size {
    wire_after(wiring, first, route[..at]) == :drum(route[at].drum)
  }
}

pub spec fn wire_after(wiring: Wiring, first: Wire, route: [Face]) -> Wire {
  if route.last() is some(face) { wiring.wire(:face(face)) } else { first }
}

pub spec fn follows_wiring(wiring: Wiring, saying: Saying) -> Bool {
  first = first_wire(wiring, saying.source)
  is_route(wiring, first, saying.route)
    and saying.end == wire_after(wiring, first, saying.route)
    and saying.route.size <= spring
}

// It goes on to the bell or a loose wire, unless the spring runs down first.
pub spec fn is_finished(saying: Saying) -> Bool {
  saying.end is not :drum(_) or saying.route.size == spring
}

// The spring runs down with the same sound whichever drum would have been next.
pub spec fn sounds_alike(a: Saying, b: Saying) -> Bool {
  a.source == b.source
    and a.route == b.route
    and (a.end is :bell) == (b.end is :bell)
    and (a.end is :loose) == (b.end is :loose)
}

// The wires give the same phrases and closing sound from the same start, whatever they once were.
pub spec fn can_repeat(wiring: Wiring, earlier: Saying) -> Bool {
  first = first_wire(wiring, earlier.source)
  is_route(wiring, first, earlier.route)
    and sounds_alike(earlier, Saying { ..earlier, end: wire_after(wiring, first, earlier.route) })
}
