// Makes up cards: the machine's own fortunes, and forgeries that read just as well.
import random
import ./drums { Face, words_along }
import ./plans { can_restore_together }
import ./voice
import ./wiring { Wire, Wiring, as_made }

// The route of a fortune that the maker's wiring says on one winding.
pub fn fortune(edit rng: random.Rng) -> List<Face> {
  made = as_made()
  loop {
    if spin(made, edit rng) is some(route) { return route }
  }
}

// A fortune of the same machine with one wire moved, which clashes with the pinned cards. It has as
// many words as a real one that's drawn first, so that its length is no sign. There may be no such
// forgery, so after a while this gives up.
pub fn forgery(pinned: [List<Face>], edit rng: random.Rng) -> List<Face>? {
  word_count = words_along(fortune(edit rng)).size
  slips = Face.all
    .filter(face => pinned.any(route => route.has(face)))
    .filter_map(face => plausible_wire(face).map(wire => (face, wire)))
  for _ in 0..1000 {
    [(face, wire)] = rng.sample(slips, 1) else return none
    var wiring = as_made()
    wiring.connect(:face(face), wire)
    route = spin(wiring, edit rng) else continue
    if not route.has(face) or words_along(route).size != word_count { continue }
    cards = pinned.map(original => words_along(original)) + [words_along(route)]
    if not can_restore_together(cards) { return route }
  }

  none
}

// Where else a phrase could lead, and still make good English. The maker ran another wire of the
// same drum to each of these, so a forgery has the shape of a real fortune.
table plausible_wire(face: Face) -> Wire? {
  :c2 or :c3        => :drum(:inkwell)  // C1 would give A ANCHOR.
  :c4               => :drum(:duck)
  :d2 or :d3 or :d4 => :drum(:inkwell)
  :d5 or :d6 or :d7 => :drum(:eye)
  :e1 or :e2 or :e3 => :bell
  :e4 or :e5 or :j2 => :drum(:fiddle)
  :j1 or :j3 or :j4 => :drum(:heart)
  else              => none
}

// Turns the crank, and keeps what comes if it rings the bell and repeats nothing but VERY. The
// Heart is held at H4, since its other phrases are thanks.
fn spin(wiring: Wiring, edit rng: random.Rng) -> List<Face>? {
  saying = voice.speak(wiring, :lever(:crank), [:h4], Set<Face>(), edit rng)
  route = saying.route
  repeats = route.any(face => face != :d1 and route.count(other => other == face) > 1)
  if saying.end == :bell and not repeats { route } else { none }
}
