// The wires. Each lever and each face has a lug, and one wire runs from each lug.
import ./drums { Drum, Face, Lever }

pub type Lug = lever(Lever) | face(Face)

// Where a wire leads. The bell is the only proper end for a saying.
pub type Wire = drum(Drum) | bell | loose

pub type Wiring { levers: [Wire; Lever.all.size], faces: [Wire; Face.all.size] }

pub fn Wiring.wire(self, lug: Lug) -> Wire {
  match lug {
    :lever(lever) => @levers[Int(lever)]
    :face(face) => @faces[Int(face)]
  }
}

pub fn Wiring.connect(edit self, lug: Lug, wire: Wire) {
  // The wire goes where it was put, and no other wire moves.
  claim @wire(lug) == wire
  claim every other: Lug { other == lug or @wire(other) == (old self).wire(other) }

  match lug {
    :lever(lever) => @levers[Int(lever)] = wire
    :face(face) => @faces[Int(face)] = wire
  }
}

// A wiring is nothing more than its wires.
pub proof fn same_wires(a: Wiring, b: Wiring) {
  require every lug: Lug { a.wire(lug) == b.wire(lug) }

  claim a == b

  prove every at, lever in Lever.all { a.levers[at] == b.levers[at] } by {
    prove a.wire(:lever(lever)) == b.wire(:lever(lever))
  }

  prove every at, face in Face.all { a.faces[at] == b.faces[at] } by {
    prove a.wire(:face(face)) == b.wire(:face(face))
  }
}

pub const all_lugs: List<Lug> =
  Lever.all.map(lever => Lug.lever(lever)) + Face.all.map(face => Lug.face(face))

pub proof fn lists_every_lug() {
  claim every lug: Lug { all_lugs.has(lug) }
}

pub proof fn lists_no_lug_twice() { claim all_lugs.all_distinct(lug => lug) }

// Where the machine's maker ran each wire.
pub table makers_wire(lug: Lug) -> Wire {
  :lever(:crank) => :drum(:anchor)
  :lever(:gauge) => :drum(:goat)
  :lever(:bow)   => :drum(:heart)
  :face(face)    => makers_wire_from(face)
}

table makers_wire_from(face: Face) -> Wire {
  :a1 or :a2 or :a3 or :f4               => :drum(:boot)
  :a4 or :b1 or :b2 or :b3 or :b5        => :drum(:crown)
  :g1 or :g2 or :g3 or :g4 or :h1 or :h2 or :h3 => :drum(:crown)
  :c1 or :c2 or :c3 or :d1               => :drum(:duck)
  :d2 or :d3 or :d4                      => :drum(:eye)
  :e1 or :e2 or :e3 or :j1 or :j3 or :j4 => :drum(:fiddle)
  :i1 or :i2 or :i3 or :i4 or :i5 or :i6 or :i7 or :i8 or :i9 or :i10 => :drum(:fiddle)
  :j2                                    => :drum(:heart)
  :c4 or :d5 or :d6 or :d7               => :drum(:inkwell)
  :b4                                    => :drum(:jug)
  :e4 or :e5 or :f1 or :f2 or :f3 or :f5 or :h4 => :bell
}

// What the years have done to it. The faults that are in the way of a card come first, in the
// order that the cards arrive.
const damage: List<(Face, Wire)> = [
  (:b1, :loose),
  (:a4, :drum(:duck)),
  (:e5, :loose),
  (:a2, :drum(:anchor)),
  (:d1, :drum(:eye)),
  (:e3, :bell),
  (:d5, :drum(:eye)),
  (:i8, :loose),
  (:f4, :drum(:goat)),
  (:c4, :drum(:eye)),
  (:b4, :loose),
  (:j1, :drum(:jug)),
  (:j2, :drum(:jug)),
  (:h4, :loose),
  // These close the Jug into a loop with no way out.
  (:j3, :drum(:jug)),
  (:j4, :drum(:jug)),
  // These garble its own voice.
  (:g2, :drum(:duck)),
  (:h1, :drum(:inkwell)),
  (:h3, :drum(:fiddle)),
]

pub fn all_loose() -> Wiring {
  Wiring { levers: [Wire.loose; Lever.all.size], faces: [Wire.loose; Face.all.size] }
}

pub fn as_made() -> Wiring {
  claim every lug: Lug { result.wire(lug) == makers_wire(lug) }

  var wiring = all_loose()
  for lug in all_lugs { wiring.connect(lug, makers_wire(lug)) }
  wiring
}

pub fn as_found() -> Wiring {
  var wiring = as_made()
  for (face, wire) in damage { wiring.connect(:face(face), wire) }
  wiring
}

expect all_lugs.all(lug => as_made().wire(lug) == makers_wire(lug) and makers_wire(lug) != :loose)
expect all_lugs.count(lug => as_found().wire(lug) != makers_wire(lug)) == damage.size
