// How the machine talks. It can choose the face that a drum turns to, but only the wires choose
// the next drum, so what it means and what it says can be far apart.
import random
import ./drums { Drum, Face }
import ./routes {
  Saying, Source, can_repeat, first_wire, follows_wiring, is_finished, is_route, sounds_alike,
  spring, wire_after,
}
import ./wiring { Wiring }

// `thought` is the faces that the machine means to show, and `heard` those that the tinkerer knows.
pub fn speak(
  wiring: Wiring,
  source: Source,
  take thought: List<Face>,
  heard: Set<Face>,
  edit rng: random.Rng,
) -> Saying {
  claim result.source == source and follows_wiring(wiring, result)
  claim is_finished(result)
  claim terminates

  first = first_wire(wiring, source)
  var route = List<Face>(), wire = first
  while route.size < spring and wire is :drum(drum) {
    // What has been said so far follows the wires, and `wire` is the one that leaves it.
    invariant is_route(wiring, first, route) and wire == wire_after(wiring, first, route)

    face = turn(drum, edit thought, heard, edit rng)
    route.push(face)
    wire = wiring.wire(:face(face))
  }

  Saying { source, route, end: wire }
}

// Says an earlier saying once more, with no drum spinning. This is none if the wires have since
// been moved to give other phrases or another closing sound.
pub fn repeat(wiring: Wiring, earlier: Saying) -> Saying? {
  claim (result is not none) == can_repeat(wiring, earlier)
  claim if result is some(saying) { sounds_alike(saying, earlier) }
  claim if result is some(saying) and earlier.route.size <= spring {
    follows_wiring(wiring, saying)
  }

  claim terminates

  first = first_wire(wiring, earlier.source)
  var wire = first
  for at, face in earlier.route {
    // The phrases so far still follow the wires, and `wire` is the one that leaves them.
    invariant is_route(wiring, first, earlier.route[..at])
    invariant wire == wire_after(wiring, first, earlier.route[..at])

    if wire != :drum(face.drum) { return none }
    wire = wiring.wire(:face(face))
  }

  match (earlier.end, wire) {
    (:bell, :bell) | (:loose, :loose) | (:drum(_), :drum(_)) => Saying { ..earlier, end: wire }
    else => none
  }
}

// Turns the drum to the next face that the thought has on it. Failing that, the drum spins, and
// favors a face that the tinkerer hasn't heard, so that listening is never a long wait for luck.
fn turn(drum: Drum, edit thought: List<Face>, heard: Set<Face>, edit rng: random.Rng) -> Face {
  claim result.drum == drum

  if thought.find_where(face => face.drum == drum) is some(at) { return thought.remove(at) }
  faces = drum.faces()
  unheard = faces.filter(face => not heard.has(face))
  choices = if unheard.is_empty() { faces } else { unheard }
  choices[Int(rng.next() % u64(choices.size))]
}
