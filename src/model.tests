// A plain model of the machine, in the names that the player sees. It takes the tables of phrases
// and wires from the program, but none of its logic, so that a slip there isn't repeated here.
import ./drums { Drum, Face, Lever }
import ./wiring { Lug, Wire, Wiring }

// From "crank", "gauge", "bow" or a label such as "B1", to a drum's letter, "bell" or "loose".
pub type Wires = Map<Text, Text>

pub const winding = 12

// From each label to its phrase.
pub const phrases: Map<Text, Text> =
  Map.of(Face.all, face => (face.name.upper_ascii(), copy face.text))

pub fn phrase(label: Str) -> Text {
  phrases.get(label) else panic("no phrase is labeled {label}")
}

// There are none on the bell or a loose wire.
pub fn labels_on(drum: Str) -> List<Text> {
  phrases.keys().filter(label => label.first_bytes(1) == drum)
}

pub fn letter(drum: Drum) -> Text { drum.name.first_bytes(1).upper_ascii() }

pub fn lug_text(lug: Lug) -> Text {
  match lug {
    :lever(lever) => lever.name
    :face(face) => face.name.upper_ascii()
  }
}

pub fn wire_text(wire: Wire) -> Text {
  match wire {
    :drum(drum) => letter(drum)
    :bell => "bell"
    :loose => "loose"
  }
}

pub fn route_text(route: [Face]) -> Text { route.map(face => face.text).join(" ") }

pub fn wires_of(wiring: Wiring) -> Wires {
  lugs = Lever.all.map(lever => Lug.lever(lever)) + Face.all.map(face => Lug.face(face))
  Map.of(lugs, lug => (lug_text(lug), wire_text(wiring.wire(lug))))
}

pub fn word_count(text: Str) -> Int { text.words().count() }

pub data Verdict { reached: Int, is_restored: Bool }

// Turns every route from the crank at once, a phrase at a time, and keeps those that fit the card.
pub fn verdict(wires: Wires, card: Str) -> Verdict {
  var best = Verdict { reached: 0, is_restored: false }
  var routes: List<(Text, Text)> = [(wires["crank"], "")]  // Each is its last wire and its words.
  for _ in 0..winding {
    var longer = List<(Text, Text)>()
    for (wire, said) in routes {
      for label in labels_on(wire) {
        more = "{said}{phrase(label)} "
        if not "{card} ".starts_with(more) { continue }
        longer.push_unique((wires[label], more))
        best.reached = max(best.reached, word_count(more))
        if more == "{card} " and wires[label] == "bell" { best.is_restored = true }
      }
    }

    routes = longer
  }

  best
}

// The words of a walk from the crank, which picks one phrase of each drum that it comes to. It
// doesn't stop when the spring would.
pub fn walk(wires: Wires, picks: [u8]) -> Text {
  var said = List<Text>(), wire = wires["crank"]
  for pick in picks {
    labels = labels_on(wire)
    if labels.is_empty() { break }
    label = labels[Int(pick) % labels.size]
    said.push(phrase(label))
    wire = wires[label]
  }

  said.join(" ")
}

// Every list of labels that gives the words, whatever the wires.
fn spellings(words: Str) -> List<List<Text>> {
  if words.is_empty() { return [[]] }
  phrases.keys().flat_map(label => {
    if not "{words} ".starts_with("{phrase(label)} ") { return List<List<Text>>() }
    spellings(words.trim_prefix(phrase(label)).trim()).map(rest => [copy label] + rest)
  })
}

// A shortest list of solders that restores all the cards, or none if they clash. It tries every
// choice of a spelling for each card, solders along them all, and sees what the machine then says.
pub fn fewest_solders(found: Wires, cards: [Text]) -> List<Text>? {
  var tries: List<Wires> = [found]
  for card in cards {
    tries = spellings(card).flat_map(labels => tries.map(wires => soldered_along(wires, labels)))
  }

  repairs = tries
    .filter(wires => cards.all(card => verdict(wires, card).is_restored))
    .map(
      wires => wires.keys()
        .filter(lug => wires[lug] != found[lug])
        .map(lug => "solder {lug} {wires[lug]}")
    )
  repairs.min_by(solders => solders.size)
}

fn soldered_along(take wires: Wires, labels: [Text]) -> Wires {
  var lug = "crank"
  for label in labels {
    wires[lug] = label.first_bytes(1)
    lug = label
  }

  wires[lug] = "bell"
  wires
}
