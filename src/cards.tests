import ./model { route_text }

test "the maker's wiring says each fortune" (seed: Int) {
  var rng = random.new(seed)
  route = fortune(edit rng)
  expect model.verdict(model.wires_of(as_made()), route_text(route)).is_restored
  expect reads_well(route)
}

test "a forgery can be restored alone, but not with the pinned cards" (seed: Int) {
  var rng = random.new(seed)
  pinned = List.filled_by(each(1, 5), _ => fortune(edit rng))
  forged = forgery(pinned, edit rng) else return
  made = model.wires_of(as_made())
  expect model.fewest_solders(made, [route_text(forged)]) is not none
  expect model.fewest_solders(made, (pinned + [forged]).map(route => route_text(route))) is none
  expect reads_well(forged)
}

// The drums that follow each other in real fortunes, with a full stop for the bell.
const grammar = "AB AC BC BJ CD CI DD DE DI EF E. IF JF JH FB F. H."

fn reads_well(route: [Face]) -> Bool {
  drums = route.map(face => model.letter(face.drum)).join("") + "."
  text = " {route_text(route)}."
  drums.starts_with("A")
    and List.filled_by(route.size, at => grammar.contains(drums[at..at + 2])).all(fits => fits)
    and not [" A ANCHOR", " A EYE", " A INKWELL", " AND.", "THANK", "BLESS", "MENDED"].any(
      slip => text.contains(slip)
    )
}
