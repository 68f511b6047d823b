import ./wiring { as_found, as_made }

fn say(wiring: Wiring, source: Source, thought: List<Face> = [], seed: Int = 0) -> Saying {
  var rng = random.new(seed)
  speak(wiring, source, thought, Set<Face>(), edit rng)
}

test "with sound wires it says what it means, even a word twice over" {
  thought: List<Face> = [:h1, :c3, :d1, :d1, :d3, :e4]
  expect say(as_made(), :lever(:bow), thought)
    == Saying { source: :lever(:bow), route: thought, end: :bell }
}

test "a crossed wire skips what it meant to say" {
  saying = say(as_found(), :lever(:bow), [:h1, :c3, :d6, :i4, :f2])
  expect saying.route == [:h1, :i4, :f2]
}

test "a loose wire cuts it short" {
  saying = say(as_found(), :lever(:crank), [:a1, :b1, :c1, :d2, :e1, :f1])
  expect saying.route == [:a1, :b1] and saying.end == :loose
}

test "a loop with no way out runs the spring down" (seed: Int) {
  saying = say(as_found(), :test_lead(:jug), seed: seed)
  expect saying.route.size == 12 and saying.end == :drum(:jug)
}

test "a spinning drum shows the face that hasn't been heard" (seed: Int) {
  var rng = random.new(seed)
  heard = Set.of(Face.all.filter(face => face != :f3))
  expect speak(as_made(), :test_lead(:fiddle), [], heard, edit rng).route == [:f3]
}
