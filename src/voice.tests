import ./wiring { Lug, Wire, as_found, as_made }

fn say(wiring: Wiring, source: Source, thought: List<Face> = [], seed: Int = 0) -> Saying {
  var rng = random.new(seed)
  speak(wiring, source, thought, Set<Face>(), edit rng)
}

test "with sound wires the machine says what it means, even a word twice over" {
  thought: List<Face> = [:h1, :c3, :d1, :d1, :d3, :e4]
  expect say(as_made(), :lever(:bow), thought)
    == Saying { source: :lever(:bow), route: thought, end: :bell }
}

test "a crossed wire skips what the machine meant to say" {
  saying = say(as_found(), :lever(:bow), [:h1, :c3, :d6, :i4, :f2])
  expect saying.route == [:h1, :i4, :f2]
}

test "a loose wire cuts a saying short" {
  saying = say(as_found(), :lever(:crank), [:a1, :b1, :c1, :d2, :e1, :f1])
  expect saying.route == [:a1, :b1] and saying.end == :loose
}

test "a loop with no way out runs the spring down" (seed: Int) {
  saying = say(as_found(), :test_lead(:jug), seed: seed)
  expect saying.route.size == 12 and saying.end == :drum(:jug)
}

test "a spinning drum shows the face that hasn't been heard" (seed: Int) {
  var rng = random.new(seed)
  heard = Set.of(Face.all.filter(face => face != :f3))
  expect speak(as_made(), :test_lead(:fiddle), [], heard, edit rng).route == [:f3]
}

test "while no wire moves, any saying can be repeated" (wiring: Wiring, source: Source, seed: Int) {
  saying = say(wiring, source, seed: seed)
  expect repeat(wiring, saying) == saying
}

test "a saying is repeated unless a wire that it ran along has moved" (lug: Lug, wire: Wire) {
  saying = say(as_made(), :lever(:crank), [:a4, :c1, :d3, :e5])
  var wiring = as_made()
  wiring.connect(lug, wire)
  is_broken = wiring != as_made() and lug is :lever(:crank) | :face(:a4 | :c1 | :d3 | :e5)
  expect repeat(wiring, saying) == if is_broken { none } else { saying }
}

test "a saying that ran the spring down is repeated whichever drum would be next" {
  saying = say(as_found(), :test_lead(:jug), List.filled(11, Face.j1) + [Face.j2])
  var wiring = as_found()
  wiring.connect(:face(:j2), :drum(:heart))
  expect repeat(wiring, saying) == Saying { ..saying, end: :drum(:heart) }
  wiring.connect(:face(:j2), each(Wire.bell, Wire.loose))
  expect repeat(wiring, saying) is none
}
