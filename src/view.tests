import ./drums { Face }

test "each phrase stands over its label" {
  expect speech(Saying { source: :lever(:crank), route: [:a4, :c1, :d3, :e5], end: :bell })
    == ["  | NEVER TRUST  A   PATIENT  GOAT  *ding*", "    A4           C1  D3       E5"]
}

test "a lever with a loose wire only sparks" {
  expect speech(Saying { source: :lever(:crank), route: [], end: :loose }) == ["  | *fzzt*"]
}

test "wrapped speech has the route's words in order, and no others" (route: List<Face>, end: Wire) {
  lines = speech(Saying { source: :lever(:crank), route, end })
  expect lines.all(line => line.size <= width)
  shown = lines.filter_map(line => line.strip_prefix("  |")).join(" ")
  expect shown.words().list().join(" ")
    == (route.map(face => face.text) + [last_sound(end)]).join(" ")
}

test "a label that is wider than its phrase still fits on the row" {
  route: List<Face> = [:h4, :h3, :h2, :d1, :i8, :c1, :d1, :c1]
  expect speech(Saying { source: :lever(:crank), route, end: :bell })
    .all(line => line.size <= width)
}
