import ./drums { Face, words_of }
import ./model { route_text }
import ./reading { read_card }
import ./wiring { as_made }

test "each phrase stands over its label" {
  expect speech(Saying { source: :lever(:crank), route: [:a4, :c1, :d3, :e5], end: :bell })
    == ["  | NEVER TRUST  A   PATIENT  GOAT  *ding*", "    A4           C1  D3       E5"]
}

test "a lever with a loose wire only sparks" {
  expect speech(Saying { source: :lever(:crank), route: [], end: :loose }) == ["  | *fzzt*"]
}

test "wrapped speech has the route's words in order, and no others" (route: List<Face>, end: Wire) {
  lines = speech(Saying { source: :lever(:crank), route, end })
  expect lines.all(line => line.size <= width)
  shown = lines.filter_map(line => line.strip_prefix("  |")).join(" ")
  expect shown.words().list().join(" ")
    == (route.map(face => face.text) + [last_sound(end)]).join(" ")
}

test "a label that is wider than its phrase still fits on the row" {
  route: List<Face> = [:h4, :h3, :h2, :d1, :i8, :c1, :d1, :c1]
  expect speech(Saying { source: :lever(:crank), route, end: :bell })
    .all(line => line.size <= width)
}

// A last phrase that isn't earlier on the route, where moving its wire would cut the route short.
type Ending = Face where it is not :d1 | :d2

// The words go round a loop on VERY, so that the routes have every length up to and past a winding.
test "she asks for the bell just when a wire to it is all that's missing" (
  last: Ending,
  end: Wire,
) {
  route = List.filled(each(0..=spring), Face.d1) + [Face.d2, last]
  words = words_of(route_text(route))
  var wiring = as_made()
  wiring.connect(:lever(:crank), :drum(:duck))
  wiring.connect(:face(:d2), :drum(last.drum))
  wiring.connect(:face(last), end)
  reading = read_card(wiring, words)
  printed = own_reading(words, reading).join(" ")

  wiring.connect(:face(last), :bell)
  would_bell_help = not reading.is_restored and read_card(wiring, words).is_restored
  expect printed.contains("until the bell rings") == would_bell_help
  if printed.contains("One winding only turns") { expect route.size > spring }
}

test "the finale of a job says how the score compares" {
  (score, comparison) = each(
    (14, "That's par,"),
    (15, "That's just over par."),
    (17, "That's just over par."),
    (18, "That's some way over par."),
    (24, "That's far over par."),
  )
  lines = job_finale(score, Job { number: 12, par: 14 })
  expect lines[0] == "JOB 12 DONE. Score {score}, par 14." and lines[2].starts_with(comparison)
}
