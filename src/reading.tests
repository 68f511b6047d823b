import random
import ./drums { words_of }
import ./model { route_text }
import ./voice
import ./wiring { Lug, as_found, as_made }

fn reading_of(wiring: Wiring, text: Str) -> Reading { read_card(wiring, words_of(text)) }

test "a complete route with the exact words restores a card" {
  reading = reading_of(as_made(), "NEVER TRUST A PATIENT GOAT")
  expect reading.is_restored and reading.saying.route == [:a4, :c1, :d3, :e5]
}

test "a card isn't restored unless a complete route gives its exact words" {
  (text, reached) = each(
    ("", 0),
    ("NEVER TRUST A PATIENT", 4),               // The machine would go on.
    ("NEVER TRUST A PATIENT GOAT AT LAST", 5),  // The bell would ring first.
    ("NEVER TRUST A PATIENT GOATS", 4),
    ("NEVER A PATIENT GOAT", 0),
    ("THANK YOU MY PATIENT FRIEND", 0),  // A fortune has to come from the crank.
  )
  reading = reading_of(as_made(), text)
  expect not reading.is_restored and reading.reached == reached
}

test "a route with all of a card's words doesn't restore it without the bell" {
  var wiring = as_made()
  wiring.connect(:face(:e5), :loose)
  reading = reading_of(wiring, "NEVER TRUST A PATIENT GOAT")
  expect not reading.is_restored and reading.reached == 5 and reading.saying.end == :loose
}

test "a phrase that fits for a while doesn't hide the one that fits to the end" {
  card = "SOON YOU WILL FIND YOUR FEET AT LAST"
  expect reading_of(as_found(), card).saying.route == [:a1, :b2, :c2]
  expect reading_of(as_made(), card).saying.route == [:a1, :b4, :j1, :f2]
}

test "a card has to fit on one winding" {
  expect reading_of(as_made(), "NEVER TRUST A {"VERY ".repeat(8)}TALL FRIEND").is_restored
  too_long = reading_of(as_made(), "NEVER TRUST A {"VERY ".repeat(9)}TALL FRIEND")
  expect not too_long.is_restored and too_long.saying.route.size == 12
}

test "whatever the crank can say is found again" (changes: List<(Lug, Wire)>, seed: Int) {
  var wiring = as_made(), rng = random.new(seed)
  for (lug, wire) in changes { wiring.connect(lug, wire) }
  saying = voice.speak(wiring, :lever(:crank), [], Set<Face>(), edit rng)
  card = words_of(route_text(saying.route))
  reading = read_card(wiring, card)
  expect reading.reached == card.size
  if saying.end == :bell { expect reading.is_restored }
}

// The words are a walk on the wires before the last changes, so they often nearly fit.
test "a reading agrees with a plain search" (
  changes: List<(Lug, Wire)>,
  picks: List<u8>,
  last_changes: List<(Lug, Wire)>,
  last_word: Face,
) {
  var wiring = as_made()
  for (lug, wire) in changes { wiring.connect(lug, wire) }
  card = "{model.walk(model.wires_of(wiring), picks)} {each("", last_word.text)}".trim()
  for (lug, wire) in last_changes { wiring.connect(lug, wire) }
  if card.is_empty() { return }  // No card is blank, and `ask` refuses a blank one.
  reading = reading_of(wiring, card)
  expect model.verdict(model.wires_of(wiring), card)
    == model.Verdict { reached: reading.reached, is_restored: reading.is_restored }
}
