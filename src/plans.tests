import ./drums { words_of }
import ./model
import ./reading { read_card }
import ./wiring { as_made }

const patient_goat = "NEVER TRUST A PATIENT GOAT"
const mayors_goat = "SOON YOU WILL MEET THE MAYOR'S GOAT BY THE SEA"

fn cards_of(texts: [Str]) -> List<List<Text>> { texts.map(text => words_of(text)) }

test "two cards clash if they need one wire to lead to two drums" {
  sailor = "NEVER TRUST A TALL SAILOR I FEAR"
  duck = "SOON YOU WILL MEET A TALL DUCK BY THE SEA"
  expect can_restore_together(cards_of([duck]))
  expect not can_restore_together(cards_of([sailor, duck]))
}

test "two cards don't clash if one can use the GOAT on another drum" {
  cards = cards_of([patient_goat, "NEVER TRUST A TALL GOAT IN A HAT"])
  expect not read_card(as_made(), cards[1]).is_restored
  expect can_restore_together(cards)
}

test "some words can't be restored even alone" {
  text = each(
    "SOON IT WILL RAIN",
    "NEVER TRUST A VERY TALL VERY SAILOR",
    "NEVER TRUST A {"VERY ".repeat(9)}TALL FRIEND",
  )
  expect not can_restore_together([words_of(text)])
  expect fewest_solders(as_made(), [words_of(text)]) is none
}

test "par takes any routes, and counts the cards together" {
  var found = as_made()
  found.connect(:face(:d3), :drum(:inkwell))
  found.connect(:face(:e5), :loose)
  expect solders_between(found, as_made()) == 2
  expect fewest_solders(found, cards_of([patient_goat])) == 1
  expect fewest_solders(found, cards_of([mayors_goat])) == 0
  expect fewest_solders(found, cards_of([patient_goat, mayors_goat])) == 2
}

// With few phrases, cards often share a wire. These include all that begin like another.
type Tricky = Face where it is :b2 | :b4 | :c2 | :d3 | :e5 | :f4 | :h4 | :i7 | :j1
type ShortRoute = List<Tricky> where it.size <= 4

test "the fewest solders agree with a plain search" (
  changes: List<(Tricky, Wire)>,
  routes: [ShortRoute; 3],
) {
  var found = as_made()
  for (face, wire) in changes { found.connect(:face(face), wire) }
  openings = [Face.a1, Face.a2, Face.a3]
  texts = List.filled_by(each(1..=3), at => {
    ([openings[at].text] + routes[at].map(face => face.text)).join(" ")
  })

  expect fewest_solders(found, texts.map(text => words_of(text)))
    == model.fewest_solders(model.wires_of(found), texts)?.size
}
