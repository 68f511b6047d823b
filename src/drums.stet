// The parts of the machine that no soldering iron can change: its drums, the phrases on their
// faces, and its levers.

// A drum is named for the picture on its end, and each name starts with a letter of its own.
pub table Drum | title: Str {
  anchor       | "Anchor"
  boot         | "Boot"
  crown        | "Crown"
  duck         | "Duck"
  eye          | "Eye"
  fiddle       | "Fiddle"
  goat         | "Goat"
  heart        | "Heart"
  inkwell      | "Inkwell"
  jug          | "Jug"
}

// The crank asks for a fortune, the gauge for the machine's condition, and the bow for its thanks.
pub type Lever = crank | gauge | bow

// The Inkwell carries the names of all the drums, which lets the machine say where it hurts.
pub table Face | drum: Drum | text: Str {
  a1           | :anchor    | "SOON"
  a2           | :anchor    | "BEFORE THE FROST"
  a3           | :anchor    | "WHEN THE LAMPS ARE LIT"
  a4           | :anchor    | "NEVER TRUST"
  b1           | :boot      | "YOU WILL MEET"
  b2           | :boot      | "YOU WILL FIND"
  b3           | :boot      | "YOU WILL DANCE WITH"
  b4           | :boot      | "YOU WILL"
  b5           | :boot      | "YOU WILL OUTLIVE"
  c1           | :crown     | "A"
  c2           | :crown     | "YOUR"
  c3           | :crown     | "MY"
  c4           | :crown     | "THE MAYOR'S"
  d1           | :duck      | "VERY"
  d2           | :duck      | "TALL"
  d3           | :duck      | "PATIENT"
  d4           | :duck      | "LONG LOST"
  d5           | :duck      | "POOR"
  d6           | :duck      | "GOLDEN"
  d7           | :duck      | "RUSTY"
  e1           | :eye       | "STRANGER"
  e2           | :eye       | "SAILOR"
  e3           | :eye       | "SISTER"
  e4           | :eye       | "FRIEND"
  e5           | :eye       | "GOAT"
  f1           | :fiddle    | "BY THE SEA"
  f2           | :fiddle    | "AT LAST"
  f3           | :fiddle    | "I FEAR"
  f4           | :fiddle    | "AND"
  f5           | :fiddle    | "IN A HAT"
  g1           | :goat      | "SOMETHING IS LOOSE IN"
  g2           | :goat      | "THE WIRES ARE CROSSED IN"
  g3           | :goat      | "I GO ROUND AND ROUND IN"
  g4           | :goat      | "I FEEL LIKE"
  h1           | :heart     | "THANK YOU"
  h2           | :heart     | "BLESS YOU"
  h3           | :heart     | "YOU HAVE MENDED"
  h4           | :heart     | "AND I WILL BE HERE"
  i1           | :inkwell   | "ANCHOR"
  i2           | :inkwell   | "BOOT"
  i3           | :inkwell   | "CROWN"
  i4           | :inkwell   | "DUCK"
  i5           | :inkwell   | "EYE"
  i6           | :inkwell   | "FIDDLE"
  i7           | :inkwell   | "GOAT"
  i8           | :inkwell   | "HEART"
  i9           | :inkwell   | "INKWELL"
  i10          | :inkwell   | "JUG"
  j1           | :jug       | "FIND YOUR FEET"
  j2           | :jug       | "COME HOME"
  j3           | :jug       | "GROW OLD"
  j4           | :jug       | "LAUGH AGAIN"
}

pub fn Drum.letter(self) -> Str { @title.first_bytes(1) }

pub fn Drum.faces(self) -> List<Face> { Face.all.filter(face => face.drum == self) }

pub fn Face.label(self) -> Text { @name.upper_ascii() }

pub fn Face.words(self) -> List<Text> { words_of(@text) }

pub fn words_along(route: [Face]) -> List<Text> { route.flat_map(face => face.words()) }

pub fn words_of(text: Str) -> List<Text> { text.words().map(word => copy word) }

test "a face is labeled with its drum's letter and its place on that drum" {
  drum = each(Drum.all)
  expect not drum.faces().is_empty()
  for index, face in drum.faces() { expect face.label() == "{drum.letter()}{index + 1}" }
}

expect Face.all.all(face => not face.words().is_empty())
expect Face.a2.words() == ["BEFORE", "THE", "FROST"]
