import ./drums { Lever }
import ./model { route_text }
import ./story
import ./voice
import ./wiring { as_found, as_made }

// What a thought comes out as, if the wires that it passes through are sound.
fn meaning(lever: Lever, thought: List<Face>) -> Text {
  var rng = random.new(0)
  saying = voice.speak(as_made(), :lever(lever), thought, Set<Face>(), edit rng)
  expect saying.route == thought and saying.end == :bell
  route_text(saying.route)
}

test "a complaint names the kind of fault and its drum" (seed: Int) {
  (wire, opening) = each(
    (Wire.loose, "SOMETHING IS LOOSE IN MY "),
    (Wire.drum(:jug), "THE WIRES ARE CROSSED IN MY "),
    (Wire.bell, "THE WIRES ARE CROSSED IN MY "),
    (Wire.drum(:boot), "I GO ROUND AND ROUND IN MY "),
  )
  var wiring = as_made(), rng = random.new(seed)
  wiring.connect(:face(:b2), wire)
  said = meaning(:gauge, condition(wiring, [], edit rng))
  expect said.starts_with(opening) and said.ends_with(" BOOT I FEAR")
}

test "a loose crank is felt in the Anchor" {
  var wiring = as_made(), rng = random.new(0)
  wiring.connect(:lever(:crank), :loose)
  expect meaning(:gauge, condition(wiring, [story.queue()[0]], edit rng))
    .ends_with(" ANCHOR I FEAR")
}

test "a sound machine has no complaint" {
  var rng = random.new(0)
  expect meaning(:gauge, condition(as_made(), [], edit rng))
    == "I FEEL LIKE A GOLDEN FIDDLE AT LAST"
}

test "each of the machine's thanks is a whole sentence on sound wires" {
  expect meaning(:bow, thanks(each(0..=7))).contains("YOU")
}

expect Drum.all.all(drum => name_of(drum).text == drum.title.upper_ascii())
expect worst_fault(as_found(), [story.queue()[4]]) == :face(:c4)
expect worst_fault(as_found(), []) == :face(:a2)
