// The two warnings about a spoiled card.
import server/scenarios
import ../customers { original_routes }
import ../main { with_tool }
import ../model { lug_text, wire_text }
import ../printout { pin_drops, single_spaced, still_on_counter }
import ../setup { JobNumber }
import ../wiring { all_lugs }
import ./driver { check_lines, lines_to_see_off }
import ./program { setup_of, sitting }

fn warnings(printed: Str) -> List<Text> {
  printed.split_text("\n\n").map(part => single_spaced(part)).filter(part => part.contains("spoil"))
}

test "no pin drops for a forgery, which is still on the counter" with scenarios {
  input = "solder a1 b\nsolder b4 j\nsolder j3 f\nsolder f3 bell\nsolder j3 h\nundo\nscore\nrefuse"
  with_tool(() => {
    printed = sitting(input, job: 6)
    expect warnings(printed) == [pin_drops("the Great Alonzo"), still_on_counter("Mr Gudgeon")]
    expect printed.contains("\nScore 5, par 16.\n\n\"The real one got away,\" Mr Gudgeon admits")
  })
}

test "no pin drops for an honest card until it has been pinned up" with scenarios {
  input = "solder b1 c\ncut b1\nsolder a4 c\nsolder e5 bell\ncut e5\nundo\nsolder b1 c\ncut e5"
  with_tool(() => {
    expect warnings(sitting(input))
      == [pin_drops("Mrs Odell"), still_on_counter("Mr Pask"), pin_drops("Mr Pask")]
  })
}

test "one cut can spoil a pinned card and the one on the counter" with scenarios {
  input = "solder b1 c\nsolder a4 c\nsolder e5 bell\ncut b1\nsolder a2 b\nsolder d1 d\nsolder e3 f\ncut crank"
  with_tool(() => {
    printed = sitting(input)
    expect warnings(printed)
      == [pin_drops("Mrs Odell"), pin_drops("Mr Pask"), still_on_counter("the Bellamy twins")]
    expect printed.contains("the Bellamy twins, which is still on the\ncounter.\n\nCard 3, ")
  })
}

// A restored card stays on the counter only while a pinned one is spoiled, which steps at random
// seldom bring about. So this cuts the pinned cards short, and wires the next one from end to end.
test "each warning says where the spoiled card is, whoever brought it" (job: JobNumber?, seed: u8)
    with scenarios {
  place = each(1..7)
  setup = setup_of(job)
  cuts = original_routes(setup.queue[..place])
    .filter_map(route => route.last())
    .map(face => "cut {face.label()}")
  unwired = Map.of(all_lugs, lug => (lug_text(lug), wire_text(:loose)))
  solders = model.fewest_solders(unwired, [setup.queue[place].card()])
    else panic("any one card can be restored")
  lines =
    lines_to_see_off(setup, place) + cuts + solders + ["cut crank", "undo", "solder crank bell"]
  with_tool(() => {
    _ = check_lines(lines.size, seed, job, (at, _) => copy lines[at])
  })
}
