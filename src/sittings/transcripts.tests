// Whole sittings, held word for word to the files in transcripts/. Players share seeds and jobs, so
// a change to the wording, or to how the drums spin, should be one that somebody meant.
import server/scenarios
import ../main { with_tool }
import ../setup { JobNumber }
import ./program { sitting }

const transcripts = embed "transcripts/"

// `typed` has a semicolon or a newline between its commands.
fn expect_transcript(name: Str, typed: Str, job: JobNumber? = none, seed: Int = 1) {
  (_, expected) = transcripts.first_where(file => file.0 == name) else panic("there's no {name}")
  with_tool(() => {
    expect sitting(typed.replace("; ", "\n"), job, seed) == expected.utf8_lossy()
  })
}

test "the whole story is told word for word, up to a fully mended machine" with scenarios {
  typed = """
    s b1 c; s a4 c; s e5 bell; s a2 b; s d1 d; s e3 f; s d5 i; s i8 f; s f4 b; s c4 i; s b4 j
    s j1 f; s j2 h; s h4 bell; s g2 c; s h1 c; s h3 c; s j3 f; s j4 f; quit
    """
  expect_transcript("whole_story.txt", typed, seed: 2)
}

test "job 6 ends in par, and tinkering after its finale costs nothing" with scenarios {
  typed = """
    s A1 B; s A2 B; s B1 C; s B4 J; s C3 D; s C4 I; s D5 I; s D6 I; s F1 bell; s F3 bell
    s F4 B; s F5 bell; s I3 F; s I6 F; s J3 F; refuse; s J4 F; refuse; cards; s A1 J; refuse
    undo; score; quit
    """
  expect_transcript("job_in_par.txt", typed, job: 6, seed: 1)
}

test "job 9999 ends over par after two wrong refusals" with scenarios {
  typed = """
    refuse; refuse; s A2 B; s A3 B; s A4 C; s B4 J; s C1 D; s C3 D; s D2 I; s D3 E; refuse
    refuse; s D5 I; s F1 bell; s I2 F; s J1 F; s J4 F; score; quit
    """
  expect_transcript("job_over_par.txt", typed, job: 9999, seed: 1)
}

test "each mistake gets its own advice, and so does a command with nothing to do" with scenarios {
  typed = """
    listen k; probe bell; solder b1; cut; solder b6 c; solder b1 c1; ask<soon>

    refuse; score; undo; solder a1 b; cut b1; exit; listen
    """
  expect_transcript("mistakes.txt", typed, seed: 2)
}

test "a drum answers to its name, and a last line needs no newline" with scenarios {
  typed = "d; l Jug; p jug; p crank; solder bow to Duck; p bow; d"
  expect_transcript("drums_by_name.txt", typed, seed: 2)
}

test "an ask can fill one winding, overrun it, or lack only the bell" with scenarios {
  typed = """
    s a4 c; s d1 d; ask never trust a very very very very very very very very tall friend
    ask never trust a very very very very very very very very very tall friend
    ask never trust a very very very very very very very very tall sailor; quit
    """
  expect_transcript("one_winding.txt", typed, seed: 2)
}

test "again can't repeat across a cut, and can once it's undone" with scenarios {
  typed = "listen d; cut d5; again; undo; again; quit"
  expect_transcript("again_after_undo.txt", typed, seed: 1)
}
