// How the program starts, reads its input and ends. These tests run the real main on a simulated
// machine, and so do those in sittings/, which play the game.
import server/scenarios { becomes_true, run_command, start_command }
import ./sittings/program { sitting }

// The tests in sittings/ use this too. It lives here because only this file can name `main`.
pub fn with_tool(scene: fn()) { scenarios.run(main, autostart: false, scene) }

test "each line is answered before the next is typed" with scenarios {
  with_tool(() => {
    process = start_command("")
    process.type_text("listen jug\n")
    expect becomes_true(1s, () => process.stdout().contains("*the spring runs down*"))
    process.type_text("quit\n")
    expect process.wait_for_exit(1s) == 0
  })
}

test "a seed repeats a sitting" with scenarios {
  with_tool(() => {
    expect sitting("l\nl\nl\n", seed: 7) == sitting("l\nl\nl\n", seed: 7)
    expect sitting("l\nl\nl\n", seed: 7) != sitting("l\nl\nl\n", seed: 8)
  })
}

test "a mistake gets advice, and nothing after quit is read" with scenarios {
  with_tool(() => {
    printed = sitting("\nkick it\nquit\nlisten jug\n")
    expect printed.count("Type help for the list.") == 1
    expect not printed.contains("runs down")
  })
}

test "any bytes at all end in a farewell" (input: List<u8>) with scenarios {
  with_tool(() => { expect sitting(input).contains("dust sheet") })
}

test "only the jobs from 1 to 9999 can be taken" with scenarios {
  value = each("0", "10000", "x", "-1", "1.5", "99999999999999999999", "")
  with_tool(() => {
    result = run_command("--job {value}")
    expect result.exit_code == 2 and result.stdout == "" and result.stderr.contains("--job")
  })
}
