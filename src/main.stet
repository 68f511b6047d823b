// Plays the game on standard input and output, a line at a time.
import cli
import io
import ./commands { Command }
import ./game { Game }
import ./jobs
import ./setup { JobNumber, Setup }
import ./view

// Repair a fairground oracle by rewiring its phrase drums.
data Options {
  job: JobNumber?,  // play that job in place of the story
  seed: Int?,       // make the drums spin the same way each time
}

Options is cli.Cli { job as "--job N", seed as "--seed N" }

fn show(game: Game) {
  for line in view.turn_lines(game) { Console.print(line) }
}

// Reads until a line makes sense. The end of the input is a quit.
fn next_command(edit input: io.Reader) -> Command {
  loop {
    bytes = input.read_line() else return :quit
    line = bytes.utf8_lossy()
    if line.is_blank() { continue }
    return commands.parse(line) catch mistake {
      Console.print(mistake.advice)
      Console.print("")
      continue
    }
  }
}

fn main() -> u8 {
  options = cli.read<Options>("resolder") catch e { return cli.report(e) }
  setup = if options.job is some(number) { jobs.numbered(number) } else { Setup.of_story() }
  seed = options.seed else Random.below(Int.max_value())
  var game = Game.new(setup, seed), input = io.stdin()
  show(game)
  loop {
    command = next_command(edit input) catch e { return io.report(2, "resolder: {e}") }
    game.play(command)
    show(game)
    if command is :quit { return 0 }
  }
}
