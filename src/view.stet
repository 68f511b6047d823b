// Puts events into words. The machine's own speech is on the lines that start with a bar.
import unicode/wrapping
import ./game { Event, Game }
import ./routes { Saying }
import ./wiring { Wire }

const width = 76

const welcome = """
  RESOLDER THE FORTUNE MACHINE

  Madame Voltana told fortunes on the pier for sixty years. Now she is on your workbench with her back off. Inside are ten drums of phrases, A to J, and from every phrase a wire runs to the drum that speaks next, or to the bell that ends the saying. At least, it used to.

  The lettering has worn away, so you only learn a phrase by hearing it. Try listen, then probe B, or type help.
  """

const help = """
  listen          turn the crank for a fortune
  listen gauge    ask how she is (listen bow asks for her thanks)
  listen D        start her from drum D, to learn the phrases on it
  quit            put down the iron
  """

// The lines for the latest turn, with a blank line after each event.
pub fn turn_lines(game: Game) -> List<Text> {
  game.events.flat_map(event => event_lines(event) + [""])
}

fn event_lines(event: Event) -> List<Text> {
  match event {
    :welcome => prose(welcome)
    :help => help.lines().map(line => "  {line}")
    :said(saying) => speech(saying)
    :farewell => prose("You put down the iron and draw the dust sheet over her.")
  }
}

fn prose(text: Str) -> List<Text> {
  text.lines().flat_map(line => if line.is_empty() { [""] } else { wrapped(line, width) })
}

fn wrapped(text: Str, columns: Int) -> List<Text> {
  wrapping.at_spaces(text, F64(columns), word => F64(word.char_count()))
}

table last_sound(end: Wire) -> Str {
  :bell    => "*ding*"
  :loose   => "*fzzt*"
  :drum(_) => "*the spring runs down*"
}

fn speech(saying: Saying) -> List<Text> { labeled_phrases(saying, last_sound(saying.end)) }

// Rows of phrases, each over a row with the labels of their faces.
fn labeled_phrases(saying: Saying, ending: Str) -> List<Text> {
  cells = saying.route.map(face => (copy face.text, face.label())) + [(copy ending, "")]
  var rows: List<(Text, Text)> = [("  | ", "    ")]
  for (phrase, label) in cells {
    if rows[rows.size - 1].0.size + phrase.size > width { rows.push(("  | ", "    ")) }
    edit row = rows[rows.size - 1]
    columns = max(phrase.size, label.size) + 2
    row.0.add(phrase.pad_end(columns))
    row.1.add(label.pad_end(columns))
  }

  rows
    .flat_map(row => [row.0, row.1])
    .filter(row => not row.is_blank())
    .map(row => copy row.trim_end())
}
