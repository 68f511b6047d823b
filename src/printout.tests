// Reads a turn's printed lines back, as the player does.
import ./model

// The paragraphs that haven't been read yet.
pub type Printout { paragraphs: List<Text> }

pub fn Printout.new(printed: Str) -> Printout {
  expect printed.ends_with("\n\n")
  Printout { paragraphs: printed.trim_suffix("\n\n").split_text("\n\n").map(part => copy part) }
}

pub fn Printout.is_at(self, start: Str) -> Bool {
  @paragraphs.first() is some(paragraph) and paragraph.starts_with(start)
}

pub fn Printout.is_done(self) -> Bool { @paragraphs.is_empty() }

pub fn Printout.lines(edit self) -> List<Text> {
  expect not @is_done()
  @paragraphs.remove(0).lines().map(line => copy line)
}

// The next paragraph, however it was wrapped or padded.
pub fn Printout.prose(edit self) -> Text { single_spaced(@lines().join(" ")) }

pub fn single_spaced(text: Str) -> Text { text.words().list().join(" ") }

// The two warnings about a spoiled card.
pub fn pin_drops(title: Str) -> Text {
  "A pin drops. That has spoiled the card of {title}, and nobody will leave happy until it's put right."
}

pub fn still_on_counter(title: Str) -> Text {
  "That has spoiled the card of {title}, which is still on the counter."
}

// `remark` is whatever is printed below the machine's words.
pub data Speech { heading: Text, labels: List<Text>, sound: Text, remark: Text }

// Expects each phrase to stand over its own label, and one sound to come last.
pub fn Printout.speech(edit self) -> Speech {
  var lines = @lines()
  heading = lines.remove(0)
  var cells = List<(Text, Text)>()
  while lines.first() is some(line) and line.starts_with("  | ") {
    above = lines.remove(0)
    below = if lines.first() is some(next) and next.starts_with("    ") {
      lines.remove(0)
    } else {
      ""
    }

    cells.append(columns(above[4..], below.trim_prefix("    ")))
  }

  (sound, under_sound) = cells.pop() else panic("nothing is said after {heading}")
  expect under_sound == ""
  for (words, label) in cells { expect words == model.phrase(label) }
  Speech { heading, labels: cells.map(cell => cell.1), sound, remark: lines.join(" ") }
}

// Cuts both rows wherever a phrase begins in the upper one.
fn columns(above: Str, below: Str) -> List<(Text, Text)> {
  width = max(above.size, below.size)
  upper = above.pad_end(width)
  lower = below.pad_end(width)
  var starts: List<Int> = [0]
  for at in 2..width {
    if upper[at - 2..at] == "  " and upper[at] != ' ' { starts.push(at) }
  }

  List.filled_by(starts.size, at => {
    end = starts.get(at + 1) else width
    (copy upper[starts[at]..end].trim_end(), copy lower[starts[at]..end].trim_end())
  })
}

pub fn Speech.words(self) -> Text { @labels.map(label => model.phrase(label)).join(" ") }

// Where the last wire leads, or none if a phrase isn't on the drum that the wire before it leads
// to.
pub fn Speech.end(self, wires: model.Wires, first: Str) -> Text? {
  var wire = copy first
  for label in @labels {
    if label.first_bytes(1) != wire { return none }
    wire = wires[label]
  }

  wire
}
