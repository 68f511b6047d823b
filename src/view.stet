// Puts events into words. The machine's own speech is on the lines that start with a bar.
import printf
import unicode/wrapping
import ./customers { Customer, Place }
import ./drums { Drum, Face }
import ./game { Charge, Event, Game }
import ./reading { Reading }
import ./routes { Saying, Source, spring }
import ./setup { Job, last_job }
import ./wiring { Lug, Wire }

const width = 76

const title = "RESOLDER THE FORTUNE MACHINE"

const welcome = """
  Madame Voltana told fortunes on the pier for sixty years. Now she is on your workbench with her back off. Inside are ten drums of phrases, A to J, and from every phrase a wire runs to the drum that speaks next, or to the bell that ends the saying. At least, it used to.

  The lettering has worn away, so you only learn a phrase by hearing it. Her gauge tells you which drum hurts, as well as it can through those same wires.
  """

const job_briefing = """
  Madame Voltana is back on your workbench, and seven customers are on their way. Each solder that moves a wire costs {price(:solder)}, and low is good. Par is the fewest solders that restore all the honest cards at once, by any routes.

  Beware of forgers. One or two of the cards can't be restored together with those that are pinned up, however you wire her. Type refuse to turn a forger away, but refusing an honest customer costs {price(:wrong_refusal)}.
  """

const first_steps = """
  Type listen to hear a fortune, and probe B to see where that drum's wires lead. A command such as solder B1 D moves a wire. There's also help.
  """

const finale = """
  EVERY CARD IS RESTORED

  They hang in a row over the bench, all true at once. Outside, the lamps are coming on along the pier. Nobody brought a card for her own voice, though. Stay and mend whatever still hurts, or type quit.

  There are also {last_job} numbered jobs, each with its own damage and customers. To take one, start again with --job 1.
  """

const help = """
  listen          turn the crank for a fortune
  listen gauge    ask where it hurts (listen bow asks for her thanks)
  listen D        start her from drum D, to learn the phrases on it
  again           hear your last listen once more
  drums           list the phrases that you've heard on each drum
  probe B         see where drum B's wires lead (or probe B1, probe crank)
  solder A1 B     run phrase A1's wire to drum B (or solder A1 bell)
  cut A1          leave that wire loose
  undo            take back your last solder or cut
  cards           see how far she gets through each card
  ask WORDS       see whether she could say a fortune of your own
  refuse          in a job, turn away the customer at the counter
  score           in a job, see your score and par
  quit            put down the iron
  """

const jobs_help = """
  Start with --job N, from 1 to {last_job}, to play a numbered job in place of the story. Each solder that moves a wire costs {price(:solder)}, and refusing an honest customer costs {Charge.wrong_refusal.points}. All else is free, but undo gives no points back. Par is the fewest solders that restore all the honest cards at once. A card is forged if no wiring could restore it together with the pinned ones.
  """

// The lines for the latest turn, with a blank line after each event.
pub fn turn_lines(game: Game) -> List<Text> {
  claim never panics
  claim terminates

  game.events.flat_map(event => event_lines(game, event) + [""])
}

fn event_lines(game: Game, event: Event) -> List<Text> {
  match event {
    :welcome => match game.setup.job {
      some(job) => prose("{title}\n\nJob {job.number}. Par is {job.par}.\n\n{job_briefing}")
      none => prose("{title}\n\n{welcome}")
    }
    :first_steps => prose(first_steps)
    :help => help.lines().map(line => "  {line}") + [""] + prose(jobs_help)
    :said(saying) => [stage_direction(saying.source)] + speech(saying)
    :repeated(saying) => prose("You wind her back, and she says it again.") + speech(saying)
    :nothing_to_repeat => prose("You haven't listened to her yet. Type listen.")
    :cannot_repeat =>
      prose("You wind her back, but her wires have changed and she can't say it now.")
    :drums => Drum.all.flat_map(drum => drum_summary(game, drum))
    :probed_drum(drum) =>
      [drum_name(drum)] + drum.faces().map(face => probe_line(game, :face(face)))
    :probed_lug(lug) => [probe_line(game, lug)]
    :rewired(lug, was) => prose(
      "A curl of smoke. The wire from {lug_name(lug)} now {course(game.wiring.wire(lug))}. (Before: {wire_end(was)}.)"
    )
    :left_alone(lug) =>
      prose("The wire from {lug_name(lug)} already {course(game.wiring.wire(lug))}.")
    :nothing_to_undo => prose("There's no work of yours to take back.")
    :arrived(place) => prose(game.customer(place).arrival) + [""] + card(game.customer(place))
    :read(place, reading) => card_reading(place, game.customer(place), reading)
    :asked(words, reading) => own_reading(words, reading)
    :pin_dropped(place) => prose(
      "A pin drops. That has spoiled the card of {game.customer(place).title}, and nobody will leave happy until it's put right."
    )
    :spoiled_on_counter(place) => prose(
      "That has spoiled the card of {game.customer(place).title}, which is still on the counter."
    )
    :satisfied(place) | :owned_up(place) => match game.customer(place).kind {
      :honest(honest) => prose(honest.parting)
      :forger(confession) => prose(confession)
    }
    :protested(place) => {
      protest = game.customer(place).protest() else panic("only a job's honest customers protest")
      prose("{protest} (That costs {price(:wrong_refusal)}.)")
    }
    :nobody_to_refuse => prose("There's nobody at the counter.")
    :score(job) => [score_line(game.score(), job)]
    :only_for_jobs => prose("That's for jobs. To take one, start again with --job 1.")
    :all_restored => match game.setup.job {
      some(job) => job_finale(game.score(), job)
      none => prose(finale)
    }
    :good_as_new =>
      prose("A hum that you'd stopped noticing dies away. Every wire is where her maker left it.")
    :farewell => prose("You put down the iron and draw the dust sheet over her.")
  }
}

fn price(charge: Charge) -> Text { Int(charge.points).with_noun("point") }

fn score_line(score: Int, job: Job) -> Text { "Score {score}, par {job.par}." }

fn job_finale(score: Size, job: Job) -> List<Text> {
  ["JOB {job.number} DONE. {score_line(score, job)}", ""]
    + prose("{remark(score - job.par)} The score is final, so tinker as you like, or type quit.")
}

table remark(over_par: Int) -> Str {
  0     => "That's par, and it can't be done in less. She'd like it known that she saw this coming."
  1..=3 => "That's just over par. Her maker would have sniffed, and then asked if you were free on Saturdays."
  4..=9 => "That's some way over par. She works beautifully, and weighs a little more than she did."
  else  => "That's far over par. She foresees a long and happy life for whoever sells you solder."
}

fn card(customer: Customer) -> List<Text> {
  columns = 46
  edge = "    +{"-".repeat(columns + 2)}+"
  rows = wrapped(customer.card(), columns) + ["Madame Voltana, {customer.year}".pad_start(columns)]
  [edge] + rows.map(row => "    : {row.pad_end(columns)} :") + [edge]
}

fn card_reading(place: Place, customer: Customer, reading: Reading) -> List<Text> {
  heading = "Card {place + 1}, for {customer.title}"
  if reading.is_restored { return ["{heading}: RESTORED"] + speech(reading.saying) }
  ["{heading}: {progress(reading, customer.words)}"] + shortfall(reading, customer.words)
}

fn own_reading(words: [Text], reading: Reading) -> List<Text> {
  if reading.is_restored { return ["She can say that."] + speech(reading.saying) }
  ["She gets through {progress(reading, words)}."] + shortfall(reading, words)
}

fn progress(reading: Reading, words: [Text]) -> Text {
  "{reading.reached} of {words.size.with_noun("word", "words")}"
}

// What the machine says of a card that it can't finish, and what stops it.
fn shortfall(reading: Reading, words: [Text]) -> List<Text> {
  saying = reading.saying
  is_stuck = saying.end is :drum(_) and saying.route.size < spring
  left = printf.replace_control_chars(words[reading.reached..].join(" "))
  why = match saying.end {
    _ if left.is_empty() => "She has every word, but it isn't a fortune until the bell rings."
    :drum(_) if not is_stuck => "One winding only turns {spring} phrases."
    :drum(_) => "The next drum has nothing that fits."
    :bell => "The bell rings too soon."
    :loose => "The current goes nowhere."
  }

  labeled_phrases(saying, if is_stuck { "*clunk*" } else { last_sound(saying.end) })
    + prose(if left.is_empty() { why } else { "{why} Still to say: {left}" })
}

fn drum_name(drum: Drum) -> Text { "{drum.letter()}, the {drum.title}" }

fn lug_name(lug: Lug) -> Text {
  match lug {
    :lever(lever) => "the {lever.name}"
    :face(face) => face.label()
  }
}

fn wire_end(wire: Wire) -> Text {
  match wire {
    :drum(drum) => drum_name(drum)
    :bell => "the bell"
    :loose => "loose"
  }
}

fn course(wire: Wire) -> Text {
  if wire is :loose { "hangs loose" } else { "runs to {wire_end(wire)}" }
}

// A phrase that hasn't been heard shows only the length of each word.
fn lettering(game: Game, face: Face) -> Text {
  if game.heard.has(face) { return face.text }
  face.words().map(word => ".".repeat(word.size)).join(" ")
}

fn probe_line(game: Game, lug: Lug) -> Text {
  name = match lug {
    :lever(_) => lug_name(lug)
    :face(face) => face.label().pad_end(5) + lettering(game, face)
  }

  "  {name.pad_end(30)} -> {wire_end(game.wiring.wire(lug))}"
}

fn drum_summary(game: Game, drum: Drum) -> List<Text> {
  margin = 16
  var lines: List<Text> = [drum_name(drum).pad_end(margin)]
  for face in drum.faces() {
    entry = "{face.label()} {lettering(game, face)}"
    if lines[lines.size - 1].size + entry.size > width { lines.push(" ".repeat(margin)) }
    lines[lines.size - 1].add("{entry}   ")
  }

  lines.map(line => copy line.trim_end())
}

fn prose(text: Str) -> List<Text> {
  text.lines().flat_map(line => if line.is_empty() { [""] } else { wrapped(line, width) })
}

fn wrapped(text: Str, columns: Int) -> List<Text> {
  wrapping.at_spaces(text, F64(columns), word => F64(word.char_count()))
}

fn stage_direction(source: Source) -> Text {
  match source {
    :lever(:crank) => "You turn the crank."
    :lever(:gauge) => "Her gauge quivers."
    :lever(:bow) => "She creaks into a bow."
    :test_lead(drum) => "You hold the test lead to {drum_name(drum)}."
  }
}

table last_sound(end: Wire) -> Str {
  :bell    => "*ding*"
  :loose   => "*fzzt*"
  :drum(_) => "*the spring runs down*"
}

fn speech(saying: Saying) -> List<Text> { labeled_phrases(saying, last_sound(saying.end)) }

// Rows of phrases, each over a row with the labels of their faces.
fn labeled_phrases(saying: Saying, ending: Str) -> List<Text> {
  cells = saying.route.map(face => (copy face.text, face.label())) + [(copy ending, "")]
  var rows: List<(Text, Text)> = [("  | ", "    ")]
  for (phrase, label) in cells {
    columns = max(phrase.size, label.size)
    if rows[rows.size - 1].0.size + columns > width { rows.push(("  | ", "    ")) }
    edit row = rows[rows.size - 1]
    row.0.add(phrase.pad_end(columns + 2))
    row.1.add(label.pad_end(columns + 2))
  }

  rows
    .flat_map(row => [row.0, row.1])
    .filter(row => not row.is_blank())
    .map(row => copy row.trim_end())
}
