// A player who keeps their own picture of the wires, and holds every printed line to it.
import ./customers { Customer, Honest, Queue }
import ./drums { Drum }
import ./model { Wires, labels_on, letter, phrase, verdict, winding, wires_of, word_count }
import ./printout { Printout, Speech, pin_drops, single_spaced, still_on_counter }
import ./setup { Setup }
import ./wiring { as_made }

// `past` is all of the wires before each change, and `shown` each card's latest route and its end.
// `listened` is the source of the latest listen, and the lines below its heading.
pub data Player {
  queue: Queue,
  job: Int?,
  par: Int,
  wires: Wires,
  past: List<Wires> = [],
  departed: Int = 0,
  refused: List<Customer> = [],
  score: Int = 0,
  heard: Set<Text> = Set(),
  shown: Map<Customer, (Speech, Text)> = Map(),
  listened: (Text, Text)? = none,
}

pub fn Player.new(setup: Setup, opening: Str) -> Player {
  wires = wires_of(setup.found)
  made = wires_of(as_made())
  honest =
    setup.queue.map(customer => customer.card()).filter(card => verdict(made, card).is_restored)
  par = model.fewest_solders(wires, honest)?.size else panic("the maker's wiring restores them")
  var player = Player { queue: setup.queue, job: setup.job?.number, par, wires }
  var out = Printout(opening)
  expect out.prose() == "RESOLDER THE FORTUNE MACHINE"
  if player.job is some(number) {
    expect out.prose() == "Job {number}. Par is {par}."
    expect out.prose().starts_with("Madame Voltana")
      and out.prose().starts_with("Beware of forgers")
  } else {
    expect out.prose().starts_with("Madame Voltana") and out.prose().starts_with("The lettering")
  }

  player.expect_arrival(edit out, setup.queue[0])
  player.expect_saying(edit out, "gauge")
  expect out.prose().starts_with("Type listen") and out.is_done()
  player
}

// Expects all that is printed in answer to a line, and nothing more.
pub fn Player.expect_answer(edit self, line: Str, printed: Str) {
  var out = Printout(printed)
  match line.words().list() {
    ["listen", source] => {
      @expect_saying(edit out, source)
      @listened = (copy source, copy printed.cut('\n').1 else panic("a saying was just read"))
    }
    ["again"] => @expect_repeat(edit out)
    ["drums"] => {
      listed = Drum.all.map(drum => {
        entries = labels_on(letter(drum)).map(label => @entry(label))
        "{end_name(letter(drum))} {entries.join(" ")}"
      })

      expect out.prose() == listed.join(" ")
    }
    ["probe", name] => {
      probes = if @wires.has(name) {
        [@probe(name)]
      } else {
        [end_name(name)] + labels_on(name).map(label => @probe(label))
      }

      expect out.lines().map(row => single_spaced(row)) == probes
    }
    ["solder", lug, wire] => @expect_solder(edit out, lug, wire)
    ["cut", lug] => @expect_solder(edit out, lug, "loose")
    ["undo"] => match @past.pop() {
      some(wires) => @expect_change(edit out, wires)
      none => {
        expect out.prose() == "There's no work of yours to take back."
      }
    }
    ["cards"] => for customer in @shop() { @expect_card(edit out, customer) }
    ["ask", ..] => {
      words = line.trim_prefix("ask ")
      speech = @expect_reading(edit out, words)
      expect speech.heading == match @progress(words) {
        some(progress) => "She gets through {progress}."
        none => "She can say that."
      }
    }
    ["refuse" | "score"] if @job is none => { expect out.prose().starts_with("That's for jobs.") }
    ["refuse"] => @expect_refusal(edit out)
    ["score"] => { expect out.prose() == "Score {@score}, par {@par}." }
    ["quit"] => {
      @expect_saying(edit out, "bow")
      expect out.prose().contains("dust sheet")
    }
    else => panic("the player doesn't know the command {line}")
  }

  expect out.is_done()
}

fn Player.shop(self) -> List<Customer> {
  @queue.first_items(@departed + 1).filter(customer => not @refused.has(customer))
}

fn Player.is_restored(self, customer: Customer) -> Bool {
  verdict(@wires, customer.card()).is_restored
}

// What the program calls the end of a wire, such as "D, the Duck".
fn end_name(wire: Str) -> Text {
  drum = Drum.all.first_where(drum => letter(drum) == wire) else {
    return if wire == "bell" { "the bell" } else { "loose" }
  }

  "{wire}, the {drum.title}"
}

fn course(wire: Str) -> Text {
  if wire == "loose" { "hangs loose" } else { "runs to {end_name(wire)}" }
}

fn lug_name(lug: Str) -> Text {
  if model.phrases.has(lug) { lug } else { "the {lug}" }
}

fn Player.entry(self, label: Str) -> Text {
  if @heard.has(label) { return "{label} {phrase(label)}" }
  "{label} {phrase(label).char_list().map(c => if c == ' ' { " " } else { "." }).join("")}"
}

fn Player.probe(self, lug: Str) -> Text {
  "{if model.phrases.has(lug) { @entry(lug) } else { lug_name(lug) }} -> {end_name(@wires[lug])}"
}

// Expects the speech to follow the wires to the sound that it ends in, and returns its last wire.
fn Player.expect_route(edit self, speech: Speech, first: Str) -> Text {
  end = speech.end(@wires, first) else panic("{speech.words()} doesn't follow the wires")
  expect speech.labels.size <= winding
  expect speech.sound == closing_sound(speech, end)
  @heard.extend(speech.labels)
  end
}

fn closing_sound(speech: Speech, end: Str) -> Text {
  match end {
    "bell" => "*ding*"
    "loose" => "*fzzt*"
    _ if speech.labels.size == winding => "*the spring runs down*"
    else => "*clunk*"
  }
}

fn Player.expect_saying(edit self, edit out: Printout, source: Str) {
  speech = out.speech()
  expect speech.heading == match source {
    "crank" => "You turn the crank."
    "gauge" => "Her gauge quivers."
    "bow" => "She creaks into a bow."
    else => "You hold the test lead to {end_name(source)}."
  }

  // Only a try at a card can get stuck.
  expect speech.sound != "*clunk*" and speech.remark == ""
  if source == "gauge" {
    @expect_complaint(speech)
  } else if source != "bow" {
    // With nothing that it means to say, each drum spins, and favors what hasn't been heard.
    for label in speech.labels {
      is_drum_known = labels_on(label.first_bytes(1)).all(other => @heard.has(other))
      expect is_drum_known or not @heard.has(label)
    }
  }

  _ = @expect_route(speech, @wires.get(source) else source)
}

// She says it again, line for line, just when the wires still lead through it to the same sound.
fn Player.expect_repeat(self, edit out: Printout) {
  (source, rows) = @listened else {
    expect out.prose() == "You haven't listened to her yet. Type listen."
    return
  }

  var repeat = Printout("You wind her back, and she says it again.\n{rows}")
  lines = (copy repeat).lines()
  speech = repeat.speech()
  end = speech.end(@wires, @wires.get(source) else source)
  if end is some(wire) and closing_sound(speech, wire) == speech.sound {
    expect out.lines() == lines
  } else {
    expect out.prose() == "You wind her back, but her wires have changed and she can't say it now."
  }
}

// If the wires reach the Goat, it names the kind of fault, and if they reach the Inkwell, its drum.
fn Player.expect_complaint(self, speech: Speech) {
  made = wires_of(as_made())
  suspects = @shop()
    .filter(customer => not @is_restored(customer))
    .filter_map(customer => if customer.kind is :honest(honest) { honest.printed_by } else { none })
    .flat_map(route => [copy "crank"] + route.map(face => face.name.upper_ascii()))
  (kind, name) = match (suspects + made.keys()).first_where(lug => @wires[lug] != made[lug]) {
    some(lug) => {
      seat = if model.phrases.has(lug) { lug.first_bytes(1) } else { made[lug][..] }
      (complaint(@wires[lug], seat), end_name(seat).words().list()[2].upper_ascii())
    }
    none => ("I FEEL LIKE", "FIDDLE")
  }

  for (drum, expected) in [("G", kind), ("I", name[..])] {
    if speech.labels.first_where(label => label.starts_with(drum)) is some(label) {
      expect phrase(label) == expected
    }
  }
}

fn complaint(wire: Str, seat: Str) -> Str {
  if wire == "loose" { return "SOMETHING IS LOOSE IN" }
  if wire == seat { "I GO ROUND AND ROUND IN" } else { "THE WIRES ARE CROSSED IN" }
}

// This is none if the machine can say the words.
fn Player.progress(self, words: Str) -> Text? {
  best = verdict(@wires, words)
  if best.is_restored { return none }
  count = word_count(words)
  "{best.reached} of {count.with_commas()} {if count == 1 { "word" } else { "words" }}"
}

// Expects a try at the words that gets as far as any can, and says truly what stops it.
fn Player.expect_reading(edit self, edit out: Printout, words: Str) -> Speech {
  speech = out.speech()
  end = @expect_route(speech, @wires["crank"])
  best = verdict(@wires, words)
  expect speech.words() == words.words().list()[..best.reached].join(" ")
  left = words.words().list()[best.reached..].join(" ")
  expect (left == "" and end == "bell") == best.is_restored
  why = match speech.sound[..] {
    _ if best.is_restored => ""
    _ if left == "" => "She has every word, but it isn't a fortune until the bell rings."
    "*the spring runs down*" => "One winding only turns 12 phrases."
    "*ding*" => "The bell rings too soon."
    "*fzzt*" => "The current goes nowhere."
    else => "The next drum has nothing that fits."
  }

  expect speech.remark == if left == "" { why } else { "{why} Still to say: {left}" }
  speech
}

fn Player.heading(self, customer: Customer) -> Text {
  at = @queue.find(customer) else panic("every customer is in the queue")
  "Card {at + 1}, for {customer.title}: "
}

fn Player.expect_card(edit self, edit out: Printout, customer: Customer) {
  speech = @expect_reading(edit out, customer.card())
  expect speech.heading == @heading(customer) + (@progress(customer.card()) else "RESTORED")
  @shown[customer] =
    (speech, speech.end(@wires, @wires["crank"]) else panic("it was just followed"))
}

fn Player.expect_arrival(edit self, edit out: Printout, customer: Customer) {
  expect out.prose() == customer.arrival
  printed = out.lines().filter_map(row => row.strip_prefix("    :")?.strip_suffix(":"))
  expect single_spaced(printed.join(" ")) == "{customer.card()} Madame Voltana, {customer.year}"
  @expect_card(edit out, customer)
}

fn Player.expect_solder(edit self, edit out: Printout, lug: Str, wire: Str) {
  if @wires[lug] == wire {
    expect out.prose() == "The wire from {lug_name(lug)} already {course(wire)}."
    return
  }

  if wire != "loose" and @departed < 7 { @score += 1 }
  @past.push(@wires)
  var wires = copy @wires
  wires[lug] = wire
  @expect_change(edit out, wires)
}

fn Player.expect_change(edit self, edit out: Printout, wires: Wires) {
  before = replace(edit @wires, wires)
  [lug] = wires.keys().filter(lug => wires[lug] != before[lug]) else panic("one wire moves")
  expect out.prose()
    == "A curl of smoke. The wire from {lug_name(lug)} now {course(wires[lug])}. (Before: {end_name(before[lug])}.)"

  for customer in @shop() { @expect_news(edit out, customer, before) }
  @expect_happy_customers(edit out)
  if wires == wires_of(as_made()) { expect out.prose().ends_with("where her maker left it.") }
  @expect_saying(edit out, "gauge")
}

fn Player.expect_happy_customers(edit self, edit out: Printout) {
  while @departed < @queue.size and @shop().all(customer => @is_restored(customer)) {
    :honest(honest) = @queue[@departed].kind else panic("a forger never leaves happy")
    expect out.prose() == honest.parting
    @departed += 1
    @expect_saying(edit out, "bow")
    if @queue.get(@departed) is some(next) {
      @expect_arrival(edit out, next)
    } else if @job is some(number) {
      expect out.prose() == "JOB {number} DONE. Score {@score}, par {@par}." and @score >= @par
      expect out.prose().contains("over par") == (@score > @par)
    } else {
      expect out.prose() == "EVERY CARD IS RESTORED" and out.prose().starts_with("They hang")
      expect out.prose().contains("--job")
    }
  }
}

// The player tells a forgery from the cards alone.
fn Player.expect_refusal(edit self, edit out: Printout) {
  customer = @queue.get(@departed) else {
    expect out.prose() == "There's nobody at the counter."
    return
  }

  if model.fewest_solders(@wires, @shop().map(present => present.card())) is not none {
    :honest(Honest { protest: some(protest), .. }) =
      customer.kind else panic("an honest customer protests")
    expect out.prose() == "{protest} (That costs 3 points.)"
    @score += 3
    return
  }

  :forger(confession) = customer.kind else panic("only a forger is sent away")
  expect out.prose() == confession
  @refused.push(customer)
  @departed += 1
  @expect_arrival(edit out, @queue[@departed])
  @expect_happy_customers(edit out)
}

// A card is read out again just when what the player last saw of it needs correcting.
fn Player.expect_news(edit self, edit out: Printout, customer: Customer, before: Wires) {
  was = verdict(before, customer.card())
  now = verdict(@wires, customer.card())
  if was.is_restored and now.is_restored { return }
  if was.is_restored {
    is_at_counter = @queue.find(customer) == @departed
    expect out.prose()
      == if is_at_counter { still_on_counter(customer.title) } else { pin_drops(customer.title) }
  }

  (seen, end) = copy @shown[customer]
  if out.is_at(@heading(customer)) {
    @expect_card(edit out, customer)
    expect was != now or @shown[customer].0.labels != seen.labels or @shown[customer].1 != end
  } else {
    expect was == now and seen.end(@wires, @wires["crank"]) == end
  }
}
