import ./cast
import ./commands { parse }
import ./drums { Lever }
import ./jobs
import ./model { route_text }
import ./plans { plans_for }
import ./setup { JobNumber, cards_in_shop }
import ./story
import ./wiring { all_lugs, as_found, makers_wire }

// Places in the story's queue.
const odell = 0
const pask = 1
const thrupp = 4
const ada = 6

fn story_game() -> Game { Game.new(Setup.of_story(), seed: 1) }

// The repairs that each card needs, in order.
const repairs: List<Text> = [
  "s b1 c",
  "s a4 c; s e5 bell",
  "s a2 b; s d1 d; s e3 f",
  "s d5 i; s i8 f; s f4 b",
  "s c4 i",
  "s b4 j; s j1 f",
  "s j2 h; s h4 bell",
]

fn game_after(cards: Int) -> Game {
  var game = story_game()
  for repair in repairs[..cards] { game.enter(repair) }
  game
}

fn Game.enter(edit self, lines: Str) {
  for line in lines.split(';') { @play(parse(line)) }
}

test "the next saying follows a new wire" {
  var game = story_game()
  game.enter("solder crank bell; listen")
  expect game.events == [:said(Saying { source: :lever(:crank), route: [], end: :bell })]
}

test "a solder that changes nothing leaves nothing to undo" {
  var game = story_game()
  game.enter("solder a1 b; undo")
  expect game.events == [:nothing_to_undo]
}

// Their claims are only about calls that return.
test "the promises of undo and of winning return, in the story" (
  before: List<Command>,
  after: List<Command>,
) {
  var game = story_game()
  for command in before { game.play(command) }
  expect undo_takes_back(game, after) and any_mess_can_be_won(game)
}

test "the promises of undo and of winning return, in a job" (
  number: JobNumber,
  before: List<Command>,
  after: List<Command>,
) {
  var game = Game.new(jobs.numbered(number), seed: 1)
  for command in before { game.play(command) }
  expect undo_takes_back(game, after) and any_mess_can_be_won(game)
}

test "the promises of par return, in a job" (number: JobNumber, commands: List<Command>) {
  setup = jobs.numbered(number)
  for plan in plans_for(cards_in_shop(setup.queue, queue_size)) {
    expect par_can_be_made(setup, 1, plan)
  }

  finish = all_lugs.map(lug => Command.solder(lug, makers_wire(lug))) + [:refuse, :refuse]
  expect par_cannot_be_beaten(setup, 1, commands + finish)
}

test "enough undos put every wire back" (commands: List<Command>) {
  var game = story_game()
  for command in commands { game.play(command) }
  for _ in commands { game.play(:undo) }
  expect game.wiring == as_found()
}

test "each card arrives unrestored, and its repairs bring the next customer" {
  place = each(places)
  var game = game_after(place)
  expect game.departed == place and game.events.has(:arrived(place))
  expect not is_restored(game.wiring, story.queue()[place])
  game.enter(repairs[place])
  expect game.events.has(:satisfied(place))
  expect game.events.has(:all_restored) == (place == ada)
}

test "a repair that spoils an older card keeps the customer waiting" {
  var game = game_after(4)
  game.enter("solder e5 f")  // This is the wrong GOAT.
  expect is_restored(game.wiring, story.queue()[thrupp]) and game.events.has(:pin_dropped(pask))
  expect game.departed == 4
  game.enter("solder c4 i; solder e5 bell")
  expect game.departed == 5
}

test "a card that is restored before it arrives is served at once" {
  var game = story_game()
  game.enter("{repairs[1]}; {repairs[0]}")
  expect game.events.has(:satisfied(odell)) and game.events.has(:satisfied(pask))
  expect game.departed == 2
}

test "a card can be spoiled after the finale, which comes only once" {
  var game = game_after(7)
  game.enter("cut crank")
  expect places.all(place => game.events.has(:pin_dropped(place)))
  game.enter("undo")
  expect game.events.count(event => event is :read(_, reading) and reading.is_restored) == 7
  expect not game.events.has(:all_restored)
}

test "any mess can be put right" (commands: List<Command>) {
  var game = story_game()
  for command in commands { game.play(command) }
  for lug in all_lugs { game.play(:solder(lug, makers_wire(lug))) }
  expect game.departed == 7 and story.queue().all(customer => is_restored(game.wiring, customer))
}

// The words of each saying in the latest turn that started from this lever.
fn Game.sayings(self, lever: Lever) -> List<Text> {
  @events.filter_map(event => {
    :said(saying) = event else return none
    if saying.source != :lever(lever) { return none }
    route_text(saying.route)
  })
}

test "the machine's thanks come through whatever wires it has left" {
  var game = game_after(3)
  [garbled] = game.sayings(:bow) else panic("one customer was served")
  expect Drum.inkwell.faces().any(face => garbled.starts_with("THANK YOU {face.text}"))
  game.enter("solder h1 c; quit")
  expect game.sayings(:bow) == ["THANK YOU MY PATIENT FRIEND"]
  game.enter("cut bow; quit")
  expect game.sayings(:bow) == [""]
}

test "with its Heart mended, the machine's thanks grow fonder with each customer" {
  var game = story_game(), thanks = List<Text>()
  game.enter("solder h1 c; solder h3 c")
  for repair in repairs {
    game.enter(repair)
    thanks.append(game.sayings(:bow))
  }

  expect thanks == [
    "THANK YOU MY TALL STRANGER IN A HAT",
    "BLESS YOU MY PATIENT STRANGER AT LAST",
    "THANK YOU MY PATIENT FRIEND",
    "YOU HAVE MENDED MY POOR HEART AT LAST",
    "BLESS YOU MY VERY PATIENT FRIEND",
    "YOU HAVE MENDED MY VERY RUSTY HEART AT LAST",
    "THANK YOU MY VERY VERY VERY PATIENT FRIEND",
  ]
}

test "the machine complains through the very wire that was just cut" {
  var game = story_game()
  game.enter("cut c3")
  expect game.sayings(:gauge) == ["SOMETHING IS LOOSE IN MY"]
}

test "a complaint points past a misleading route to the drum at fault" {
  game = game_after(5)  // The card gets stuck after C2, but it's B4 that is loose.
  expect game.sayings(:gauge)[0].ends_with(" BOOT I FEAR")
}

test "mending what troubles the machine always ends in a whole machine" (commands: List<Command>) {
  var game = story_game()
  for command in commands { game.play(command) }
  while thoughts.worst_fault(game.wiring, game.unrestored()) is some(lug) {
    game.play(:solder(lug, makers_wire(lug)))
  }

  expect game.departed == 7 and game.events.has(:good_as_new)
  expect game.sayings(:gauge) == ["I FEEL LIKE A GOLDEN FIDDLE AT LAST"]
}

// The proof that any mess can be won gives commands to the game, and the tinkerer has to type them.
test "every solder and cut can be typed" {
  for lug in all_lugs {
    name = match lug {
      :lever(lever) => lever.name
      :face(face) => face.name
    }

    expect parse("cut {name}") == :solder(lug, :loose)
    expect parse("solder {name} bell") == :solder(lug, :bell)
    for drum in Drum.all {
      expect parse("solder {name} {drum.letter()}") == :solder(lug, :drum(drum))
      expect parse("solder {name} {drum.title}") == :solder(lug, :drum(drum))
    }
  }
}

const tall_sailor: List<Face> = [:a4, :c1, :d2, :e2, :f3]
const tall_duck: List<Face> = [:a1, :b1, :c1, :d2, :i4, :f1]
const patient_goat: List<Face> = [:a4, :c1, :d3, :e5]
const goat_in_a_hat: List<Face> = [:a4, :c1, :d2, :e5, :f5]
const grow_old: List<Face> = [:a2, :b4, :j3, :f2]

// A job that begins with these cards, where the rest wait on J3. Only that and the crank are loose.
fn own_job(routes: [List<Face>], forger: Place?) -> Setup? {
  var found = as_made()
  found.connect(:lever(:crank), :loose)
  found.connect(:face(:j3), :loose)
  queue = places.map(place => {
    cast.visitors[place].bringing(routes.get(place) else grow_old, is_forged: forger == place)
  })

  Setup.of_job(1, found, queue)
}

// The first card of that job is pinned, and the second is at the counter.
fn at_second_card(routes: [List<Face>], forger: Place?) -> Game {
  var game = Game.new(own_job(routes, forger) else panic("the cards are rightly marked"), seed: 1)
  game.enter("solder crank a")
  expect game.departed == 1
  game
}

test "a forgery is restored only by spoiling a pinned card, and its forger can be refused" {
  var game = at_second_card([tall_sailor, tall_duck, patient_goat], forger: 1)
  game.enter("solder j3 f")
  expect game.wiring == as_made()
  game.enter("solder D2 I")
  expect is_restored(game.wiring, game.customer(1)) and game.events.has(:pin_dropped(0))
  expect game.departed == 1

  // The next card is restored, but its customer has to wait for the spoiled one.
  game.enter("refuse")
  expect game.events is [:owned_up(1), :arrived(2), :read(2, reading)] and reading.is_restored
  expect game.wiring.wire(:face(:d2)) == :drum(:inkwell) and game.shop() == [0, 2]
  expect game.score() == 3  // That is for the three solders.
}

test "a forger gets no bow, and the next customer leaves at once if every card is restored" {
  var game = at_second_card([tall_sailor, tall_duck, patient_goat], forger: 1)
  game.enter("refuse")
  expect game.events
    is [:owned_up(1), :arrived(2), :read(2, _), :satisfied(2), :said(_), :arrived(3), :read(3, _)]
}

test "a card that another route could restore won't do as a forgery, or as an honest card" {
  expect own_job([patient_goat, goat_in_a_hat], forger: 1) is none
  expect own_job([patient_goat, goat_in_a_hat], forger: none) is none
}

test "an honest customer who is refused protests and stays" {
  var game = at_second_card([tall_sailor], forger: none)
  game.enter("refuse; refuse")
  expect game.events == [:protested(1)] and game.departed == 1 and game.score() == 1 + 6
}

test "the gauge passes over a forgery" {
  var game = at_second_card([tall_sailor, tall_duck], forger: 1)
  game.enter("cut b1; cut a3")  // B1 is in the forgery's way, and A3 is in nobody's.
  expect game.sayings(:gauge)[0].ends_with(" ANCHOR I FEAR")
}

test "a job can end with a refusal, and its score is then fixed" {
  routes = List.filled(5, tall_sailor) + [tall_duck, patient_goat]
  var game = Game.new(own_job(routes, forger: 5) else panic("the duck is forged"), seed: 1)
  game.enter("solder crank a; refuse")
  expect game.events.last() == :all_restored and game.score() == 1
  game.enter("solder j3 f; refuse")
  expect game.events == [:nobody_to_refuse] and game.score() == 1
}
