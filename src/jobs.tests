import ./model

test "a job keeps the rules, by a plain search" (number: JobNumber) {
  setup = numbered(number)
  queue = setup.queue
  made = model.wires_of(as_made())
  found = model.wires_of(setup.found)
  var honest = List<Text>()
  for customer in queue {
    card = customer.card()
    if customer.is_forger() {
      expect model.fewest_solders(made, [card]) is not none
      expect model.fewest_solders(made, honest + [card]) is none
    } else {
      expect model.verdict(made, card).is_restored
      honest.push(card)
    }
  }

  expect honest.size is 5 | 6 and not queue[0].is_forger() and not queue[6].is_forger()
  expect not model.verdict(found, queue[0].card()).is_restored
  expect setup.job is some(job) and job.par >= 10
  expect setup.job?.par == model.fewest_solders(found, honest)?.size
}

test "no card, name or line comes twice in a job" (number: JobNumber) {
  texts = numbered(number).queue.flat_map(customer => {
    lines: List<Text> = match customer.kind {
      :honest(honest) => [honest.parting, honest.protest else panic("anyone can be refused")]
      :forger(confession) => [confession]
    }

    [customer.card(), customer.title, customer.arrival] + lines
  })

  expect Set.of(texts).size == texts.size
}

test "a job has loose, crossed and looped wires" (number: JobNumber) {
  made = model.wires_of(as_made())
  faults = model.wires_of(numbered(number).found).filter_map((lug, wire) => {
    if wire == made[lug] { return none }
    if wire == "loose" {
      Fault.loose
    } else if lug.starts_with(wire) {
      Fault.looped
    } else {
      Fault.crossed
    }
  })

  expect Set.of(faults) == Set.of(Fault.all)
}

// Players compare scores by a job's number, so it mustn't change by accident.
test "job 12 is what it has always been" {
  setup = numbered(12)
  expect setup.job?.par == 16
  expect setup.queue.map(customer => "{customer.title}: {customer.card()}") == [
    "Mr Entwistle: SOON YOU WILL OUTLIVE THE MAYOR'S FIDDLE AT LAST",
    "Mrs Delacroix: WHEN THE LAMPS ARE LIT YOU WILL DANCE WITH A RUSTY FIDDLE BY THE SEA",
    "Professor Quill: BEFORE THE FROST YOU WILL FIND A POOR BOOT BY THE SEA",
    "Constable Dibb: BEFORE THE FROST YOU WILL DANCE WITH MY POOR CROWN I FEAR",
    "Mr Haverstock: SOON YOU WILL MEET MY VERY PATIENT GOAT",
    "Miss Garrity: BEFORE THE FROST YOU WILL DANCE WITH A RUSTY SAILOR AT LAST",
    "Vera Lux: NEVER TRUST MY POOR JUG IN A HAT",
  ]
}

test "the first job and the last have different damage and different first cards" {
  (first, last) = (numbered(1), numbered(9999))
  expect first.found != last.found and first.queue[0].card() != last.queue[0].card()
}

test "some jobs have a faulty lever, a second forger, or a shorter way than the maker's" {
  setups = List.filled_by(20, at => numbered(at + 1))
  for count in [
    setups.count(setup => Lever.all.any(lever => is_faulty(setup, :lever(lever)))),
    setups.count(setup => setup.queue.count(customer => customer.is_forger()) == 2),
    setups.count(setup => setup.job?.par != solders_by_makers_routes(setup)),
  ] {
    expect 0 < count < setups.size
  }
}

fn is_faulty(setup: Setup, lug: Lug) -> Bool { setup.found.wire(lug) != makers_wire(lug) }

fn solders_by_makers_routes(setup: Setup) -> Int {
  printed = original_routes(setup.queue).join([])
  lugs = Set.of([Lug.lever(:crank)] + printed.map(face => Lug.face(face)))
  lugs.count(lug => is_faulty(setup, lug))
}
