// Makes a job from its number. Any change to what's drawn here, or to the order, changes every job.
import random
import ./cards
import ./cast
import ./customers { Customer, Queue, original_routes, places, queue_size }
import ./drums { Drum, Face, Lever }
import ./plans { plans_for }
import ./setup { JobNumber, Setup, cards_in_shop }
import ./wiring { Lug, Wire, Wiring, all_lugs, as_made, makers_wire }

const lowest_par = 10

pub fn numbered(number: JobNumber) -> Setup {
  claim result.job is some(job) and job.number == number and job.par >= 10

  var rng = random.new(number)
  loop {
    queue = draw_queue(edit rng) else continue
    setup = Setup.of_job(number, draw_damage(queue, edit rng), queue) else continue
    if setup.job is some(job) and job.par >= lowest_par { return setup }
  }
}

// This is none if a card comes up twice, or no forgery is found.
fn draw_queue(edit rng: random.Rng) -> Queue? {
  forger_count = 1 + rng.below(2)
  forged_places = rng.sample(places[1..queue_size - 1], forger_count)
  var queue = List<Customer>(), pinned = List<List<Face>>()
  for place, visitor in rng.sample(cast.visitors, queue_size) {
    is_forged = forged_places.has(place)
    route = if is_forged { try cards.forgery(pinned, edit rng) } else { cards.fortune(edit rng) }
    customer = visitor.bringing(route, is_forged)
    if queue.any(earlier => earlier.words == customer.words) { return none }
    queue.push(customer)
    if not is_forged { pinned.push(route) }
  }

  queue
}

// No card needs some of the faults mended, so to mend all that she complains of is to miss par.
fn draw_damage(queue: Queue, edit rng: random.Rng) -> Wiring {
  printed = original_routes(queue).join([])
  needed_count = 11 + rng.below(6)
  spare_count = 3 + rng.below(3)
  faces = rng.sample(Face.all.filter(face => printed.has(face)), needed_count)
    + rng.sample(Face.all.filter(face => not printed.has(face)), spare_count)
  var faulty = faces.map(face => Lug.face(face)), wiring = as_made()
  if rng.below(3) == 0 { faulty.push(:lever(one_of(Lever.all, edit rng))) }
  for at, lug in faulty {
    wiring.connect(lug, faulty_wire(lug, Fault.all[at % Fault.all.size], edit rng))
  }

  // A wire that's crossed at random would seldom open a shorter way than the maker's, so some are
  // crossed along another route for the same cards.
  plan = one_of(plans_for(cards_in_shop(queue, queue_size)), edit rng)
  for lug in all_lugs {
    wire = plan.wire(lug)
    if wire != :loose and wire != makers_wire(lug) and rng.below(4) > 0 {
      wiring.connect(lug, wire)
    }
  }

  wiring
}

type Fault = loose | crossed | looped

// A lever can't be looped, and VERY is meant to be, so those are crossed instead.
fn faulty_wire(lug: Lug, fault: Fault, edit rng: random.Rng) -> Wire {
  match (fault, lug) {
    (:loose, _) => :loose
    (:looped, :face(face)) if face != :d1 => :drum(face.drum)
    else => {
      ends = Drum.all.map(drum => Wire.drum(drum)) + [Wire.bell]
      one_of(ends.filter(wire => wire != makers_wire(lug)), edit rng)
    }
  }
}

// Unlike `rng.choice`, this is promised to pick the same in later releases of Stet.
fn one_of<T: Copy>(items: [T], edit rng: random.Rng) -> T { items[rng.below(items.size)] }
