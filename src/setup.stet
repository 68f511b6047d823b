// What a sitting starts with, in the story or in a job.
import ./customers { Place, Queue, places, queue_size, restores_shop, shop }
import ./plans { can_restore_together, fewest_solders, says_all, solders_between }
import ./reading { can_say, read_card }
import ./story
import ./wiring { Wiring, as_found, as_made }

pub const last_job = 9999

pub type JobNumber = Int where 1 <= it <= last_job

pub data Job { number: JobNumber, par: Size }

// `job` is none in the story.
pub type Setup { pub readonly found: Wiring, pub readonly queue: Queue, pub readonly job: Job? }
  // A card is forged just when no wiring could restore it together with the honest ones before it.
  claim every place: Place {
    @queue[place].is_forger() == not could_be_served(@queue, place)
  }

  // The maker's wiring says every honest card, and some wiring says each forgery.
  claim restores_shop(as_made(), @queue, queue_size)
  claim every place: Place {
    any wiring: Wiring { can_say(wiring, @queue[place].words) }
  }

  // Forgers come only in jobs, and never first or last.
  claim every place: Place {
    if @queue[place].is_forger() { @job is not none and 0 < place < queue_size - 1 }
  }

  // Anyone in a job may be refused, so each honest customer there has a protest to make.
  claim every place: Place {
    if @job is not none {
      @queue[place].is_forger() or @queue[place].protest() is not none
    }
  }

  // A job's par is right, and its first card doesn't start restored.
  claim if @job is some(job) {
    is_par(job.par, @found, @queue) and not can_say(@found, @queue[0].words)
  }

// That many solders can restore all the honest cards at once, and no fewer can.
pub spec fn is_par(par: Int, found: Wiring, queue: Queue) -> Bool {
  (any wiring: Wiring {
    restores_shop(wiring, queue, queue_size) and solders_between(found, wiring) == par
  })
    and every wiring: Wiring {
      if restores_shop(wiring, queue, queue_size) { solders_between(found, wiring) >= par }
    }
}

pub spec fn could_be_served(queue: Queue, place: Int) -> Bool {
  any wiring: Wiring { restores_shop(wiring, queue, place) }
}

pub fn Setup.of_story() -> Setup {
  claim never panics
  claim terminates

  queue = story.queue()
  Setup { found: as_found(), queue, job: none }
}

// Works out par. This is none unless every card is what it's said to be, the first needs some work,
// the first and the last are honest, and each honest customer has a protest.
pub fn Setup.of_job(number: JobNumber, found: Wiring, take queue: Queue) -> Setup? {
  if queue[0].is_forger() or queue[queue_size - 1].is_forger() { return none }
  if queue.any(customer => not customer.is_forger() and customer.protest() is none) { return none }
  if read_card(found, queue[0].words).is_restored { return none }
  if not places.all(place => is_rightly_marked(queue, place)) { return none }
  par = try fewest_solders(found, cards_in_shop(queue, queue_size))
  Setup { found, queue, job: Job { number, par } }
}

fn is_rightly_marked(queue: Queue, place: Place) -> Bool {
  claim result
    == if queue[place].is_forger() {
      (any wiring: Wiring { can_say(wiring, queue[place].words) })
        and not could_be_served(queue, place)
    } else {
      can_say(as_made(), queue[place].words)
    }

  card = queue[place].words
  if not queue[place].is_forger() { return read_card(as_made(), card).is_restored }
  can_restore_together([card]) and not can_restore_together(cards_in_shop(queue, place))
}

pub fn cards_in_shop(queue: Queue, departed: Int) -> List<List<Text>> {
  claim every wiring: Wiring {
    says_all(wiring, result) == restores_shop(wiring, queue, departed)
  }

  shop(queue, departed).map(place => copy queue[place].words)
}
