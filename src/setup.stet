// What a sitting starts with.
import ./customers { Queue }
import ./reading { can_say }
import ./story
import ./wiring { Wiring, as_found, as_made }

pub type Setup { pub readonly found: Wiring, pub readonly queue: Queue }
  claim every customer in @queue { can_say(as_made(), customer.words) }

pub fn Setup.of_story() -> Setup { Setup { found: as_found(), queue: story.queue } }
