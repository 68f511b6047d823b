// The people who bring their cards back.
import ./drums { Face }

// `words` is the card. `printed_by` is the route that printed it, and any route with the same words
// restores it. A forgery has no such route.
pub data Customer {
  title: Text,
  year: Int,
  arrival: Text,
  parting: Text,       // A forger's is a confession.
  protest: Text = "",  // Nobody is refused in the story.
  words: List<Text>,
  printed_by: List<Face>?,
}

pub const queue_size = 7

// A sitting's customers, in the order that they come.
pub type Queue = [Customer; queue_size]
pub type Place = Int where 0 <= it < queue_size

pub const places: [Place; queue_size] = [0, 1, 2, 3, 4, 5, 6]

pub fn Customer.card(self) -> Text { @words.join(" ") }

pub fn Customer.is_forger(self) -> Bool { @printed_by is none }

// Those whose cards are pinned up once `served` have left, and the one who is then at the counter.
pub fn shop(queue: Queue, served: Int) -> List<Place> {
  places.filter(place => place == served or (place < served and not queue[place].is_forger()))
}
