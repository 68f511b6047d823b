// The people who bring their cards back.
import ./drums { Face }
import ./reading { can_say }
import ./wiring { Wiring }

// `words` is the card.
pub data Customer { title: Text, year: Int, arrival: Text, words: List<Text>, kind: Kind }

pub type Kind = honest(Honest) | forger(confession: Text)

pub data Honest {
  printed_by: List<Face>,  // Any other route with the same words restores the card too.
  parting: Text,
  protest: Text?,  // This is none in the story, where nobody can be refused.
}

pub const queue_size = 7

// A sitting's customers, in the order that they come.
pub type Queue = List<Customer> where it.size == queue_size
pub type Place = Int where 0 <= it < queue_size

pub const places: [Place; queue_size] = [0, 1, 2, 3, 4, 5, 6]

pub fn Customer.card(self) -> Text { @words.join(" ") }

pub fn Customer.is_forger(self) -> Bool { @kind is :forger(_) }

pub fn Customer.protest(self) -> Text? {
  :honest(honest) = @kind else return none
  honest.protest
}

// The routes that printed the honest cards among these, in order.
pub fn original_routes(customers: [Customer]) -> List<List<Face>> {
  customers.filter_map(customer => {
    :honest(honest) = customer.kind else return none
    copy honest.printed_by
  })
}

// Once `departed` customers have left, this one is among them, and didn't take their card away.
pub spec fn is_pinned(queue: Queue, departed: Int, place: Place) -> Bool {
  place < departed and not queue[place].is_forger()
}

// This one is at the counter, or their card is pinned up.
pub spec fn is_in_shop(queue: Queue, departed: Int, place: Place) -> Bool {
  place == departed or is_pinned(queue, departed, place)
}

// All the cards in the shop hold at once.
pub spec fn restores_shop(wiring: Wiring, queue: Queue, departed: Int) -> Bool {
  every place: Place {
    if is_in_shop(queue, departed, place) { can_say(wiring, queue[place].words) }
  }
}

pub fn shop(queue: Queue, departed: Int) -> List<Place> {
  claim every place: Place { result.has(place) == is_in_shop(queue, departed, place) }
  claim every at in 1..result.size { result[at - 1] < result[at] }

  places.filter(place => place == departed or (place < departed and not queue[place].is_forger()))
}
