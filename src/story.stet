// The story's customers, in the order that they come.
import ./customers { Customer, Honest, Queue }
import ./drums { Face, words_along, words_of }
import ./reading { can_say, says_card, speaks_each_face }
import ./routes { is_route, spring, wire_after }
import ./wiring { Lug, Wiring, as_made, makers_wire }

table Character | title: Str          | year: Int | printed_by: [Face] {
  odell         | "Mrs Odell"         | 1961      | [:a1, :b1, :c1, :d2, :e1, :f1]
  pask          | "Mr Pask"           | 1974      | [:a4, :c1, :d3, :e5]
  twins         | "the Bellamy twins" | 1983      | [:a2, :b2, :c2, :d1, :d1, :d4, :e3, :f5]
  okafor        | "Captain Okafor"    | 1969      | [:a2, :b2, :c2, :d5, :i8, :f4, :b1, :c1, :d3, :e2, :f2]
  thrupp        | "Alderman Thrupp"   | 1977      | [:a3, :b3, :c4, :i7, :f1]
  lindqvist     | "Miss Lindqvist"    | 1956      | [:a1, :b4, :j1, :f2]
  ada           | "Ada Voltan"        | 1948      | [:a3, :b4, :j2, :h4]
}

pub fn queue() -> Queue {
  claim every customer in result {
    not customer.is_forger() and can_say(as_made(), customer.words)
  }

  Character.all.map(character => character.customer())
}

fn Character.customer(self) -> Customer {
  claim not result.is_forger() and can_say(as_made(), result.words)

  proof makers_wires_say_card(as_made(), self)

  Customer {
    title: @title,
    year: @year,
    arrival: arrival(self),
    words: words_along(@printed_by),
    kind: :honest(Honest { printed_by: @printed_by, parting: parting(self), protest: none }),
  }
}

proof fn makers_wires_say_card(wiring: Wiring, character: Character) {
  require every lug: Lug { wiring.wire(lug) == makers_wire(lug) }

  claim says_card(wiring, character.printed_by, words_along(character.printed_by))

  speaks_each_face(character.printed_by)
  spec route = character.printed_by
  prove 0 < route.size <= spring and route[0].drum == :anchor
  prove every at in 1..spring {
    if at < route.size { makers_wire(:face(route[at - 1])) == :drum(route[at].drum) }
  }
}

table arrival(character: Character) -> Str {
  :odell     => "Mrs Odell comes in out of the rain and takes a card from behind a photograph in her purse. \"He was five foot four,\" she says, \"but he was standing on the sea wall. Could it still say this?\""
  :pask      => "Mr Pask lays down a card with a bite out of one corner. \"I laughed when I got this. That goat waited three years. I'd like to hear it again, and this time I'll listen.\""
  :twins     => "Two women arrive in the same green hat. \"Adopted separately,\" says one. \"Same pier, same day, same card,\" says the other. \"We'd like both of the verys, please. One each.\""
  :okafor    => "Captain Okafor unfolds a card that has been round Cape Horn twice. \"I'd sworn off the whole business. Then the mate asked me every Sunday for eleven years. He's parking the car.\""
  :thrupp    => "Alderman Thrupp shuts the door and checks the window. \"This has been denied in council on four occasions. But it was the happiest night of my life, and I should like it confirmed.\""
  :lindqvist => "Miss Lindqvist's card is soft as cloth. \"I got it the summer after the polio, in irons. The showman said it came off some old drum right at the back, and he'd never heard it before.\""
  :ada       => "At closing time a very old woman is standing in the doorway. \"My father built her. The night I left for Canada we weren't speaking, and he sent me down the pier with a penny. I never did come back. Not until today.\""
}

table parting(character: Character) -> Str {
  :odell     => "Mrs Odell moves her lips along with it. \"Fifty-one years we had,\" she says. She pins the card over your bench, and asks you to keep it true."
  :pask      => "Mr Pask nods slowly, and rubs the back of his leg. He pins up his card as a warning to others."
  :twins     => "\"Very,\" says one. \"Very,\" says the other. They pin up the card and leave, arguing about who had the hat first."
  :okafor    => "\"At last,\" the Captain agrees. Outside, a man is waiting by the car, not minding at all. She pins up her card and goes to him."
  :thrupp    => "\"Her name was Duchess,\" whispers the Alderman, \"and she led.\" He pins up his card face to the wall, and waltzes out."
  :lindqvist => "\"Thirty years with the ballet,\" says Miss Lindqvist. She pins her card up higher than the others, on tiptoe, because she can."
  :ada       => "Ada listens with her hand flat on the cabinet. \"He can't have known which fortune I'd get,\" she says. Then she looks at the little wire that runs to the Heart, and the phrase that no other card has ever had. \"Oh,\" she says. \"Oh, he did.\""
}

expect queue().all(customer => customer.words == words_of(customer.card()))

expect queue().map(customer => customer.card()) == [
  "SOON YOU WILL MEET A TALL STRANGER BY THE SEA",
  "NEVER TRUST A PATIENT GOAT",
  "BEFORE THE FROST YOU WILL FIND YOUR VERY VERY LONG LOST SISTER IN A HAT",
  "BEFORE THE FROST YOU WILL FIND YOUR POOR HEART AND YOU WILL MEET A PATIENT SAILOR AT LAST",
  "WHEN THE LAMPS ARE LIT YOU WILL DANCE WITH THE MAYOR'S GOAT BY THE SEA",
  "SOON YOU WILL FIND YOUR FEET AT LAST",
  "WHEN THE LAMPS ARE LIT YOU WILL COME HOME AND I WILL BE HERE",
]
