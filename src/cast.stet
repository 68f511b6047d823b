// The people who may come during a job. Any of them can bring any card, honest or forged, so no
// line depends on the card's words, and an arrival has to suit both endings.
import ./customers { Customer, Honest }
import ./drums { Face, words_along }

pub type Visitor {
  title: Text,
  year: Int,
  arrival: Text,
  parting: Text,
  protest: Text,
  confession: Text,
}

pub fn Visitor.bringing(self, route: [Face], is_forged: Bool) -> Customer {
  Customer {
    title: @title,
    year: @year,
    arrival: @arrival,
    words: words_along(route),
    kind: if is_forged {
      :forger(@confession)
    } else {
      :honest(Honest { printed_by: route, parting: @parting, protest: @protest })
    },
  }
}

// Changing the number or the order of these changes every job.
pub const visitors: List<Visitor> = [
  Visitor {
    title: "Mrs Abernethy",
    year: 1952,
    arrival: "Mrs Abernethy has kept her card in a recipe book, under Suet. \"It's the only thing in there that ever turned out as written.\"",
    parting: "\"Just as I remember,\" says Mrs Abernethy. \"Could do with salt.\" She pins up her card and leaves you a bun, which you use as a doorstop.",
    protest: "\"I have been sent back once,\" says Mrs Abernethy, \"and that was a flan.\" She sits down.",
    confession: "\"I altered it to taste,\" Mrs Abernethy admits. She takes the card home to line a tin.",
  },
  Visitor {
    title: "the Reverend Plumb",
    year: 1964,
    arrival: "The Reverend Plumb slides a card out of his hymnal. \"One doesn't hold with it, of course. But I'd put the same question upstairs for years, and she answered for a penny.\"",
    parting: "\"Amen,\" says the Reverend Plumb, before he can stop himself. He pins up his card and asks you not to tell the bishop.",
    protest: "\"I am used to being doubted,\" says the Reverend Plumb, \"but generally on Sundays.\" He settles in to forgive you.",
    confession: "\"I have borne false witness,\" says the Reverend Plumb, \"on the parish duplicator.\" He takes the card away to be sorry over.",
  },
  Visitor {
    title: "Constable Dibb",
    year: 1971,
    arrival: "Constable Dibb produces a card in an evidence bag. \"Handed in as lost property. Nobody claimed it, so after six weeks the future became mine.\"",
    parting: "Constable Dibb takes it all down and has her initial it. He pins up the card and proceeds in a homeward direction.",
    protest: "\"That's obstruction,\" says Constable Dibb, and stands in your doorway to show you how it's done.",
    confession: "\"It's a fair cop,\" says Constable Dibb. He cautions himself, seizes the card, and goes quietly.",
  },
  Visitor {
    title: "Dr Chaudhuri",
    year: 1979,
    arrival: "Dr Chaudhuri holds out a card by its edges. \"Forty years I gave people a prognosis, and hers is the only one I've known to be legible.\"",
    parting: "\"Lovely clear chest,\" says Dr Chaudhuri. She pins up her card and tells you both to come back in six months.",
    protest: "\"I'd like a second opinion,\" says Dr Chaudhuri. She gives it herself, and it's that you're wrong.",
    confession: "\"I doctored it,\" says Dr Chaudhuri. \"It's what I'm trained for.\" She discharges herself, with the card.",
  },
  Visitor {
    title: "the Great Alonzo",
    year: 1958,
    arrival: "The Great Alonzo finds a card behind your ear. It's the four of clubs. He finds two more, and an egg, before he gets to the one he came about.",
    parting: "\"But how is it done?\" whispers the Great Alonzo. He pins up his card and vanishes, by way of the door, at the second attempt.",
    protest: "\"It's the one thing I own without a false bottom,\" says the Great Alonzo. His hat coos at you reproachfully.",
    confession: "\"Is this my card?\" cries the Great Alonzo. \"No. It never is.\" He puts it back up his sleeve and goes for his bus.",
  },
  Visitor {
    title: "Miss Tremlett",
    year: 1949,
    arrival: "Miss Tremlett from the library lays down a card. \"It came back in a book on drains. I've thought of it as mine ever since, in lieu of the fine.\"",
    parting: "Miss Tremlett hears it out with shining eyes, and then shushes the bell. She pins up her card in alphabetical order.",
    protest: "Miss Tremlett looks at you over her glasses until you feel overdue. She isn't going anywhere.",
    confession: "\"It should have been shelved under Fiction,\" Miss Tremlett whispers. She stamps the card WITHDRAWN, and withdraws with it.",
  },
  Visitor {
    title: "Mr Gudgeon",
    year: 1967,
    arrival: "Mr Gudgeon takes a card out of a tin of maggots and wipes it on his hat. \"Only thing I ever caught off that pier. It was bigger at the time.\"",
    parting: "Mr Gudgeon has you photograph him holding the card at arm's length. Then he pins it up, for someone else to catch.",
    protest: "\"I once waited nine days for a dab,\" says Mr Gudgeon. \"It's genuine.\" He unfolds a small stool.",
    confession: "\"The real one got away,\" Mr Gudgeon admits, and shows you how big it was. He puts this one back with the maggots.",
  },
  Visitor {
    title: "Lady Fenwick",
    year: 1951,
    arrival: "Lady Fenwick has her card carried in on a cushion. \"We have had to let the roof go, and the east wing. One does like to keep up the future.\"",
    parting: "\"That will be all,\" Lady Fenwick tells the machine, and blows her nose. She pins up the card herself, having seen it done.",
    protest: "\"A Fenwick has not been shown the door since 1461,\" says Lady Fenwick, \"and we still have the door.\"",
    confession: "\"We sold the original,\" says Lady Fenwick, \"and had it copied, like the Gainsborough.\" She leaves with the card and one of your spoons.",
  },
  Visitor {
    title: "Big Norman",
    year: 1976,
    arrival: "Big Norman comes in sideways, with a card between finger and thumb. \"I had it in my trunks for every bout. You needn't touch it.\"",
    parting: "Big Norman weeps like a burst main. He pins up his card with one thumb, and the pin comes out next door.",
    protest: "\"That's hurtful,\" says Big Norman. He leans on the counter, which submits.",
    confession: "\"It was fixed,\" says Big Norman. \"They all were.\" He throws himself out, card and all.",
  },
  Visitor {
    title: "Mrs Kowalczyk",
    year: 1963,
    arrival: "Mrs Kowalczyk of the Sea View guest house runs a finger along your bench before she puts her card on it. \"I shall need this said by ten. We lock up at ten.\"",
    parting: "Mrs Kowalczyk is so moved that she offers you a second egg, some day. She pins up her card, with a notice about not touching it.",
    protest: "\"There is a sea view,\" says Mrs Kowalczyk, \"and this is a real card.\" She folds her arms for the season.",
    confession: "\"You can't see the sea, either,\" Mrs Kowalczyk confesses. She takes back the card and vacates the room.",
  },
  Visitor {
    title: "Professor Quill",
    year: 1972,
    arrival: "Professor Quill slaps down a card. \"I have proved in three volumes that this means nothing. I'd just like to hear it mean nothing once more.\"",
    parting: "\"Pure coincidence,\" sobs Professor Quill. He pins up his card, and a smaller one below it with the footnotes.",
    protest: "\"I shall be replying to that at length,\" says Professor Quill, and begins.",
    confession: "\"I may have improved the data,\" says Professor Quill. He retracts the card, and leaves to accept a chair somewhere.",
  },
  Visitor {
    title: "Mr Sowerby",
    year: 1955,
    arrival: "Mr Sowerby the undertaker bears in a card at shoulder height. \"In my line we seldom hear about what's next. I've always treasured it.\"",
    parting: "\"She looks so lifelike,\" says Mr Sowerby. He pins up his card, and leaves at what for him is a skip.",
    protest: "\"No hurry,\" says Mr Sowerby. \"Everyone comes round to me in the end.\" He seems to be guessing your height.",
    confession: "\"I only touched it up a little, for the viewing,\" says Mr Sowerby. He draws a handkerchief over the card and bears it away.",
  },
  Visitor {
    title: "Dolly Marchetti",
    year: 1960,
    arrival: "Dolly Marchetti leaves her ice cream van chiming outside, and peels a card off the back of a wafer box. \"Quick as you like, love. I'm melting.\"",
    parting: "Dolly Marchetti presses her card to the wall, where it needs no pin. You hear Greensleeves go through a red light.",
    protest: "\"That's real, that is,\" says Dolly Marchetti, \"which is more than I'd say for the vanilla.\" She turns the chimes up.",
    confession: "\"All right, it's fortune flavor,\" says Dolly Marchetti. \"Contains no actual fortune.\" She drives off with it.",
  },
  Visitor {
    title: "Major Blount",
    year: 1947,
    arrival: "Major Blount unbuttons a breast pocket. \"This card would have stopped a bullet, had there been any. I was in Stationery.\"",
    parting: "Major Blount stands to attention until the bell. He pins up his card, and has you sign for the pin.",
    protest: "\"I have never retreated,\" says Major Blount. \"I was never sent the form.\" He digs in by the umbrella stand.",
    confession: "\"Disinformation,\" barks Major Blount. \"Well spotted.\" He falls back with the card to a prepared position in the Red Lion.",
  },
  Visitor {
    title: "Nurse Adeyemi",
    year: 1981,
    arrival: "Nurse Adeyemi props her bicycle against the counter and hands you a card. \"Two thousand babies, and this is the only thing I ever got to keep. Support the head.\"",
    parting: "\"There,\" says Nurse Adeyemi. \"All that fuss.\" She pins up her card with a safety pin, and tells the machine to rest.",
    protest: "\"I've been told to get out by experts,\" says Nurse Adeyemi, rolling up her sleeves. \"Now breathe, and try again.\"",
    confession: "\"Well, it isn't hers,\" says Nurse Adeyemi. \"I did wonder if you'd notice the ears.\" She wheels the card away in her basket.",
  },
  Visitor {
    title: "Mr Finch",
    year: 1968,
    arrival: "Mr Finch has been at the counter for some time, it turns out. \"It's only that nobody else has ever said so much to me,\" he says, and holds out a card.",
    parting: "\"Hooray,\" says Mr Finch, and apologizes for the outburst. He pins up his card partly behind the calendar.",
    protest: "\"I'm afraid I shan't go,\" says Mr Finch. He has never said that before, and has to hold on to the counter.",
    confession: "\"I made it myself,\" says Mr Finch. \"And you noticed!\" He takes the card and goes out, glowing.",
  },
  Visitor {
    title: "Bunty Carstairs",
    year: 1954,
    arrival: "Bunty Carstairs drips in from her morning swim, and takes a card out of her bathing cap. \"It's been to France and back. We didn't stop. It looked shut.\"",
    parting: "\"Bracing!\" shouts Bunty Carstairs. She pins up her card to dry, and you hear a distant splash.",
    protest: "\"Rot!\" says Bunty Carstairs. \"I've had better arguments from jellyfish.\" A puddle forms where she means to stay.",
    confession: "\"It's a fake,\" says Bunty Carstairs, \"and for the middle bit I took the ferry.\" She tucks it in her cap and wades off.",
  },
  Visitor {
    title: "Mr Yamada",
    year: 1984,
    arrival: "Mr Yamada the piano tuner sets down a card, and winces at your door hinge. \"I forget what I thought of the fortune. But the bell was a perfect B flat.\"",
    parting: "Mr Yamada listens until the bell has quite died away. He pins up his card, and gives the pin a quarter turn.",
    protest: "\"That was a little sharp,\" says Mr Yamada. \"The card is true. Again, please, from the top.\"",
    confession: "\"I did it by ear,\" Mr Yamada admits. He takes the card and leaves, getting gradually softer.",
  },
  Visitor {
    title: "Granny Hobb",
    year: 1946,
    arrival: "Granny Hobb, who reads tea leaves, comes in with a shawl over her face. \"You never saw me. A person can't do her own, that's all. It's like haircuts.\"",
    parting: "\"I knew she'd say that,\" says Granny Hobb. She pins up her card, glances into your mug, and pats your hand.",
    protest: "\"You're going to change your mind,\" says Granny Hobb. \"That one's free.\"",
    confession: "\"I foresaw that you'd catch me,\" says Granny Hobb, \"but I'd already bought the ink.\" The card goes back under the shawl.",
  },
  Visitor {
    title: "Mr Pocock",
    year: 1973,
    arrival: "Mr Pocock, late of the railways, apologizes for the delay and presents a card. \"It hasn't come true yet, but it is expected.\"",
    parting: "Mr Pocock checks the bell against his watch, and is shaken to find it on time. He clips his card, pins it up and departs.",
    protest: "\"This card is valid by any permitted route,\" says Mr Pocock. He will be held here until further notice.",
    confession: "\"It's a replacement service,\" Mr Pocock admits. He regrets any inconvenience, and takes the card away by bus.",
  },
  Visitor {
    title: "Vera Lux",
    year: 1957,
    arrival: "Vera Lux makes an entrance, doesn't care for it, and makes another. \"My best notice, darling,\" she says, of the card. \"It didn't mention the singing.\"",
    parting: "Vera Lux takes the machine's bow, and two more. She signs her card, and pins it where the light is kind.",
    protest: "\"I stayed on at Glasgow, darling, and they threw rivets,\" says Vera Lux. \"Every word of it is real.\"",
    confession: "\"I had the part built up a little,\" says Vera Lux. She clasps the card to her heart and exits into the broom cupboard, and later the street.",
  },
  Visitor {
    title: "Old Tregear",
    year: 1950,
    arrival: "Old Tregear from the lighthouse walks twice round the shop before he reaches the counter. \"Only reading matter I had for thirty years. I'd like to know how it's pronounced.\"",
    parting: "\"So that's how it goes,\" says Old Tregear. He pins up his card and beams at you, once every ten seconds.",
    protest: "\"I've had the whole Atlantic try to shift me,\" says Old Tregear, \"and it had a better case.\"",
    confession: "\"The nights were long, and I had a pen,\" says Old Tregear. He takes the card and spirals out.",
  },
  Visitor {
    title: "Mrs Oyelaran",
    year: 1986,
    arrival: "Mrs Oyelaran from the tax office has her card in a folder, with the receipt for the penny. \"I declared it as an expectation. Now they want to see it working.\"",
    parting: "Mrs Oyelaran finds nothing to query, and has to sit down for a moment. She pins up her card and asks you to keep it for seven years.",
    protest: "\"I shall appeal,\" says Mrs Oyelaran. \"Meanwhile, is that iron used wholly for business?\"",
    confession: "\"I'd call it avoidance rather than forgery,\" says Mrs Oyelaran. She writes the card off, and carries it forward to the door.",
  },
  Visitor {
    title: "young Kevin",
    year: 1965,
    arrival: "A boy called Kevin reaches a card up to the counter. \"Grandad left my sister the house and me his future. He said it was hardly used.\"",
    parting: "\"Is that it?\" says Kevin, and then, \"Do it again.\" He pins up the card as high as he can, which is under the bench.",
    protest: "\"It is so real,\" says Kevin, and starts holding his breath. He is the school champion.",
    confession: "\"I did it with a potato,\" says Kevin. He takes the card back, and goes to try it on the museum.",
  },
  Visitor {
    title: "Mr Haverstock",
    year: 1978,
    arrival: "Mr Haverstock, who used to do the weather, comes in soaked and without a coat. \"She never said 'scattered' or 'in places',\" he says, wringing out a card. \"Such nerve.\"",
    parting: "Mr Haverstock brightens from the west, with a little moisture at first. He pins up his card and clears by evening.",
    protest: "\"This card is one hundred per cent,\" says Mr Haverstock, who has never gone above sixty. He looks set to persist.",
    confession: "\"There was always a slight chance of forgery,\" says Mr Haverstock. He drifts off eastward with the card.",
  },
  Visitor {
    title: "Sister Bernard",
    year: 1959,
    arrival: "Sister Bernard draws a card from a very deep sleeve. \"We were to give up all our worldly goods. I took the view that this was otherworldly.\"",
    parting: "Sister Bernard lets out a whistle that she's been saving since the novitiate. She pins up her card and glides off.",
    protest: "\"I shall pray for your eyesight,\" says Sister Bernard. She does it here, aloud.",
    confession: "\"I illuminated it myself,\" says Sister Bernard. \"At last, something to confess.\" She hurries off with it, delighted.",
  },
  Visitor {
    title: "Mr Baptiste",
    year: 1970,
    arrival: "Mr Baptiste the barber takes a card from the corner of his mirror. \"All these years I've only seen it backwards. I'm told it's even better the other way.\"",
    parting: "Mr Baptiste pins up his card, and holds a mirror so that the machine can see the back of it. \"Lovely,\" he says.",
    protest: "\"Hold still and look again,\" says Mr Baptiste, turning your head toward the card with two fingers.",
    confession: "\"It's a piece,\" Mr Baptiste murmurs. \"Most people can't see the join.\" He takes the card and leaves, holding down his hair.",
  },
  Visitor {
    title: "Miss Garrity",
    year: 1975,
    arrival: "Miss Garrity the driving examiner stops at the counter, promptly and under control. \"When I tap this card, I should like the machine to say it.\"",
    parting: "\"I'm pleased to tell you that she's passed,\" says Miss Garrity, who has to read it off a sheet. She pins up her card, signals, and pulls out.",
    protest: "\"Failure to make proper observations,\" says Miss Garrity, and marks her clipboard. She remains parked.",
    confession: "\"I never passed my own test, either,\" says Miss Garrity. She picks up the forgery and reverses into the hatstand.",
  },
  Visitor {
    title: "Mr Entwistle",
    year: 1962,
    arrival: "Mr Entwistle wheels in a marrow with a card on top. \"I read it to her every night, and look. But I can't do the voice.\"",
    parting: "Mr Entwistle measures the marrow, and nods. He pins up the card, and only just gets her back through the door.",
    protest: "\"Not in front of the marrow,\" says Mr Entwistle. \"That card's home grown.\" He appears to be taking root.",
    confession: "\"It's two cards grafted,\" mutters Mr Entwistle, \"and she's full of lead shot.\" He wheels them both away.",
  },
  Visitor {
    title: "Mrs Delacroix",
    year: 1966,
    arrival: "Mrs Delacroix finds her card among five marriage certificates. \"I've tried it on every one of them, and it hasn't fitted yet. Perhaps I misheard.\"",
    parting: "\"Oh, it meant Gerald,\" says Mrs Delacroix. She pins up her card and asks to use your telephone.",
    protest: "\"People don't leave me, dear, and I don't leave them,\" says Mrs Delacroix. \"Not without the house.\"",
    confession: "\"I've been untrue,\" sighs Mrs Delacroix, with the ease of long practice. She gets custody of the card.",
  },
  Visitor {
    title: "Postman Iqbal",
    year: 1982,
    arrival: "Postman Iqbal knocks, and is halfway through a note to say that you were out. \"It's my own, this one,\" he says of the card. \"Only thing I never had to hand over.\"",
    parting: "\"First class,\" says Postman Iqbal. He pins up his card, and leaves a rubber band on your step.",
    protest: "\"It's correctly addressed and it's paid for,\" says Postman Iqbal. \"I've stood up to spaniels, you know.\"",
    confession: "\"I steamed it open and changed a bit,\" says Postman Iqbal. He returns the card to sender, and takes him home.",
  },
  Visitor {
    title: "Mr Codling",
    year: 1953,
    arrival: "Mr Codling, the Punch and Judy man, sinks out of sight below the counter. A crocodile comes up with a card in its jaws. \"It's for a friend,\" says a voice.",
    parting: "\"That's the way to do it,\" says Mr Codling softly, in his own voice. The crocodile pins up the card.",
    protest: "\"Oh no it isn't,\" says Mr Codling, and he can keep this up all afternoon.",
    confession: "\"The crocodile forged it,\" says Mr Codling, \"but I had a hand in him.\" They leave with the card, not speaking.",
  },
]

test "no name or line is used twice" {
  texts = visitors.flat_map(visitor => [
    visitor.title,
    visitor.arrival,
    visitor.parting,
    visitor.protest,
    visitor.confession,
  ])
  expect Set.of(texts).size == 5 * visitors.size
}

test "a forger arrives just as an honest customer does" (route: List<Face>) {
  for visitor in visitors {
    honest = visitor.bringing(route, is_forged: false)
    expect visitor.bringing(route, is_forged: true)
      == Customer { ..honest, kind: :forger(visitor.confession) }
  }
}
