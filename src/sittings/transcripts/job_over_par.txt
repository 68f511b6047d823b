RESOLDER THE FORTUNE MACHINE

Job 9999. Par is 13.

Madame Voltana is back on your workbench, and seven customers are on their
way. Each solder that moves a wire costs 1 point, and low is good. Par is
the fewest solders that restore all the honest cards at once, by any routes.

Beware of forgers. One or two of the cards can't be restored together with
those that are pinned up, however you wire her. Type refuse to turn a forger
away, but refusing an honest customer costs 3 points.

Professor Quill slaps down a card. "I have proved in three volumes that this
means nothing. I'd just like to hear it mean nothing once more."

    +------------------------------------------------+
    : WHEN THE LAMPS ARE LIT YOU WILL MEET A TALL    :
    : GOAT                                           :
    :                           Madame Voltana, 1972 :
    +------------------------------------------------+

Card 1, for Professor Quill: 5 of 11 words
  | WHEN THE LAMPS ARE LIT  *clunk*
    A3
The next drum has nothing that fits. Still to say: YOU WILL MEET A TALL GOAT

Her gauge quivers.
  | ANCHOR  I FEAR  *ding*
    I1      F3

Type listen to hear a fortune, and probe B to see where that drum's wires
lead. A command such as solder B1 D moves a wire. There's also help.

"I shall be replying to that at length," says Professor Quill, and begins.
(That costs 3 points.)

"I shall be replying to that at length," says Professor Quill, and begins.
(That costs 3 points.)

A curl of smoke. The wire from A2 now runs to B, the Boot. (Before: loose.)

Her gauge quivers.
  | ANCHOR  I FEAR  *ding*
    I1      F3

A curl of smoke. The wire from A3 now runs to B, the Boot. (Before: A, the
Anchor.)

Card 1, for Professor Quill: 9 of 11 words
  | WHEN THE LAMPS ARE LIT  YOU WILL MEET  A   *clunk*
    A3                      B1             C1
The next drum has nothing that fits. Still to say: TALL GOAT

Her gauge quivers.
  | CROWN  *fzzt*
    I3

A curl of smoke. The wire from A4 now runs to C, the Crown. (Before: D, the
Duck.)

Her gauge quivers.
  | CROWN  *fzzt*
    I3

A curl of smoke. The wire from B4 now runs to J, the Jug. (Before: H, the
Heart.)

Her gauge quivers.
  | CROWN  *fzzt*
    I3

A curl of smoke. The wire from C1 now runs to D, the Duck. (Before: C, the
Crown.)

Card 1, for Professor Quill: 10 of 11 words
  | WHEN THE LAMPS ARE LIT  YOU WILL MEET  A   TALL  *clunk*
    A3                      B1             C1  D2
The next drum has nothing that fits. Still to say: GOAT

Her gauge quivers.
  | DUCK  I FEAR  *ding*
    I4    F3

A curl of smoke. The wire from C3 now runs to D, the Duck. (Before: H, the
Heart.)

Her gauge quivers.
  | DUCK  I FEAR  *ding*
    I4    F3

A curl of smoke. The wire from D2 now runs to I, the Inkwell. (Before: D,
the Duck.)

Card 1, for Professor Quill: RESTORED
  | WHEN THE LAMPS ARE LIT  YOU WILL MEET  A   TALL  GOAT  *ding*
    A3                      B1             C1  D2    I7

"Pure coincidence," sobs Professor Quill. He pins up his card, and a smaller
one below it with the footnotes.

She creaks into a bow.
  | THANK YOU  MY  TALL  HEART  IN A HAT  *ding*
    H1         C3  D2    I8     F5

Granny Hobb, who reads tea leaves, comes in with a shawl over her face. "You
never saw me. A person can't do her own, that's all. It's like haircuts."

    +------------------------------------------------+
    : BEFORE THE FROST YOU WILL MEET A PATIENT       :
    : FRIEND                                         :
    :                           Madame Voltana, 1946 :
    +------------------------------------------------+

Card 2, for Granny Hobb: 8 of 9 words
  | BEFORE THE FROST  YOU WILL MEET  A   PATIENT  *fzzt*
    A2                B1             C1  D3
The current goes nowhere. Still to say: FRIEND

Her gauge quivers.
  | DUCK  I FEAR  *ding*
    I4    F3

A curl of smoke. The wire from D3 now runs to E, the Eye. (Before: loose.)

Card 2, for Granny Hobb: RESTORED
  | BEFORE THE FROST  YOU WILL MEET  A   PATIENT  FRIEND  *ding*
    A2                B1             C1  D3       E4

"I knew she'd say that," says Granny Hobb. She pins up her card, glances
into your mug, and pats your hand.

She creaks into a bow.
  | BLESS YOU  MY  PATIENT  STRANGER  STRANGER  SAILOR  AT LAST  *ding*
    H2         C3  D3       E1        E1        E2      F2

Dr Chaudhuri holds out a card by its edges. "Forty years I gave people a
prognosis, and hers is the only one I've known to be legible."

    +------------------------------------------------+
    : WHEN THE LAMPS ARE LIT YOU WILL OUTLIVE YOUR   :
    : LONG LOST FRIEND AT LAST                       :
    :                           Madame Voltana, 1979 :
    +------------------------------------------------+

Card 3, for Dr Chaudhuri: 12 of 14 words
  | WHEN THE LAMPS ARE LIT  YOU WILL OUTLIVE  YOUR  LONG LOST  FRIEND
    A3                      B5                C2    D4         E4
  | *ding*
The bell rings too soon. Still to say: AT LAST

Her gauge quivers.
  | GOAT  *ding*
    I7

"I doctored it," says Dr Chaudhuri. "It's what I'm trained for." She
discharges herself, with the card.

Major Blount unbuttons a breast pocket. "This card would have stopped a
bullet, had there been any. I was in Stationery."

    +------------------------------------------------+
    : NEVER TRUST MY PATIENT EYE AT LAST             :
    :                           Madame Voltana, 1947 :
    +------------------------------------------------+

Card 4, for Major Blount: 4 of 7 words
  | NEVER TRUST  MY  PATIENT  *clunk*
    A4           C3  D3
The next drum has nothing that fits. Still to say: EYE AT LAST

"Disinformation," barks Major Blount. "Well spotted." He falls back with the
card to a prepared position in the Red Lion.

Lady Fenwick has her card carried in on a cushion. "We have had to let the
roof go, and the east wing. One does like to keep up the future."

    +------------------------------------------------+
    : NEVER TRUST MY POOR BOOT AT LAST               :
    :                           Madame Voltana, 1951 :
    +------------------------------------------------+

Card 5, for Lady Fenwick: 4 of 7 words
  | NEVER TRUST  MY  POOR  *fzzt*
    A4           C3  D5
The current goes nowhere. Still to say: BOOT AT LAST

A curl of smoke. The wire from D5 now runs to I, the Inkwell. (Before:
loose.)

Card 5, for Lady Fenwick: 5 of 7 words
  | NEVER TRUST  MY  POOR  BOOT  *fzzt*
    A4           C3  D5    I2
The current goes nowhere. Still to say: AT LAST

Her gauge quivers.
  | INKWELL  I FEAR  *ding*
    I9       F3

A curl of smoke. The wire from F1 now runs to the bell. (Before: F, the
Fiddle.)

Her gauge quivers.
  | INKWELL  I FEAR  *ding*
    I9       F3

A curl of smoke. The wire from I2 now runs to F, the Fiddle. (Before:
loose.)

Card 5, for Lady Fenwick: RESTORED
  | NEVER TRUST  MY  POOR  BOOT  AT LAST  *ding*
    A4           C3  D5    I2    F2

"That will be all," Lady Fenwick tells the machine, and blows her nose. She
pins up the card herself, having seen it done.

She creaks into a bow.
  | BLESS YOU  MY  VERY  PATIENT  FRIEND  *ding*
    H2         C3  D1    D3       E4

Nurse Adeyemi props her bicycle against the counter and hands you a card.
"Two thousand babies, and this is the only thing I ever got to keep. Support
the head."

    +------------------------------------------------+
    : WHEN THE LAMPS ARE LIT YOU WILL FIND YOUR FEET :
    : AT LAST                                        :
    :                           Madame Voltana, 1981 :
    +------------------------------------------------+

Card 6, for Nurse Adeyemi: 10 of 12 words
  | WHEN THE LAMPS ARE LIT  YOU WILL  FIND YOUR FEET  *clunk*
    A3                      B4        J1
The next drum has nothing that fits. Still to say: AT LAST

Her gauge quivers.
  | JUG  I FEAR  *ding*
    I10  F3

A curl of smoke. The wire from J1 now runs to F, the Fiddle. (Before: C, the
Crown.)

Card 6, for Nurse Adeyemi: RESTORED
  | WHEN THE LAMPS ARE LIT  YOU WILL  FIND YOUR FEET  AT LAST  *ding*
    A3                      B4        J1              F2

"There," says Nurse Adeyemi. "All that fuss." She pins up her card with a
safety pin, and tells the machine to rest.

She creaks into a bow.
  | YOU HAVE MENDED  THE WIRES ARE CROSSED IN  MY  VERY  RUSTY  HEART
    H3               G2                        C3  D1    D7     I8
  | AT LAST  *ding*
    F2

The Great Alonzo finds a card behind your ear. It's the four of clubs. He
finds two more, and an egg, before he gets to the one he came about.

    +------------------------------------------------+
    : BEFORE THE FROST YOU WILL LAUGH AGAIN BY THE   :
    : SEA                                            :
    :                           Madame Voltana, 1958 :
    +------------------------------------------------+

Card 7, for the Great Alonzo: 7 of 10 words
  | BEFORE THE FROST  YOU WILL  LAUGH AGAIN  *clunk*
    A2                B4        J4
The next drum has nothing that fits. Still to say: BY THE SEA

Her gauge quivers.
  | JUG  I FEAR  *ding*
    I10  F3

A curl of smoke. The wire from J4 now runs to F, the Fiddle. (Before: J, the
Jug.)

Card 7, for the Great Alonzo: RESTORED
  | BEFORE THE FROST  YOU WILL  LAUGH AGAIN  BY THE SEA  *ding*
    A2                B4        J4           F1

"But how is it done?" whispers the Great Alonzo. He pins up his card and
vanishes, by way of the door, at the second attempt.

She creaks into a bow.
  | THANK YOU  MY  VERY  VERY  VERY  PATIENT  FRIEND  *ding*
    H1         C3  D1    D1    D1    D3       E4

JOB 9999 DONE. Score 19, par 13.

That's some way over par. She works beautifully, and weighs a little more
than she did. The score is final, so tinker as you like, or type quit.

Her gauge quivers.
  | GOAT  *ding*
    I7

Score 19, par 13.

She creaks into a bow.
  | THANK YOU  MY  VERY  VERY  VERY  PATIENT  FRIEND  *ding*
    H1         C3  D1    D1    D1    D3       E4

You put down the iron and draw the dust sheet over her.

