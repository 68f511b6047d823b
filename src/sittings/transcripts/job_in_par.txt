RESOLDER THE FORTUNE MACHINE

Job 6. Par is 16.

Madame Voltana is back on your workbench, and seven customers are on their
way. Each solder that moves a wire costs 1 point, and low is good. Par is
the fewest solders that restore all the honest cards at once, by any routes.

Beware of forgers. One or two of the cards can't be restored together with
those that are pinned up, however you wire her. Type refuse to turn a forger
away, but refusing an honest customer costs 3 points.

The Great Alonzo finds a card behind your ear. It's the four of clubs. He
finds two more, and an egg, before he gets to the one he came about.

    +------------------------------------------------+
    : SOON YOU WILL GROW OLD I FEAR                  :
    :                           Madame Voltana, 1958 :
    +------------------------------------------------+

Card 1, for the Great Alonzo: 1 of 7 words
  | SOON  *clunk*
    A1
The next drum has nothing that fits. Still to say: YOU WILL GROW OLD I FEAR

Her gauge quivers.
  | THE WIRES ARE CROSSED IN  MY  MY  A   *fzzt*
    G2                        C3  C3  C1

Type listen to hear a fortune, and probe B to see where that drum's wires
lead. A command such as solder B1 D moves a wire. There's also help.

A curl of smoke. The wire from A1 now runs to B, the Boot. (Before: J, the
Jug.)

Card 1, for the Great Alonzo: 3 of 7 words
  | SOON  YOU WILL  *fzzt*
    A1    B4
The current goes nowhere. Still to say: GROW OLD I FEAR

Her gauge quivers.
  | SOMETHING IS LOOSE IN  YOU WILL OUTLIVE  MY  YOUR  RUSTY  BOOT  I FEAR
    G1                     B5                C3  C2    D7     I2    F3
  | *fzzt*

A curl of smoke. The wire from A2 now runs to B, the Boot. (Before: A, the
Anchor.)

Her gauge quivers.
  | SOMETHING IS LOOSE IN  YOU WILL MEET  YOU WILL FIND  MY  THE MAYOR'S
    G1                     B1             B2             C3  C4
  | BLESS YOU  THE MAYOR'S  BLESS YOU  THE MAYOR'S  AND I WILL BE HERE
    H2         C4           H2         C4           H4
  | *ding*

A curl of smoke. The wire from B1 now runs to C, the Crown. (Before: B, the
Boot.)

Her gauge quivers.
  | SOMETHING IS LOOSE IN  YOU WILL DANCE WITH  MY  THE MAYOR'S  THANK YOU
    G1                     B3                   C3  C4           H1
  | THE MAYOR'S  YOU HAVE MENDED  YOUR  RUSTY  BOOT  I FEAR  *fzzt*
    C4           H3               C2    D7     I2    F3

A curl of smoke. The wire from B4 now runs to J, the Jug. (Before: loose.)

Card 1, for the Great Alonzo: 5 of 7 words
  | SOON  YOU WILL  GROW OLD  *clunk*
    A1    B4        J3
The next drum has nothing that fits. Still to say: I FEAR

Her gauge quivers.
  | I GO ROUND AND ROUND IN  MY  MY  MY  A   *fzzt*
    G3                       C3  C3  C3  C1

A curl of smoke. The wire from C3 now runs to D, the Duck. (Before: C, the
Crown.)

Her gauge quivers.
  | I GO ROUND AND ROUND IN  MY  RUSTY  JUG  HEART  I FEAR  *fzzt*
    G3                       C3  D7     I10  I8     F3

A curl of smoke. The wire from C4 now runs to I, the Inkwell. (Before: H,
the Heart.)

Her gauge quivers.
  | I GO ROUND AND ROUND IN  MY  RUSTY  JUG  DUCK  I FEAR  *fzzt*
    G3                       C3  D7     I10  I4    F3

A curl of smoke. The wire from D5 now runs to I, the Inkwell. (Before:
loose.)

Her gauge quivers.
  | I GO ROUND AND ROUND IN  MY  RUSTY  JUG  ANCHOR  I FEAR  *fzzt*
    G3                       C3  D7     I10  I1      F3

A curl of smoke. The wire from D6 now runs to I, the Inkwell. (Before:
loose.)

Her gauge quivers.
  | I GO ROUND AND ROUND IN  MY  RUSTY  JUG  INKWELL  I FEAR  *fzzt*
    G3                       C3  D7     I10  I9       F3

A curl of smoke. The wire from F1 now runs to the bell. (Before: F, the
Fiddle.)

Her gauge quivers.
  | I GO ROUND AND ROUND IN  MY  POOR  JUG  FIDDLE  YOU WILL DANCE WITH  MY
    G3                       C3  D5    I10  I6      B3                   C3
  | GOLDEN  EYE  I FEAR  *fzzt*
    D6      I5   F3

A curl of smoke. The wire from F3 now runs to the bell. (Before: loose.)

Her gauge quivers.
  | I GO ROUND AND ROUND IN  MY  POOR  JUG  GOAT  I FEAR  *ding*
    G3                       C3  D5    I10  I7    F3

A curl of smoke. The wire from F4 now runs to B, the Boot. (Before: loose.)

Her gauge quivers.
  | I GO ROUND AND ROUND IN  MY  POOR  JUG  CROWN  SAILOR  I FEAR  *ding*
    G3                       C3  D5    I10  I3     E2      F3

A curl of smoke. The wire from F5 now runs to the bell. (Before: F, the
Fiddle.)

Her gauge quivers.
  | I GO ROUND AND ROUND IN  MY  RUSTY  JUG  INKWELL  I FEAR  *ding*
    G3                       C3  D7     I10  I9       F3

A curl of smoke. The wire from I3 now runs to F, the Fiddle. (Before: E, the
Eye.)

Her gauge quivers.
  | I GO ROUND AND ROUND IN  MY  RUSTY  JUG  INKWELL  I FEAR  *ding*
    G3                       C3  D7     I10  I9       F3

A curl of smoke. The wire from I6 now runs to F, the Fiddle. (Before: B, the
Boot.)

Her gauge quivers.
  | I GO ROUND AND ROUND IN  MY  RUSTY  JUG  BOOT  I FEAR  *ding*
    G3                       C3  D7     I10  I2    F3

A curl of smoke. The wire from J3 now runs to F, the Fiddle. (Before: J, the
Jug.)

Card 1, for the Great Alonzo: RESTORED
  | SOON  YOU WILL  GROW OLD  I FEAR  *ding*
    A1    B4        J3        F3

"But how is it done?" whispers the Great Alonzo. He pins up his card and
vanishes, by way of the door, at the second attempt.

She creaks into a bow.
  | THANK YOU  MY  TALL  STRANGER  IN A HAT  *ding*
    H1         C3  D2    E1        F5

Mr Gudgeon takes a card out of a tin of maggots and wipes it on his hat.
"Only thing I ever caught off that pier. It was bigger at the time."

    +------------------------------------------------+
    : WHEN THE LAMPS ARE LIT YOU WILL GROW OLD AND I :
    : WILL BE HERE                                   :
    :                           Madame Voltana, 1967 :
    +------------------------------------------------+

Card 2, for Mr Gudgeon: 10 of 14 words
  | WHEN THE LAMPS ARE LIT  YOU WILL  GROW OLD  AND  *clunk*
    A3                      B4        J3        F4
The next drum has nothing that fits. Still to say: I WILL BE HERE

Her gauge quivers.
  | SOMETHING IS LOOSE IN  YOU WILL MEET  MY  RUSTY  CROWN  I FEAR  *ding*
    G1                     B1             C3  D7     I3     F3

"The real one got away," Mr Gudgeon admits, and shows you how big it was. He
puts this one back with the maggots.

Dr Chaudhuri holds out a card by its edges. "Forty years I gave people a
prognosis, and hers is the only one I've known to be legible."

    +------------------------------------------------+
    : SOON YOU WILL MEET MY GOLDEN FIDDLE I FEAR     :
    :                           Madame Voltana, 1979 :
    +------------------------------------------------+

Card 3, for Dr Chaudhuri: RESTORED
  | SOON  YOU WILL MEET  MY  GOLDEN  FIDDLE  I FEAR  *ding*
    A1    B1             C3  D6      I6      F3

"Lovely clear chest," says Dr Chaudhuri. She pins up her card and tells you
both to come back in six months.

She creaks into a bow.
  | THANK YOU  MY  PATIENT  FRIEND  *ding*
    H1         C3  D3       E4

Mrs Abernethy has kept her card in a recipe book, under Suet. "It's the only
thing in there that ever turned out as written."

    +------------------------------------------------+
    : BEFORE THE FROST YOU WILL MEET THE MAYOR'S     :
    : ANCHOR IN A HAT                                :
    :                           Madame Voltana, 1952 :
    +------------------------------------------------+

Card 4, for Mrs Abernethy: RESTORED
  | BEFORE THE FROST  YOU WILL MEET  THE MAYOR'S  ANCHOR  IN A HAT  *ding*
    A2                B1             C4           I1      F5

"Just as I remember," says Mrs Abernethy. "Could do with salt." She pins up
her card and leaves you a bun, which you use as a doorstop.

She creaks into a bow.
  | YOU HAVE MENDED  MY  POOR  HEART  AT LAST  *ding*
    H3               C3  D5    I8     F2

Mr Baptiste the barber takes a card from the corner of his mirror. "All
these years I've only seen it backwards. I'm told it's even better the other
way."

    +------------------------------------------------+
    : BEFORE THE FROST YOU WILL LAUGH AGAIN IN A HAT :
    :                           Madame Voltana, 1970 :
    +------------------------------------------------+

Card 5, for Mr Baptiste: 7 of 10 words
  | BEFORE THE FROST  YOU WILL  LAUGH AGAIN  *fzzt*
    A2                B4        J4
The current goes nowhere. Still to say: IN A HAT

A curl of smoke. The wire from J4 now runs to F, the Fiddle. (Before:
loose.)

Card 5, for Mr Baptiste: RESTORED
  | BEFORE THE FROST  YOU WILL  LAUGH AGAIN  IN A HAT  *ding*
    A2                B4        J4           F5

Mr Baptiste pins up his card, and holds a mirror so that the machine can see
the back of it. "Lovely," he says.

She creaks into a bow.
  | BLESS YOU  MY  VERY  PATIENT  FRIEND  *ding*
    H2         C3  D1    D3       E4

Postman Iqbal knocks, and is halfway through a note to say that you were
out. "It's my own, this one," he says of the card. "Only thing I never had
to hand over."

    +------------------------------------------------+
    : NEVER TRUST MY INKWELL BY THE SEA              :
    :                           Madame Voltana, 1982 :
    +------------------------------------------------+

Card 6, for Postman Iqbal: 3 of 7 words
  | NEVER TRUST  MY  *clunk*
    A4           C3
The next drum has nothing that fits. Still to say: INKWELL BY THE SEA

Her gauge quivers.
  | SOMETHING IS LOOSE IN  YOU WILL DANCE WITH  MY  RUSTY  CROWN  I FEAR
    G1                     B3                   C3  D7     I3     F3
  | *ding*

"I steamed it open and changed a bit," says Postman Iqbal. He returns the
card to sender, and takes him home.

Miss Tremlett from the library lays down a card. "It came back in a book on
drains. I've thought of it as mine ever since, in lieu of the fine."

    +------------------------------------------------+
    : BEFORE THE FROST YOU WILL MEET MY POOR CROWN   :
    : AND YOU WILL GROW OLD BY THE SEA               :
    :                           Madame Voltana, 1949 :
    +------------------------------------------------+

Card 7, for Miss Tremlett: RESTORED
  | BEFORE THE FROST  YOU WILL MEET  MY  POOR  CROWN  AND  YOU WILL
    A2                B1             C3  D5    I3     F4   B4
  | GROW OLD  BY THE SEA  *ding*
    J3        F1

Miss Tremlett hears it out with shining eyes, and then shushes the bell. She
pins up her card in alphabetical order.

She creaks into a bow.
  | THANK YOU  MY  VERY  VERY  VERY  PATIENT  FRIEND  *ding*
    H1         C3  D1    D1    D1    D3       E4

JOB 6 DONE. Score 16, par 16.

That's par, and it can't be done in less. She'd like it known that she saw
this coming. The score is final, so tinker as you like, or type quit.

Card 1, for the Great Alonzo: RESTORED
  | SOON  YOU WILL  GROW OLD  I FEAR  *ding*
    A1    B4        J3        F3

Card 3, for Dr Chaudhuri: RESTORED
  | SOON  YOU WILL MEET  MY  GOLDEN  FIDDLE  I FEAR  *ding*
    A1    B1             C3  D6      I6      F3

Card 4, for Mrs Abernethy: RESTORED
  | BEFORE THE FROST  YOU WILL MEET  THE MAYOR'S  ANCHOR  IN A HAT  *ding*
    A2                B1             C4           I1      F5

Card 5, for Mr Baptiste: RESTORED
  | BEFORE THE FROST  YOU WILL  LAUGH AGAIN  IN A HAT  *ding*
    A2                B4        J4           F5

Card 7, for Miss Tremlett: RESTORED
  | BEFORE THE FROST  YOU WILL MEET  MY  POOR  CROWN  AND  YOU WILL
    A2                B1             C3  D5    I3     F4   B4
  | GROW OLD  BY THE SEA  *ding*
    J3        F1

A curl of smoke. The wire from A1 now runs to J, the Jug. (Before: B, the
Boot.)

A pin drops. That has spoiled the card of the Great Alonzo, and nobody will
leave happy until it's put right.

Card 1, for the Great Alonzo: 1 of 7 words
  | SOON  *clunk*
    A1
The next drum has nothing that fits. Still to say: YOU WILL GROW OLD I FEAR

A pin drops. That has spoiled the card of Dr Chaudhuri, and nobody will
leave happy until it's put right.

Card 3, for Dr Chaudhuri: 1 of 9 words
  | SOON  *clunk*
    A1
The next drum has nothing that fits. Still to say: YOU WILL MEET MY GOLDEN
FIDDLE I FEAR

Her gauge quivers.
  | THE WIRES ARE CROSSED IN  MY  POOR  ANCHOR  I FEAR  *ding*
    G2                        C3  D5    I1      F3

There's nobody at the counter.

A curl of smoke. The wire from A1 now runs to B, the Boot. (Before: J, the
Jug.)

Card 1, for the Great Alonzo: RESTORED
  | SOON  YOU WILL  GROW OLD  I FEAR  *ding*
    A1    B4        J3        F3

Card 3, for Dr Chaudhuri: RESTORED
  | SOON  YOU WILL MEET  MY  GOLDEN  FIDDLE  I FEAR  *ding*
    A1    B1             C3  D6      I6      F3

Her gauge quivers.
  | SOMETHING IS LOOSE IN  YOU WILL MEET  MY  RUSTY  CROWN  I FEAR  *ding*
    G1                     B1             C3  D7     I3     F3

Score 16, par 16.

She creaks into a bow.
  | THANK YOU  MY  VERY  VERY  VERY  PATIENT  FRIEND  *ding*
    H1         C3  D1    D1    D1    D3       E4

You put down the iron and draw the dust sheet over her.

