RESOLDER THE FORTUNE MACHINE

Madame Voltana told fortunes on the pier for sixty years. Now she is on your
workbench with her back off. Inside are ten drums of phrases, A to J, and
from every phrase a wire runs to the drum that speaks next, or to the bell
that ends the saying. At least, it used to.

The lettering has worn away, so you only learn a phrase by hearing it. Her
gauge tells you which drum hurts, as well as it can through those same
wires.

Mrs Odell comes in out of the rain and takes a card from behind a photograph
in her purse. "He was five foot four," she says, "but he was standing on the
sea wall. Could it still say this?"

    +------------------------------------------------+
    : SOON YOU WILL MEET A TALL STRANGER BY THE SEA  :
    :                           Madame Voltana, 1961 :
    +------------------------------------------------+

Card 1, for Mrs Odell: 4 of 10 words
  | SOON  YOU WILL MEET  *fzzt*
    A1    B1
The current goes nowhere. Still to say: A TALL STRANGER BY THE SEA

Her gauge quivers.
  | SOMETHING IS LOOSE IN  MY  RUSTY  BOOT  I FEAR  *ding*
    G1                     C3  D7     I2    F3

Type listen to hear a fortune, and probe B to see where that drum's wires
lead. A command such as solder B1 D moves a wire. There's also help.

A curl of smoke. The wire from B1 now runs to C, the Crown. (Before: loose.)

Card 1, for Mrs Odell: RESTORED
  | SOON  YOU WILL MEET  A   TALL  STRANGER  BY THE SEA  *ding*
    A1    B1             C1  D2    E1        F1

Mrs Odell moves her lips along with it. "Fifty-one years we had," she says.
She pins the card over your bench, and asks you to keep it true.

She creaks into a bow.
  | THANK YOU  FIDDLE  IN A HAT  *ding*
    H1         I6      F5

Mr Pask lays down a card with a bite out of one corner. "I laughed when I
got this. That goat waited three years. I'd like to hear it again, and this
time I'll listen."

    +------------------------------------------------+
    : NEVER TRUST A PATIENT GOAT                     :
    :                           Madame Voltana, 1974 :
    +------------------------------------------------+

Card 2, for Mr Pask: 2 of 5 words
  | NEVER TRUST  *clunk*
    A4
The next drum has nothing that fits. Still to say: A PATIENT GOAT

Her gauge quivers.
  | THE WIRES ARE CROSSED IN  RUSTY  ANCHOR  I FEAR  *ding*
    G2                        D7     I1      F3

A curl of smoke. The wire from A4 now runs to C, the Crown. (Before: D, the
Duck.)

Card 2, for Mr Pask: 5 of 5 words
  | NEVER TRUST  A   PATIENT  GOAT  *fzzt*
    A4           C1  D3       E5
She has every word, but it isn't a fortune until the bell rings.

Her gauge quivers.
  | SOMETHING IS LOOSE IN  MY  RUSTY  EYE  I FEAR  *ding*
    G1                     C3  D7     I5   F3

A curl of smoke. The wire from E5 now runs to the bell. (Before: loose.)

Card 2, for Mr Pask: RESTORED
  | NEVER TRUST  A   PATIENT  GOAT  *ding*
    A4           C1  D3       E5

Mr Pask nods slowly, and rubs the back of his leg. He pins up his card as a
warning to others.

She creaks into a bow.
  | BLESS YOU  MY  PATIENT  STRANGER  AT LAST  *ding*
    H2         C3  D3       E1        F2

Two women arrive in the same green hat. "Adopted separately," says one.
"Same pier, same day, same card," says the other. "We'd like both of the
verys, please. One each."

    +------------------------------------------------+
    : BEFORE THE FROST YOU WILL FIND YOUR VERY VERY  :
    : LONG LOST SISTER IN A HAT                      :
    :                           Madame Voltana, 1983 :
    +------------------------------------------------+

Card 3, for the Bellamy twins: 3 of 15 words
  | BEFORE THE FROST  *clunk*
    A2
The next drum has nothing that fits. Still to say: YOU WILL FIND YOUR VERY
VERY LONG LOST SISTER IN A HAT

Her gauge quivers.
  | I GO ROUND AND ROUND IN  MY  POOR  SAILOR  I FEAR  *ding*
    G3                       C3  D5    E2      F3

A curl of smoke. The wire from A2 now runs to B, the Boot. (Before: A, the
Anchor.)

Card 3, for the Bellamy twins: 8 of 15 words
  | BEFORE THE FROST  YOU WILL FIND  YOUR  VERY  *clunk*
    A2                B2             C2    D1
The next drum has nothing that fits. Still to say: VERY LONG LOST SISTER IN
A HAT

Her gauge quivers.
  | THE WIRES ARE CROSSED IN  POOR  FRIEND  *ding*
    G2                        D5    E4

A curl of smoke. The wire from D1 now runs to D, the Duck. (Before: E, the
Eye.)

Card 3, for the Bellamy twins: 12 of 15 words
  | BEFORE THE FROST  YOU WILL FIND  YOUR  VERY  VERY  LONG LOST  SISTER
    A2                B2             C2    D1    D1    D4         E3
  | *ding*
The bell rings too soon. Still to say: IN A HAT

Her gauge quivers.
  | THE WIRES ARE CROSSED IN  POOR  SAILOR  I FEAR  *ding*
    G2                        D5    E2      F3

A curl of smoke. The wire from E3 now runs to F, the Fiddle. (Before: the
bell.)

Card 3, for the Bellamy twins: RESTORED
  | BEFORE THE FROST  YOU WILL FIND  YOUR  VERY  VERY  LONG LOST  SISTER
    A2                B2             C2    D1    D1    D4         E3
  | IN A HAT  *ding*
    F5

"Very," says one. "Very," says the other. They pin up the card and leave,
arguing about who had the hat first.

She creaks into a bow.
  | THANK YOU  DUCK  AND  I FEEL LIKE  MY  PATIENT  FRIEND  *ding*
    H1         I4    F4   G4           C3  D3       E4

Captain Okafor unfolds a card that has been round Cape Horn twice. "I'd
sworn off the whole business. Then the mate asked me every Sunday for eleven
years. He's parking the car."

    +------------------------------------------------+
    : BEFORE THE FROST YOU WILL FIND YOUR POOR HEART :
    : AND YOU WILL MEET A PATIENT SAILOR AT LAST     :
    :                           Madame Voltana, 1969 :
    +------------------------------------------------+

Card 4, for Captain Okafor: 8 of 18 words
  | BEFORE THE FROST  YOU WILL FIND  YOUR  POOR  *clunk*
    A2                B2             C2    D5
The next drum has nothing that fits. Still to say: HEART AND YOU WILL MEET A
PATIENT SAILOR AT LAST

Her gauge quivers.
  | THE WIRES ARE CROSSED IN  RUSTY  DUCK  I FEAR  *ding*
    G2                        D7     I4    F3

A curl of smoke. The wire from D5 now runs to I, the Inkwell. (Before: E,
the Eye.)

Card 4, for Captain Okafor: 9 of 18 words
  | BEFORE THE FROST  YOU WILL FIND  YOUR  POOR  HEART  *fzzt*
    A2                B2             C2    D5    I8
The current goes nowhere. Still to say: AND YOU WILL MEET A PATIENT SAILOR
AT LAST

Her gauge quivers.
  | SOMETHING IS LOOSE IN  MY  RUSTY  INKWELL  I FEAR  *ding*
    G1                     C3  D7     I9       F3

A curl of smoke. The wire from I8 now runs to F, the Fiddle. (Before:
loose.)

Card 4, for Captain Okafor: 10 of 18 words
  | BEFORE THE FROST  YOU WILL FIND  YOUR  POOR  HEART  AND  *clunk*
    A2                B2             C2    D5    I8     F4
The next drum has nothing that fits. Still to say: YOU WILL MEET A PATIENT
SAILOR AT LAST

Her gauge quivers.
  | THE WIRES ARE CROSSED IN  RUSTY  FIDDLE  I FEAR  *ding*
    G2                        D7     I6      F3

A curl of smoke. The wire from F4 now runs to B, the Boot. (Before: G, the
Goat.)

Card 4, for Captain Okafor: RESTORED
  | BEFORE THE FROST  YOU WILL FIND  YOUR  POOR  HEART  AND  YOU WILL MEET
    A2                B2             C2    D5    I8     F4   B1
  | A   PATIENT  SAILOR  AT LAST  *ding*
    C1  D3       E2      F2

"At last," the Captain agrees. Outside, a man is waiting by the car, not
minding at all. She pins up her card and goes to him.

She creaks into a bow.
  | YOU HAVE MENDED  AT LAST  *ding*
    H3               F2

Alderman Thrupp shuts the door and checks the window. "This has been denied
in council on four occasions. But it was the happiest night of my life, and
I should like it confirmed."

    +------------------------------------------------+
    : WHEN THE LAMPS ARE LIT YOU WILL DANCE WITH THE :
    : MAYOR'S GOAT BY THE SEA                        :
    :                           Madame Voltana, 1977 :
    +------------------------------------------------+

Card 5, for Alderman Thrupp: 12 of 15 words
  | WHEN THE LAMPS ARE LIT  YOU WILL DANCE WITH  THE MAYOR'S  GOAT  *ding*
    A3                      B3                   C4           E5
The bell rings too soon. Still to say: BY THE SEA

Her gauge quivers.
  | THE WIRES ARE CROSSED IN  POOR  CROWN  I FEAR  *ding*
    G2                        D5    I3     F3

A curl of smoke. The wire from C4 now runs to I, the Inkwell. (Before: E,
the Eye.)

Card 5, for Alderman Thrupp: RESTORED
  | WHEN THE LAMPS ARE LIT  YOU WILL DANCE WITH  THE MAYOR'S  GOAT
    A3                      B3                   C4           I7
  | BY THE SEA  *ding*
    F1

"Her name was Duchess," whispers the Alderman, "and she led." He pins up his
card face to the wall, and waltzes out.

She creaks into a bow.
  | BLESS YOU  MY  VERY  PATIENT  FRIEND  *ding*
    H2         C3  D1    D3       E4

Miss Lindqvist's card is soft as cloth. "I got it the summer after the
polio, in irons. The showman said it came off some old drum right at the
back, and he'd never heard it before."

    +------------------------------------------------+
    : SOON YOU WILL FIND YOUR FEET AT LAST           :
    :                           Madame Voltana, 1956 :
    +------------------------------------------------+

Card 6, for Miss Lindqvist: 5 of 8 words
  | SOON  YOU WILL FIND  YOUR  *clunk*
    A1    B2             C2
The next drum has nothing that fits. Still to say: FEET AT LAST

Her gauge quivers.
  | SOMETHING IS LOOSE IN  MY  POOR  BOOT  I FEAR  *ding*
    G1                     C3  D5    I2    F3

A curl of smoke. The wire from B4 now runs to J, the Jug. (Before: loose.)

Card 6, for Miss Lindqvist: 6 of 8 words
  | SOON  YOU WILL  FIND YOUR FEET  *clunk*
    A1    B4        J1
The next drum has nothing that fits. Still to say: AT LAST

Her gauge quivers.
  | I GO ROUND AND ROUND IN  MY  POOR  JUG  I FEAR  *ding*
    G3                       C3  D5    I10  F3

A curl of smoke. The wire from J1 now runs to F, the Fiddle. (Before: J, the
Jug.)

Card 6, for Miss Lindqvist: RESTORED
  | SOON  YOU WILL  FIND YOUR FEET  AT LAST  *ding*
    A1    B4        J1              F2

"Thirty years with the ballet," says Miss Lindqvist. She pins her card up
higher than the others, on tiptoe, because she can.

She creaks into a bow.
  | YOU HAVE MENDED  AT LAST  *ding*
    H3               F2

At closing time a very old woman is standing in the doorway. "My father
built her. The night I left for Canada we weren't speaking, and he sent me
down the pier with a penny. I never did come back. Not until today."

    +------------------------------------------------+
    : WHEN THE LAMPS ARE LIT YOU WILL COME HOME AND  :
    : I WILL BE HERE                                 :
    :                           Madame Voltana, 1948 :
    +------------------------------------------------+

Card 7, for Ada Voltan: 9 of 14 words
  | WHEN THE LAMPS ARE LIT  YOU WILL  COME HOME  *clunk*
    A3                      B4        J2
The next drum has nothing that fits. Still to say: AND I WILL BE HERE

Her gauge quivers.
  | I GO ROUND AND ROUND IN  MY  RUSTY  JUG  I FEAR  *ding*
    G3                       C3  D7     I10  F3

A curl of smoke. The wire from J2 now runs to H, the Heart. (Before: J, the
Jug.)

Card 7, for Ada Voltan: 14 of 14 words
  | WHEN THE LAMPS ARE LIT  YOU WILL  COME HOME  AND I WILL BE HERE  *fzzt*
    A3                      B4        J2         H4
She has every word, but it isn't a fortune until the bell rings.

Her gauge quivers.
  | SOMETHING IS LOOSE IN  MY  POOR  HEART  I FEAR  *ding*
    G1                     C3  D5    I8     F3

A curl of smoke. The wire from H4 now runs to the bell. (Before: loose.)

Card 7, for Ada Voltan: RESTORED
  | WHEN THE LAMPS ARE LIT  YOU WILL  COME HOME  AND I WILL BE HERE  *ding*
    A3                      B4        J2         H4

Ada listens with her hand flat on the cabinet. "He can't have known which
fortune I'd get," she says. Then she looks at the little wire that runs to
the Heart, and the phrase that no other card has ever had. "Oh," she says.
"Oh, he did."

She creaks into a bow.
  | THANK YOU  ANCHOR  AND  YOU WILL OUTLIVE  MY  VERY  VERY  VERY  PATIENT
    H1         I1      F4   B5                C3  D1    D1    D1    D3
  | FRIEND  *ding*
    E4

EVERY CARD IS RESTORED

They hang in a row over the bench, all true at once. Outside, the lamps are
coming on along the pier. Nobody brought a card for her own voice, though.
Stay and mend whatever still hurts, or type quit.

There are also 9999 numbered jobs, each with its own damage and customers.
To take one, start again with --job 1.

Her gauge quivers.
  | THE WIRES ARE CROSSED IN  RUSTY  GOAT  I FEAR  *ding*
    G2                        D7     I7    F3

A curl of smoke. The wire from G2 now runs to C, the Crown. (Before: D, the
Duck.)

Her gauge quivers.
  | THE WIRES ARE CROSSED IN  MY  RUSTY  HEART  I FEAR  *ding*
    G2                        C3  D7     I8     F3

A curl of smoke. The wire from H1 now runs to C, the Crown. (Before: I, the
Inkwell.)

Her gauge quivers.
  | THE WIRES ARE CROSSED IN  MY  RUSTY  HEART  I FEAR  *ding*
    G2                        C3  D7     I8     F3

A curl of smoke. The wire from H3 now runs to C, the Crown. (Before: F, the
Fiddle.)

Her gauge quivers.
  | I GO ROUND AND ROUND IN  MY  RUSTY  JUG  I FEAR  *ding*
    G3                       C3  D7     I10  F3

A curl of smoke. The wire from J3 now runs to F, the Fiddle. (Before: J, the
Jug.)

Her gauge quivers.
  | I GO ROUND AND ROUND IN  MY  POOR  JUG  I FEAR  *ding*
    G3                       C3  D5    I10  F3

A curl of smoke. The wire from J4 now runs to F, the Fiddle. (Before: J, the
Jug.)

A hum that you'd stopped noticing dies away. Every wire is where her maker
left it.

Her gauge quivers.
  | I FEEL LIKE  A   GOLDEN  FIDDLE  AT LAST  *ding*
    G4           C1  D6      I6      F2

She creaks into a bow.
  | THANK YOU  MY  VERY  VERY  VERY  PATIENT  FRIEND  *ding*
    H1         C3  D1    D1    D1    D3       E4

You put down the iron and draw the dust sheet over her.

