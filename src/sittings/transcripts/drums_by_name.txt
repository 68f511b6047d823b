RESOLDER THE FORTUNE MACHINE

Madame Voltana told fortunes on the pier for sixty years. Now she is on your
workbench with her back off. Inside are ten drums of phrases, A to J, and
from every phrase a wire runs to the drum that speaks next, or to the bell
that ends the saying. At least, it used to.

The lettering has worn away, so you only learn a phrase by hearing it. Her
gauge tells you which drum hurts, as well as it can through those same
wires.

Mrs Odell comes in out of the rain and takes a card from behind a photograph
in her purse. "He was five foot four," she says, "but he was standing on the
sea wall. Could it still say this?"

    +------------------------------------------------+
    : SOON YOU WILL MEET A TALL STRANGER BY THE SEA  :
    :                           Madame Voltana, 1961 :
    +------------------------------------------------+

Card 1, for Mrs Odell: 4 of 10 words
  | SOON  YOU WILL MEET  *fzzt*
    A1    B1
The current goes nowhere. Still to say: A TALL STRANGER BY THE SEA

Her gauge quivers.
  | SOMETHING IS LOOSE IN  MY  RUSTY  BOOT  I FEAR  *ding*
    G1                     C3  D7     I2    F3

Type listen to hear a fortune, and probe B to see where that drum's wires
lead. A command such as solder B1 D moves a wire. There's also help.

A, the Anchor   A1 SOON   A2 ...... ... .....   A3 .... ... ..... ... ...
                A4 ..... .....
B, the Boot     B1 YOU WILL MEET   B2 ... .... ....   B3 ... .... ..... ....
                B4 ... ....   B5 ... .... .......
C, the Crown    C1 .   C2 ....   C3 MY   C4 ... .......
D, the Duck     D1 ....   D2 ....   D3 .......   D4 .... ....   D5 ....
                D6 ......   D7 RUSTY
E, the Eye      E1 ........   E2 ......   E3 ......   E4 ......   E5 ....
F, the Fiddle   F1 .. ... ...   F2 .. ....   F3 I FEAR   F4 ...
                F5 .. . ...
G, the Goat     G1 SOMETHING IS LOOSE IN   G2 ... ..... ... ....... ..
                G3 . .. ..... ... ..... ..   G4 . .... ....
H, the Heart    H1 ..... ...   H2 ..... ...   H3 ... .... ......
                H4 ... . .... .. ....
I, the Inkwell  I1 ......   I2 BOOT   I3 .....   I4 ....   I5 ...
                I6 ......   I7 ....   I8 .....   I9 .......   I10 ...
J, the Jug      J1 .... .... ....   J2 .... ....   J3 .... ...
                J4 ..... .....

You hold the test lead to J, the Jug.
  | GROW OLD  COME HOME  COME HOME  FIND YOUR FEET  FIND YOUR FEET
    J3        J2         J2         J1              J1
  | FIND YOUR FEET  COME HOME  GROW OLD  GROW OLD  LAUGH AGAIN  GROW OLD
    J1              J2         J3        J3        J4           J3
  | LAUGH AGAIN  *the spring runs down*
    J4

J, the Jug
  J1   FIND YOUR FEET            -> J, the Jug
  J2   COME HOME                 -> J, the Jug
  J3   GROW OLD                  -> J, the Jug
  J4   LAUGH AGAIN               -> J, the Jug

  the crank                      -> A, the Anchor

A curl of smoke. The wire from the bow now runs to D, the Duck. (Before: H,
the Heart.)

Her gauge quivers.
  | SOMETHING IS LOOSE IN  MY  RUSTY  BOOT  I FEAR  *ding*
    G1                     C3  D7     I2    F3

  the bow                        -> D, the Duck

A, the Anchor   A1 SOON   A2 ...... ... .....   A3 .... ... ..... ... ...
                A4 ..... .....
B, the Boot     B1 YOU WILL MEET   B2 ... .... ....   B3 ... .... ..... ....
                B4 ... ....   B5 ... .... .......
C, the Crown    C1 .   C2 ....   C3 MY   C4 ... .......
D, the Duck     D1 ....   D2 ....   D3 .......   D4 .... ....   D5 ....
                D6 ......   D7 RUSTY
E, the Eye      E1 ........   E2 ......   E3 ......   E4 ......   E5 ....
F, the Fiddle   F1 .. ... ...   F2 .. ....   F3 I FEAR   F4 ...
                F5 .. . ...
G, the Goat     G1 SOMETHING IS LOOSE IN   G2 ... ..... ... ....... ..
                G3 . .. ..... ... ..... ..   G4 . .... ....
H, the Heart    H1 ..... ...   H2 ..... ...   H3 ... .... ......
                H4 ... . .... .. ....
I, the Inkwell  I1 ......   I2 BOOT   I3 .....   I4 ....   I5 ...
                I6 ......   I7 ....   I8 .....   I9 .......   I10 ...
J, the Jug      J1 FIND YOUR FEET   J2 COME HOME   J3 GROW OLD
                J4 LAUGH AGAIN

She creaks into a bow.
  | TALL  STRANGER  IN A HAT  *ding*
    D2    E1        F5

You put down the iron and draw the dust sheet over her.

