RESOLDER THE FORTUNE MACHINE

Madame Voltana told fortunes on the pier for sixty years. Now she is on your
workbench with her back off. Inside are ten drums of phrases, A to J, and
from every phrase a wire runs to the drum that speaks next, or to the bell
that ends the saying. At least, it used to.

The lettering has worn away, so you only learn a phrase by hearing it. Her
gauge tells you which drum hurts, as well as it can through those same
wires.

Mrs Odell comes in out of the rain and takes a card from behind a photograph
in her purse. "He was five foot four," she says, "but he was standing on the
sea wall. Could it still say this?"

    +------------------------------------------------+
    : SOON YOU WILL MEET A TALL STRANGER BY THE SEA  :
    :                           Madame Voltana, 1961 :
    +------------------------------------------------+

Card 1, for Mrs Odell: 4 of 10 words
  | SOON  YOU WILL MEET  *fzzt*
    A1    B1
The current goes nowhere. Still to say: A TALL STRANGER BY THE SEA

Her gauge quivers.
  | SOMETHING IS LOOSE IN  MY  RUSTY  BOOT  I FEAR  *ding*
    G1                     C3  D7     I2    F3

Type listen to hear a fortune, and probe B to see where that drum's wires
lead. A command such as solder B1 D moves a wire. There's also help.

A curl of smoke. The wire from A4 now runs to C, the Crown. (Before: D, the
Duck.)

Her gauge quivers.
  | SOMETHING IS LOOSE IN  MY  POOR  GOAT  *fzzt*
    G1                     C3  D5    E5

A curl of smoke. The wire from D1 now runs to D, the Duck. (Before: E, the
Eye.)

Her gauge quivers.
  | SOMETHING IS LOOSE IN  MY  RUSTY  BOOT  I FEAR  *ding*
    G1                     C3  D7     I2    F3

She can say that.
  | NEVER TRUST  A   VERY  VERY  VERY  VERY  VERY  VERY  VERY  VERY  TALL
    A4           C1  D1    D1    D1    D1    D1    D1    D1    D1    D2
  | FRIEND  *ding*
    E4

She gets through 13 of 14 words.
  | NEVER TRUST  A   VERY  VERY  VERY  VERY  VERY  VERY  VERY  VERY  VERY
    A4           C1  D1    D1    D1    D1    D1    D1    D1    D1    D1
  | TALL  *the spring runs down*
    D2
One winding only turns 12 phrases. Still to say: FRIEND

She gets through 13 of 13 words.
  | NEVER TRUST  A   VERY  VERY  VERY  VERY  VERY  VERY  VERY  VERY  TALL
    A4           C1  D1    D1    D1    D1    D1    D1    D1    D1    D2
  | SAILOR  *the spring runs down*
    E2
She has every word, but it isn't a fortune until the bell rings.

She creaks into a bow.
  | THANK YOU  HEART  *fzzt*
    H1         I8

You put down the iron and draw the dust sheet over her.

