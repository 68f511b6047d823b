RESOLDER THE FORTUNE MACHINE

Madame Voltana told fortunes on the pier for sixty years. Now she is on your
workbench with her back off. Inside are ten drums of phrases, A to J, and
from every phrase a wire runs to the drum that speaks next, or to the bell
that ends the saying. At least, it used to.

The lettering has worn away, so you only learn a phrase by hearing it. Her
gauge tells you which drum hurts, as well as it can through those same
wires.

Mrs Odell comes in out of the rain and takes a card from behind a photograph
in her purse. "He was five foot four," she says, "but he was standing on the
sea wall. Could it still say this?"

    +------------------------------------------------+
    : SOON YOU WILL MEET A TALL STRANGER BY THE SEA  :
    :                           Madame Voltana, 1961 :
    +------------------------------------------------+

Card 1, for Mrs Odell: 4 of 10 words
  | SOON  YOU WILL MEET  *fzzt*
    A1    B1
The current goes nowhere. Still to say: A TALL STRANGER BY THE SEA

Her gauge quivers.
  | SOMETHING IS LOOSE IN  MY  RUSTY  BOOT  I FEAR  *ding*
    G1                     C3  D7     I2    F3

Type listen to hear a fortune, and probe B to see where that drum's wires
lead. A command such as solder B1 D moves a wire. There's also help.

You hold the test lead to D, the Duck.
  | POOR  STRANGER  IN A HAT  *ding*
    D5    E1        F5

A curl of smoke. The wire from D5 now hangs loose. (Before: E, the Eye.)

Her gauge quivers.
  | SOMETHING IS LOOSE IN  MY  RUSTY  BOOT  I FEAR  *ding*
    G1                     C3  D7     I2    F3

You wind her back, but her wires have changed and she can't say it now.

A curl of smoke. The wire from D5 now runs to E, the Eye. (Before: loose.)

Her gauge quivers.
  | SOMETHING IS LOOSE IN  MY  POOR  FRIEND  *ding*
    G1                     C3  D5    E4

You wind her back, and she says it again.
  | POOR  STRANGER  IN A HAT  *ding*
    D5    E1        F5

She creaks into a bow.
  | THANK YOU  EYE  IN A HAT  *ding*
    H1         I5   F5

You put down the iron and draw the dust sheet over her.

