RESOLDER THE FORTUNE MACHINE

Madame Voltana told fortunes on the pier for sixty years. Now she is on your
workbench with her back off. Inside are ten drums of phrases, A to J, and
from every phrase a wire runs to the drum that speaks next, or to the bell
that ends the saying. At least, it used to.

The lettering has worn away, so you only learn a phrase by hearing it. Her
gauge tells you which drum hurts, as well as it can through those same
wires.

Mrs Odell comes in out of the rain and takes a card from behind a photograph
in her purse. "He was five foot four," she says, "but he was standing on the
sea wall. Could it still say this?"

    +------------------------------------------------+
    : SOON YOU WILL MEET A TALL STRANGER BY THE SEA  :
    :                           Madame Voltana, 1961 :
    +------------------------------------------------+

Card 1, for Mrs Odell: 4 of 10 words
  | SOON  YOU WILL MEET  *fzzt*
    A1    B1
The current goes nowhere. Still to say: A TALL STRANGER BY THE SEA

Her gauge quivers.
  | SOMETHING IS LOOSE IN  MY  RUSTY  BOOT  I FEAR  *ding*
    G1                     C3  D7     I2    F3

Type listen to hear a fortune, and probe B to see where that drum's wires
lead. A command such as solder B1 D moves a wire. There's also help.

Listen to a lever (crank, gauge or bow) or to a drum (A to J), as in: listen D

Probe a drum (A to J), a phrase or a lever, as in: probe B

Solder from a phrase or a lever to a drum or the bell, as in: solder A1 B

Cut the wire of one phrase or lever, as in: cut A1

A wire starts at a lever, or at a phrase such as A1. Type drums to list them.

A wire ends at the bell, or at a whole drum (A to J), as in: solder A1 B

That isn't something you can do here. Type help for the list.

That's for jobs. To take one, start again with --job 1.

That's for jobs. To take one, start again with --job 1.

There's no work of yours to take back.

The wire from A1 already runs to B, the Boot.

The wire from B1 already hangs loose.

She creaks into a bow.
  | THANK YOU  FIDDLE  IN A HAT  *ding*
    H1         I6      F5

You put down the iron and draw the dust sheet over her.

