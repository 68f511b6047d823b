# Notes

## Open questions
- The brief doesn't say whether a repair outlasts a sitting. Nothing is saved, since a whole game takes about half an hour.
- The brief doesn't say whether a restored card stays restored. Here it doesn't: a later solder that breaks its route takes it back.

## Rules that must always hold
1. Everything the machine says, whether a fortune, a complaint or its thanks, follows the wires as they are now.
2. My card is called restored only when a complete route, from the crank to the bell, gives its exact words.
3. If the machine could say my card, it does. If it can't, it shows me truly how far it gets.
4. However I loop the wires, the machine stops talking.
5. A wire moves only when I move it, and no other wire moves with it.
6. Whatever mess I make, I can still restore every card at once.
