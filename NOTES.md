# Notes

## Open questions
- The brief doesn't say whether a repair outlasts a sitting. Nothing is saved, since a whole game takes about half an hour.
- The brief doesn't say whether a restored card stays restored. Here it doesn't: a later solder that breaks its route takes it back.
- Should a typed line have a length limit? The brief gives none, so there is none. Time and memory grow in step with the line: a 10 MB `ask` takes about 3 seconds and 500 MB, and its unsaid words are all printed back.
- Should a phrase count as heard as soon as it's said? Here it counts once the saying ends, so a drum whose last unheard phrase is wired back to it repeats that phrase until the spring runs down. That shows up a faulty loop, but it can make the sound one on VERY look faulty too.
- Should the narration change at the end? Here the finale says to mend whatever still hurts even if nothing does, and a card that's spoiled after it still warns that nobody will leave happy.

## Rules that must always hold
1. Everything the machine says, whether a fortune, a complaint or its thanks, follows the wires as they are now.
2. My card is called restored only when a complete route, from the crank to the bell, gives its exact words.
3. If the machine could say my card, it does. If it can't, it shows me truly how far it gets.
4. However I loop the wires, the machine stops talking.
5. A wire moves only when I move it, and no other wire moves with it.
6. Whatever mess I make, I can still restore every card at once.

## Other rules
- One winding turns 12 phrases. A longer route isn't complete, so it restores no card.
- A card gets only as far as the last whole phrase that fits it.
- The next customer comes once every card in the shop is restored at the same time. Any route will do, and not just the maker's.
- After each change of a wire, the machine tries every card, reports those that changed, and comments on its condition. It gives thanks when a customer leaves, and when you do.
- The machine chooses which face a drum shows, but only the wires choose the next drum. If a drum has nothing that it meant to say, the drum spins, and favors phrases that you haven't heard.
- It complains of the first wire that differs from its maker's along an unrestored card's original route, or else anywhere. So it may call a wire crossed even though your cards are content with it. It feels a lever's fault in the drum that the lever should start.
- A phrase is shown as dots until it has been heard.
- Commands ignore case, a drum's name does for its letter, and `l`, `d`, `p`, `s`, `u` and `c` are short for listen, drums, probe, solder, undo and cards.
- `ask` takes any punctuation as a gap between words, so `long-lost` is two, but it keeps an apostrophe inside a word, whether straight or curly. It ignores invisible marks, such as a soft hyphen.
- Undo takes back wires, but not customers or what you've heard.
- The end of the input is a quit.
