# Notes

## Rules that must always hold
1. Everything the machine says, whether a fortune, a complaint, its thanks or a repeat, follows the wires as they are now, with no exception.
2. My card is called restored only when a complete route, from the crank to the bell, gives its exact words.
3. If the machine could say my card, it does. If it can't, it shows me truly how far it gets.
4. However I loop the wires, the machine stops talking.
5. A wire moves only when I move it, and no other wire moves with it.
6. Whatever mess I make, I can still restore every honest card at once, and finish the story or the job.
7. From its start, I can finish a job in exactly par, and never in less.
8. `refuse` sends a customer away just when no wiring could restore their card together with the pinned ones.
9. `again` moves no wire and costs no points.
10. With the same `--seed`, typing `again` anywhere in a sitting changes nothing that the other commands print.
11. A pin drops only for a card that is pinned up, and the warning about a spoiled card never shows whether it's forged.
12. `ask` gives the same answer for the same words, whichever gaps and apostrophes I type them with.

## Other rules
- One winding turns 12 phrases. A longer route isn't complete, so it restores no card.
- A card gets only as far as the last whole phrase that fits it.
- The next customer comes once every card in the shop is restored at the same time. Any route will do, and not just the maker's.
- After each change of a wire, the machine tries every card, reports those that changed, and comments on its condition. It gives thanks when a customer leaves happy, and when you leave.
- The machine chooses which face a drum shows, but only the wires choose the next drum. If a drum has nothing that it meant to say, the drum spins, and favors phrases that you haven't heard.
- It complains of the first wire that differs from its maker's along an unrestored card's original route, or else anywhere. So it may call a wire crossed even though your cards are content with it, and it passes over a forgery, which has no such route. It feels a lever's fault in the drum that the lever should start.
- A phrase is shown as dots until it has been heard, which counts from the end of the saying.
- Commands ignore case, a drum's name does for its letter, and `l`, `d`, `p`, `s`, `u` and `c` are short for listen, drums, probe, solder, undo and cards.
- `ask` needs a space after its own name, as every command does. It ignores invisible marks, such as a soft hyphen. With only marks and no words, it advises you to give her some.
- Undo takes back wires, but not customers or what you've heard.
- The end of the input is a quit.
- A typed line has no length limit.
- Moving a wire can spoil a restored card. For a pinned card, a pin drops, with a warning that nobody will leave happy, even after all have left. For the customer at the counter, honest or not, it prints `That has spoiled the card of Mr Gudgeon, which is still on the counter.`, with their name.
- The story's finale says to mend whatever still hurts, even if nothing does.
- A job's seven cards are all different, and no name or line comes twice. The first card never starts restored.
- A customer's name, year and arrival don't depend on whether the card is forged. A forgery is as long as a real fortune would be, and goes from drum to drum in an order that real ones do.
- A card keeps its customer's number, so `cards` skips the number of a forger who has left.
- A refusal moves no wire, so the gauge doesn't speak after it, and undo doesn't take it back. An honest customer makes the same protest each time.
- Her thanks grow fonder with each customer who has left. A forger counts, though there's no bow for one.
- `again` repeats the latest `listen`, however it was typed, even if it had no phrases. Tries at cards, `ask`, and what she says unasked don't count. It has no short form, and takes no more words.
- It does so just when the wires, as they are now, give the same phrases and closing sound from the same lever or drum, even if it's a complaint about a fault that has since been mended. Otherwise it prints `You wind her back, but her wires have changed and she can't say it now.` The listen is kept, so she says it again once the wires allow.
