# Notes

## Rules that must always hold
1. Everything the machine says, whether a fortune, a complaint, its thanks or a repeat, follows the wires as they are now, with no exception.
2. My card is called restored just when a complete route, from the crank to the bell, gives its exact words. Otherwise the machine shows me truly how far it gets.
3. However I loop the wires, the machine stops talking.
4. A wire moves only when I move it, and no other wire moves with it.
5. Whatever mess I make, I can still restore every honest card at once, and finish the story or the job.
6. From its start, I can finish a job in exactly par, and never in less.
7. `refuse` sends a customer away just when no wiring could restore their card together with the pinned ones.
8. `again` leaves no trace. It moves no wire and costs no points, and with the same `--seed`, typing it anywhere in a sitting changes nothing that the other commands print.
9. A pin drops only for a card that is pinned up, and the warning about a spoiled card never shows whether it's forged.
10. `ask` gives the same answer for the same words, whichever gaps and apostrophes I type them with.

## Other rules

### Typing
- Commands ignore case, a drum's name does for its letter, and `l`, `d`, `p`, `s`, `u` and `c` are short for listen, drums, probe, solder, undo and cards.
- `ask` needs a space after its own name, as every command does. It ignores invisible marks, such as a soft hyphen. An apostrophe between two words joins them, even a full-width one. With only marks and no words, it advises you to give her some.
- A typed line has no length limit.
- The end of the input is a quit.

### What she says
- The machine chooses which face a drum shows, but only the wires choose the next drum. If a drum has nothing that it meant to say, the drum spins, and favors phrases that you haven't heard.
- A phrase is shown as dots until it has been heard, which counts from the end of the saying.
- She complains of the first wire that differs from her maker's along an unrestored card's original route, or else anywhere. So she may call a wire crossed even though your cards are content with it, and she passes over a forgery, which has no such route. She feels a lever's fault in the drum that the lever should start.
- Her thanks grow fonder with each customer who has left, forgers included. She also thanks you when you leave.
- `again` repeats the latest `listen`, however it was typed, even if it had no phrases or complained of a fault that has since been mended. Tries at cards, `ask`, and what she says unasked don't count. If the wires no longer give it, you get `You wind her back, but her wires have changed and she can't say it now.` The listen is kept, so she says it again once they do. The command has no short form, and takes no more words.

### Cards and customers
- A card gets only as far as the last whole phrase that fits it.
- When a pinned card is spoiled, you're warned that nobody will leave happy, even after all have left. For the card at the counter, the warning is `That has spoiled the card of Mr Gudgeon, which is still on the counter.`, with that customer's name.
- Undo takes back wires, but not a customer's leaving, a refusal or what you've heard.
- The story's finale says to mend whatever still hurts, even if nothing does.

### Jobs
- A customer's name, year and arrival don't depend on whether the card is forged. A forgery is as long as a real fortune would be, and goes from drum to drum in an order that real ones do.
- A card keeps its customer's number, so `cards` skips the number of a forger who has left.
- A refusal moves no wire, so the gauge doesn't speak after it. An honest customer makes the same protest each time.
