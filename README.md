# Resolder the Fortune Machine

Repair a fairground oracle by rewiring its phrase drums. Seven customers bring back cards that it printed decades ago, and you restore them all, while it complains and thanks you through the same faulty wires.

    stet build
    tmp/main

Add `--seed 3` to make the drums spin the same way each time, or `--job 12` to play a numbered job in place of the story.

## Playing

There are ten drums, A to J. From each phrase, one wire runs to the drum that speaks next, or to the bell. The machine's words are on the lines with a bar, over the labels of their phrases:

    Her gauge quivers.
      | SOMETHING IS LOOSE IN  MY  RUSTY  BOOT  I FEAR  *ding*
        G1                     C3  D7     I2    F3

| Type | To |
|-|-|
| `listen` | hear a fortune. `listen gauge` asks where it hurts, and `listen bow` asks for thanks |
| `listen D` | start from drum D, to learn the phrases on it |
| `again` | hear your last listen once more, so long as the wires still give it |
| `drums` | list the phrases that you've heard |
| `probe B` | see where drum B's wires lead. `probe B1` and `probe crank` show one wire |
| `solder B1 D` | move a wire to a drum, or to the bell with `solder B1 bell` |
| `cut B1`, `undo` | leave a wire loose, or take back a change |
| `cards` | see how far the machine gets through each card |
| `ask never trust a tall sailor` | try a fortune of your own |
| `refuse`, `score` | in a job, turn away the customer at the counter, or see your score and par |
| `help`, `quit` | list these, or stop. Nothing is saved |

## Jobs

`--job N` takes a number from 1 to 9999, which alone fixes the damage, the seven customers and their cards. The machine is the same, with other wires loose, crossed or looped, and in some jobs a lever's.

An honest card is a fortune that the maker's wiring says. One or two of the seven are forged, though never the first or the last. A forgery could be restored alone, but no wiring restores it together with the cards that are pinned up. If NEVER TRUST A TALL SAILOR I FEAR is pinned, then SOON YOU WILL MEET A TALL DUCK BY THE SEA is forged, since TALL can't lead to two drums. Type `refuse`, and a forger owns up and leaves with the card. An honest customer protests and stays.

| This | Costs |
|-|-|
| A solder that moves a wire | 1 point |
| Refusing an honest customer | 3 points each time |
| Anything else, including `cut` and `undo` | nothing, but undo gives no points back |

Low is good. Par is the fewest solders that restore all the honest cards at once, and it's at least 10. Not every fault needs mending, and the maker's routes aren't always the cheapest. Your score is fixed when the last customer leaves, and you may go on tinkering.

## What's proved

These hold for every wiring and every command, in the story and in each job. They're about the events of a turn, so they start after your line has been read, and stop before the events are put into words. Their terms are in src/turn_rules.stet and src/setup.stet, and those that take several turns are in src/promises.stet.

- Every fortune, complaint, thank-you, repeat and try at a card is a route along the wires as they are in that turn. All but a try at a card go on until the bell, a loose wire or the end of the winding.
- A card, or a fortune that you ask for, is restored just when some route from the crank to the bell gives exactly its words on one winding. Otherwise the route that's shown gets as far through the words as any does.
- A command that moves no wire and sends nobody away does what you asked and nothing else. `listen` starts where you said, `cards` reads each card in the shop in order, and `ask` tries the words that it was given.
- `again` gives the phrases and closing sound of your latest `listen`, just when the wires still give them from the same start. Otherwise it says that she can't, or that you haven't listened yet. It moves no wire and costs no points, and the next turn has the same events and leaves the same game as it would have without it.
- When a wire moves, the turn names it and where it led before. It reports every card in the shop that was spoiled, and calls no other spoiled. It reads out each card whose verdict changed, and each unrestored one whose best route did, and ends with the gauge.
- A customer leaves happy only while every card in the shop is restored, and after a wire moves or a forger leaves, nobody is left waiting if they all are. No customer is skipped, and each who leaves or arrives is reported. There's one bow for each who leaves happy and none for a forger, each new card is tried, and the finale comes just when the seventh leaves.
- Only a solder, a cut or an undo moves a wire, and it moves just that one. Undoing all your work since any moment puts every wire back where it was then, unless you've also undone older work, since there's no redo.
- From any mess, cutting the crank's wire and then soldering every wire as its maker did restores all the honest cards at once. That serves every customer in the story, and in a job, refusing whoever is left waiting then finishes it.
- In a job, `refuse` sends a customer away just when no wiring could restore their card together with the pinned ones.
- The score rises by just the costs above, and stays fixed once the last customer has left.
- Par is the fewest solders that restore all the honest cards at once. A job can be finished from its start in exactly par, and no play finishes it in less, whatever you cut or undo.
- No saying has more than 12 phrases. Working out a turn and putting it into words always end, however the wires loop. Neither crashes, unless memory or the stack runs out.

## What's only tested

- Reading your commands, including that every solder and cut can be typed, and reading `--job`.
- Splitting phrases into words. The proofs take those words as given, and a test checks that they match the story's seven printed cards.
- The printed lines. A test player types drawn sittings into the real program, from any stage of the story or of a job, and keeps its own picture of the wires (src/player.tests). It holds every saying, label, verdict, count of words, probe, score and piece of news to that picture, using a separate search of its own (src/model.tests).
- That `again` lays a saying out as before, and that it changes none of the lines that other commands print.
- The reason that's given when the machine can't finish a card.
- What the opening turn shows, and that the news after a change comes in the right order, with nothing repeated or added.
- That complaints name the right fault and drum, that mending what troubles the machine wins the game, which thanks it means to give, and which phrases you've heard.
- That making up a job ends without a crash. test/jobs.sh opens all 9999.
- That a job has one or two forgeries and all three kinds of fault, that its cards read well, that it repeats no card, name or line, and that the gauge passes over a forgery. These are tried on a sample of jobs and cards.

## What's checked at run time

A job is drawn from its number, and drawn again until it passes a proved check: the maker's wiring says each honest card, each forgery can be restored alone but not with the honest cards before it, the first and the last are honest, the first doesn't start restored, and par is at least 10.

The depth of the stack is checked in the searches for a card's routes, which go no further than one winding. The build keeps a few other checks. Those in a turn are proved never to fail, and those in making up a job are only tested.
