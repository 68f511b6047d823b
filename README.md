# Resolder the Fortune Machine

Repair a fairground oracle by rewiring its phrase drums. Seven customers bring back cards that it printed decades ago, and you restore them all, while it complains and thanks you through the same faulty wires.

    stet build
    tmp/main

Add `--seed 3` to make the drums spin the same way each time, or `--job 12` to play a numbered job in place of the story.

## Playing

There are ten drums, A to J. From each phrase, one wire runs to the drum that speaks next, or to the bell. The machine's words are on the lines with a bar, over the labels of their phrases:

    Her gauge quivers.
      | SOMETHING IS LOOSE IN  MY  RUSTY  BOOT  I FEAR  *ding*
        G1                     C3  D7     I2    F3

| Type | To |
|-|-|
| `listen` | hear a fortune. `listen gauge` asks where it hurts, and `listen bow` asks for thanks |
| `listen D` | start from drum D, to learn the phrases on it |
| `again` | hear your last listen once more, so long as the wires still give it |
| `drums` | list the phrases that you've heard |
| `probe B` | see where drum B's wires lead. `probe B1` and `probe crank` show one wire |
| `solder B1 D` | move a wire to a drum, or to the bell with `solder B1 bell` |
| `cut B1`, `undo` | leave a wire loose, or take back a change |
| `cards` | see how far the machine gets through each card |
| `ask never trust a tall sailor` | try a fortune of your own |
| `refuse`, `score` | in a job, turn away the customer at the counter, or see your score and par |
| `help`, `quit` | list these, or stop. Nothing is saved |

In `ask`:
- The apostrophes are `'`, `‘`, `’`, `ʼ` (U+02BC), `´` (U+00B4), `＇` (U+FF07) and the backtick. Inside a word, each is taken and shown as the straight one. At either end of a word, it's a quotation mark, and is dropped.
- Spaces, all other punctuation and the marks `$ + < = > ^ | ~` are gaps between words. So `long-lost` is two, and you can paste a saying with its bar.
- Other symbols, such as emoji, count as words or parts of words. So does the DING of a pasted `*ding*`.

## Jobs

`--job N` takes a number from 1 to 9999, which alone fixes the damage, the seven customers and their cards. The machine is the same, with other wires loose, crossed or looped, and in some jobs a lever's.

An honest card is a fortune that the maker's wiring says. One or two of the seven are forged, though never the first or the last. A forgery could be restored alone, but no wiring restores it together with the cards that are pinned up. If NEVER TRUST A TALL SAILOR I FEAR is pinned, then SOON YOU WILL MEET A TALL DUCK BY THE SEA is forged, since TALL can't lead to two drums. The maker's wiring says no forgery, so someone who knows that wiring can spot one. Type `refuse`, and a forger owns up and leaves with the card. An honest customer protests and stays.

| This | Costs |
|-|-|
| A solder that moves a wire | 1 point |
| Refusing an honest customer | 3 points each time |
| Anything else, including `cut` and `undo` | nothing, but undo gives no points back |

Low is good. Par is the fewest solders that restore all the honest cards at once, and it's at least 10. It counts cards that you haven't seen yet, so making it can take luck or a second try. Not every fault needs mending, and the maker's routes aren't always the cheapest. Your score is fixed when the last customer leaves, and you may go on tinkering.

## What's proved

These hold for every wiring and every command, in the story and in each job. They cover what the game decides in a turn. Reading what you typed, and printing the answer, are only tested.

A *winding* turns at most 12 phrases. The cards *in the shop* are those that are pinned up, and the one at the counter.

What she says:
- Everything she says follows the wires as they are in that turn.
- No saying is longer than one winding. Unless she's trying a card or an `ask`, she goes on until the bell, a loose wire or the end of the winding.
- A card, or a fortune that you ask for, is restored just when some route from the crank to the bell gives exactly its words on one winding. Otherwise the route that's shown gets as far through the words as any does.
- `listen` starts where you said, `cards` reads each card in the shop in order, and `ask` tries the words that it was given.
- `again` gives the phrases and closing sound of your latest `listen`, just when the wires still give them from the same start. Otherwise it says that she can't, or that you haven't listened yet. It moves no wire, costs no points and makes no difference to the next turn.

The wires:
- Only a solder, a cut or an undo moves a wire, and it moves just that one.
- Undo takes back your changes, latest first, and puts each wire back where it was. There's no redo.
- When a wire moves, you're told which, where it led before, and just which cards in the shop it spoiled. She reads out each of those cards, each that it restored, and each unrestored one whose best route changed. The gauge speaks last.
- A pin drops just for a spoiled card that is pinned up. If the card at the counter is spoiled, you're told that it's still there, whether it's honest or forged.

The customers:
- A customer leaves happy only while every card in the shop is restored. After a wire moves or a forger leaves, nobody is kept waiting if they all are.
- No customer is skipped. After the opening, you're told of each who leaves or arrives, and each new card is tried. She bows once for each who leaves happy, and never for a forger. The finale comes just when the seventh leaves.
- You can finish from any mess. Cut the crank's wire, and solder every wire as its maker did. That restores all the honest cards at once, and in a job you then refuse whoever is left waiting.

Jobs:
- `refuse` sends a customer away just when no wiring could restore their card together with the pinned ones.
- The score rises by just the costs above, and stays fixed once the last customer has left.
- Par is the fewest solders that restore all the honest cards at once. A job can be finished from its start in exactly par, and never in less, whatever you cut or undo.

Working out a turn and putting it into words always end, however the wires loop. Neither crashes, unless memory or the stack runs out.

For the exact claims, start with src/game.stet, src/turn_rules.stet, src/promises/ and src/setup.stet.

## What's only tested

- Reading your commands, including that every solder and cut can be typed and that `ask` gives the same answer whichever gaps and apostrophes you use, and reading `--job`.
- Splitting phrases into words. The proofs take those words as given, and a test checks that they match the story's seven printed cards.
- The printed lines, including all that `probe`, `drums`, `score` and `help` show. A test player types random sittings into the real program, from any stage of the story or of a job, and keeps its own picture of the wires (src/player.tests). It holds every saying, label, verdict, count of words, probe, score and piece of news to that picture, using a separate search of its own (src/model.tests).
- That the words of the warning about a spoiled card don't show whether it's forged.
- That `again` lays a saying out as before, and that it changes none of the lines that other commands print.
- The reason that's given when the machine can't finish a card.
- What the opening turn shows, and that the news after a change comes in the right order, with nothing repeated or added.
- That complaints name the right fault and drum, that mending what troubles the machine wins the game, which thanks it means to give, and which phrases you've heard.
- That a job is the same whatever the `--seed`.
- That making up a job ends without a crash. test/jobs.sh opens all 9999.
- That a job has one or two forgeries and all three kinds of fault, that its cards read well, that it repeats no card, name or line, and that the gauge passes over a forgery. These are tried on a sample of jobs and cards.

## What's checked at run time

A job is drawn from its number, and drawn again until it passes a proved check: the maker's wiring says each honest card, each forgery can be restored alone but not with the honest cards before it, the first and the last are honest, the first doesn't start restored, and par is at least 10.

The depth of the stack is checked in the searches for a card's routes, which go no further than one winding. The build keeps a few other checks. Those in a turn are proved never to fail, and those in making up a job are only tested.
