# Resolder the Fortune Machine

This is a puzzle game for the terminal, in which you repair a fairground oracle by rewiring her phrase drums. Seven customers bring back cards that she printed decades ago, and your task is to make her say them all again. She complains and thanks you as you work, through the same faulty wires.

To build the game and start it, run:

    stet build
    tmp/main

Add `--seed 3` to make the drums spin the same way each time, or `--job 12` to play a numbered job in place of the story.

## How to play

The machine has ten drums of phrases, A to J. From each phrase, one wire runs to the drum that speaks next, or to the bell. Three levers start her talking: the crank for a fortune, the gauge for a complaint and the bow for her thanks. One *winding* turns at most 12 phrases.

A card is *restored* when some route from the crank to the bell gives exactly its words on one winding. Any such route will do, and not just her maker's. A happy customer pins their card up, and you have to keep it restored. The cards *in the shop* are the pinned ones and the one at the counter, and the next customer comes once they're all restored at the same time.

### Your first card

Start with `tmp/main --seed 1`. After the welcome, Mrs Odell brings a card that says SOON YOU WILL MEET A TALL STRANGER BY THE SEA, and the machine falls short. The machine's words are on the lines with a bar, over the labels of their phrases:

    Card 1, for Mrs Odell: 4 of 10 words
      | SOON  YOU WILL MEET  *fzzt*
        A1    B1
    The current goes nowhere. Still to say: A TALL STRANGER BY THE SEA

    Her gauge quivers.
      | SOMETHING IS LOOSE IN  MY  RUSTY  BOOT  I FEAR  *ding*
        G1                     C3  D7     I2    F3

She stopped after B1, and she complains of the Boot, which is drum B. Type `probe B1` to find the fault:

      B1   YOU WILL MEET             -> loose

The card's next word is A. You've just heard MY from drum C, so that's a likely drum for it, and you could use `listen C` to make sure. Type `solder B1 C`:

    A curl of smoke. The wire from B1 now runs to C, the Crown. (Before: loose.)

    Card 1, for Mrs Odell: RESTORED
      | SOON  YOU WILL MEET  A   TALL  STRANGER  BY THE SEA  *ding*
        A1    B1             C1  D2    E1        F1

Mrs Odell pins up her card, and the next customer comes in.

### Commands

| Type | To |
|-|-|
| `listen` | hear a fortune. `listen gauge` asks where it hurts, and `listen bow` asks for thanks |
| `listen D` | start from drum D, to learn the phrases on it |
| `again` | hear your last listen once more, so long as the wires still give it |
| `drums` | list the phrases that you've heard |
| `probe B` | see where drum B's wires lead. `probe B1` and `probe crank` show one wire |
| `solder B1 D` | move a wire to a drum, or to the bell with `solder B1 bell` |
| `cut B1`, `undo` | leave a wire loose, or take back a change |
| `cards` | see how far the machine gets through each card |
| `ask never trust a tall sailor` | try a fortune of your own |
| `refuse`, `score` | in a job, turn away the customer at the counter, or see your score and par |
| `help`, `quit` | list these, or stop. Nothing is saved |

`ask` splits what you type into words by these rules:
- The apostrophes are `'`, `‘`, `’`, `ʼ` (U+02BC), `´` (U+00B4), `＇` (U+FF07) and the backtick. Inside a word, each is taken and shown as the straight one. At either end of a word, it's a quotation mark, and is dropped.
- Spaces, all other punctuation and the marks `$ + < = > ^ | ~` are gaps between words. So `long-lost` is two, and you can paste a saying with its bar.
- Other symbols, such as emoji, count as words or parts of words. So does the DING of a pasted `*ding*`.

### Jobs

`--job N` takes a number from 1 to 9999, which alone fixes the damage, the seven customers and their cards. The machine is the same, with other wires loose, crossed or looped, and in some jobs a lever's.

An honest card is a fortune that the maker's wiring says. One or two of the seven are forged, though never the first or the last. A forgery could be restored alone, but no wiring restores it together with the cards that are pinned up. If NEVER TRUST A TALL SAILOR I FEAR is pinned, then SOON YOU WILL MEET A TALL DUCK BY THE SEA is forged, since TALL can't lead to two drums. The maker's wiring says no forgery, so someone who knows that wiring can spot one. Type `refuse`, and a forger owns up and leaves with the card. An honest customer protests and stays.

| This | Costs |
|-|-|
| A solder that moves a wire | 1 point |
| Refusing an honest customer | 3 points each time |
| Anything else, including `cut` and `undo` | nothing, but undo gives no points back |

Low is good. Par is the fewest solders that restore all the honest cards at once, and it's at least 10. It counts cards that you haven't seen yet, so making it can take luck or a second try. Not every fault needs mending, and the maker's routes aren't always the cheapest. Your score is fixed when the last customer leaves, and you may go on tinkering.

## What's proved

The proofs cover what the game decides in a turn, for every wiring and every command, in the story and in each job. They don't cover reading what you typed, or printing the answer.

### She follows her wires
- Everything she says follows the wires as they are in that turn.
- No saying is longer than one winding. Unless she's trying a card or an `ask`, she goes on until the bell, a loose wire or the end of the winding.
- A card, or a fortune that you ask for, is called restored just when it is. Otherwise the route that's shown gets as far through the words as any does.
- `listen` starts where you said, `cards` reads each card in the shop in order, and `ask` tries the words that it was given.
- `again` gives the phrases and closing sound of your latest `listen`, just when the wires still give them from the same start. Otherwise it says that she can't, or that you haven't listened yet. It moves no wire, costs no points and makes no difference to the next turn.

### Only you move a wire
- Only a solder, a cut or an undo moves a wire, and it moves just that one.
- Undo takes back your changes, latest first, and puts each wire back where it was. There's no redo.
- When a wire moves, you're told which, where it led before, and just which cards in the shop it spoiled. She reads out each of those cards, each that it restored, and each unrestored one whose best route changed. The gauge speaks last.
- A pin drops just for a spoiled card that is pinned up. If the card at the counter is spoiled, you're told that it's still there, whether it's honest or forged.

### Every customer gets their turn
- A customer leaves happy only while every card in the shop is restored. After a wire moves or a forger leaves, nobody is kept waiting if they all are.
- No customer is skipped. After the opening, you're told of each who leaves or arrives, and each new card is tried.
- She bows once for each who leaves happy, and never for a forger. The finale comes just when the seventh leaves.

### A job is fair
- `refuse` sends a customer away just when no wiring could restore their card together with the pinned ones.
- The score rises by just the costs above, and stays fixed once the last customer has left.
- Par really is the fewest solders that restore all the honest cards at once. A job can be finished from its start in exactly par, and never in less, whatever you cut or undo.

### You can't get stuck
- You can finish from any mess. Cut the crank's wire, and solder every wire as her maker did. That restores all the honest cards at once, and in a job you then refuse whoever is left waiting.
- Working out a turn and putting it into words always end, however the wires loop. Neither crashes, unless memory or the stack runs out.

## What's only tested

### What you type
- Tests cover the reading of `--job` and of your commands. They check that every solder and cut can be typed, and that `ask` gives the same answer whichever gaps and apostrophes you use.

### What's printed
- The printed lines are only tested, including all that `probe`, `drums`, `score` and `help` show. A test player types random sittings into the real program, from any stage of the story or of a job. It holds every saying, label, verdict, count of words, probe, score and piece of news to its own picture of the wires, using a separate search.
- The same player checks the opening turn, the reason that's given when she can't finish a card, and which phrases you've heard. It expects the news after a change in the right order, with nothing repeated or added.
- Tests check that the words of the warning about a spoiled card don't show whether it's forged.
- Tests check that `again` lays a saying out as before, and changes none of the lines that other commands print.

### What she says
- The proofs take the words of each phrase as given. A test checks that they match the story's seven printed cards.
- Tests check that her complaints name the right fault and drum, that mending what troubles her wins the game, and which thanks she means to give.

### How a job is made
- A script opens all 9999 jobs, to show that making one ends without a crash. A test checks that a job is the same whatever the `--seed`.
- A sample of jobs and cards is tried for the rest. Each job has one or two forgeries and all three kinds of fault, its cards read well, it repeats no card, name or line, and the gauge passes over a forgery.

## What's checked at run time

A job is drawn from its number, and drawn again until it passes this proved check:
- The maker's wiring says each honest card.
- Each forgery can be restored alone, but not with the honest cards before it.
- The first and the last cards are honest, and the first doesn't start restored.
- Each honest customer has a protest to make.
- Par is at least 10.

The depth of the stack is checked in the searches for a card's routes, which go no further than one winding. The build keeps a few other checks. Those in a turn are proved never to fail, and those in making up a job are only tested.

## Working on the program

Run `stet prove --thorough` for the proofs, and `stet test --thorough --scripts` for the tests. NOTES.md has the rules that a change has to keep.

| To find | Look in |
|-|-|
| How a line becomes a command, a turn and an answer | src/commands.stet, src/game.stet and src/view.stet |
| The exact claims | src/game.stet, src/turn_rules.stet, src/promises/ and src/setup.stet, to start with |
| A module's own tests | the module itself, or the .tests file beside it |
| The tests that play whole sittings | src/sittings/ |
| The test player and its separate search | src/player.tests and src/model.tests |
| The scripts that try every job and the largest inputs | test/ |
