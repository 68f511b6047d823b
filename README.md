# Resolder the Fortune Machine

Repair a fairground oracle by rewiring its phrase drums. Seven customers bring back cards that it printed decades ago, and you restore them all, while it complains and thanks you through the same faulty wires.

    stet build
    tmp/main

Add `--seed 3` to make the drums spin the same way each time.

## Playing

There are ten drums, A to J. From each phrase, one wire runs to the drum that speaks next, or to the bell. The machine's words are on the lines with a bar, over the labels of their phrases:

    Her gauge quivers.
      | SOMETHING IS LOOSE IN  MY  RUSTY  BOOT  I FEAR  *ding*
        G1                     C3  D7     I2    F3

| Type | To |
|-|-|
| `listen` | hear a fortune. `listen gauge` asks where it hurts, and `listen bow` asks for thanks |
| `listen D` | start from drum D, to learn the phrases on it |
| `drums` | list the phrases that you've heard |
| `probe B` | see where drum B's wires lead. `probe B1` and `probe crank` show one wire |
| `solder B1 D` | move a wire to a drum, or to the bell with `solder B1 bell` |
| `cut B1`, `undo` | leave a wire loose, or take back a change |
| `cards` | see how far the machine gets through each card |
| `ask never trust a tall sailor` | try a fortune of your own |
| `help`, `quit` | list these, or stop. Nothing is saved |

## What's proved

These hold for every wiring, in each turn that doesn't crash.

- Every fortune, complaint, thank-you and try at a card is a route along the wires as they are in that turn.
- A card is restored only by a route from the crank to the bell with exactly its words. A customer leaves happy only if their card is restored, and the finale comes only if all seven are.
- The search for a card finds such a route whenever one winding can turn it. Otherwise it finds a route that gets as far through the words as any does.
- No saying has more than 12 phrases, and working out a turn always ends, however the wires loop.
- Only a solder, a cut or an undo moves a wire, and it moves just that one.

## What's only tested

- Reading your commands, splitting phrases into words, and printing the routes and verdicts.
- That the game can be won from any mess, and that mending what troubles the machine gets you there.
- That complaints name the right drum, that customers come in order, and that undo goes back to the right wire.
