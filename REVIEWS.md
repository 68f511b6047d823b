# Reviews

The owner has settled all the points in the two reviews of 2027-01-07. The warning for a card at the counter, and the gaps and apostrophes in `ask`, were mended. The rest stand as the program has them.

## 2027-01-07, at 1826d2d

No bug found.

### What I tried
All of it was on the built program, and the first two were checked by a separate model, which isn't committed.
- All 9999 jobs. Each has seven different cards and names, one or two true forgeries in the allowed places, all three kinds of fault, and the right par. Each was played to its finale in exactly par.
- 1000 random sittings of 600 commands, in the story and in jobs, ending at every stage. Sayings, verdicts, reasons, complaints, spoiled cards, heard phrases, probes, scores, undo and `again` all agreed with the wires. Leaving out every `again` changed nothing else.
- The five cases of the `again` ticket, and odd values of `--job` and `--seed`.
- CR LF, a byte-order mark, bad UTF-8, control characters, typeset punctuation, random bytes, its own output as input, a 10 MB `ask` (under 1 s, 500 MB) and a job of 90,000 commands.
- A line at a time through a pipe and a terminal, a closed input and a full output.

### For the owner to decide
None of these breaks SPEC.md or README.md. The examples are in the story, with `--seed 1`.
1. **`again` can't always bring back what scrolled away.** After `listen d` and `cut d5`, it prints `You wind her back, but her wires have changed and she can't say it now.` Its ticket asks for the saying however long ago it was, but SPEC.md says that all she says follows the present wires. So someone who is studying a garbled saying loses it by mending a wire that it ran along, and has to undo the repair to hear it. This is the open question in NOTES.md.
2. **`again` can complain of a fault that has been mended.** After `listen gauge` and `solder b1 c`, the gauge says THE WIRES ARE CROSSED IN RUSTY ANCHOR I FEAR, but `again` still says SOMETHING IS LOOSE IN MY POOR STRANGER I FEAR, which was about B1. The ticket asks for this, and the saying's route is still there.
3. **`ask` takes some marks for part of a word.** After `solder b1 c`, she can say `"soon you will meet a tall stranger by the sea"` in quotation marks, but gets through 0 of its 10 words in backticks. The same goes for `<` and `>`, and a saying that's pasted with its leading `|` gets nowhere either. NOTES.md says that any punctuation is a gap, and Unicode counts these as symbols. The mark does show under "Still to say".

## 2027-01-07, second review, at e9f3a64

No bug found.

### What I tried
I looked where the first review didn't, all on the built program.
- Playing badly. I played all 9999 jobs without knowing the later cards, and again restoring each forgery before refusing it. Every card could be restored, and the finale came once, with the right score, remark and number of bows.
- Signs of a forgery, over all jobs: the customer's name and place in the queue, and the card's length, words and ending. Only the ending gives one away (point 2). No two jobs have the same damage, the same seven cards or the same queue.
- Older builds, with 500 random sittings each. The story prints what it did before jobs were added, apart from the finale's mention of them. Jobs print what they did before `again`. Neither set typed `help`.
- Every assigned character of Unicode 14 in an `ask`: between words, inside a word, for a letter and for an apostrophe. None gave a wrong verdict, apart from point 4, and no control character was printed back.
- An `ask` that stops inside a phrase, or one phrase past a winding. Lines of millions of letters, apostrophes, accents, control characters or spaces, and 80,000 scores in one job, each took under a second.
- At a terminal: stopping and resuming, a resize signal, Ctrl-D in mid-line, an interrupt, a hang-up, non-blocking input, and output through a pipe. Fifty sittings without `--seed` all differed.

### For the owner to decide
None of these breaks SPEC.md or README.md.
1. **You can be told to put a forgery right.** In `--job 6`, type `solder a1 b`, `solder b4 j`, `solder j3 f`, `solder f3 bell`, `solder j3 h` and `undo`. It prints `A pin drops. That has spoiled the card of Mr Gudgeon, and nobody will leave happy until it's put right.` His card was never pinned, and it's forged, so putting it right costs a point and helps nobody. Other words for a forger alone would give him away, but they could differ for any card at the counter.
2. **Some forgeries show in their last word.** All 985 cards that end in STRANGER, SAILOR or SISTER are forged, of 14,940 forgeries. Job 8 has one. The jobs ticket asked that a card give "no other sign", but by its own rules the maker's wiring can't say any forgery, so someone who knows that wiring can spot them all.
3. **Par can take a guess.** In `--job 130`, `solder a4 c` and `solder d4 i` are the cheapest way to the first card, but the second needs D4 at E, so par is lost before you see it. This is rare: always taking the cheapest repair for the cards so far, and the maker's in a tie, makes par in all but 52 jobs.
4. **`ask` knows only three apostrophes.** With the maker's wiring, `ask never trust the mayor's goat at last` works with `'`, `‘` or `’`. With `ʼ` (U+02BC), `´` or a full-width `＇`, she gets through 2 words. The first of those looks just like a curly one under "Still to say".
