# Reviews

## 2027-01-07, at 1826d2d

No bug found.

### What I tried
All of it was on the built program, and the first two were checked by a separate model, which isn't committed.
- All 9999 jobs. Each has seven different cards and names, one or two true forgeries in the allowed places, all three kinds of fault, and the right par. Each was played to its finale in exactly par.
- 1000 random sittings of 600 commands, in the story and in jobs, ending at every stage. Sayings, verdicts, reasons, complaints, spoiled cards, heard phrases, probes, scores, undo and `again` all agreed with the wires. Leaving out every `again` changed nothing else.
- The five cases of the `again` ticket, and odd values of `--job` and `--seed`.
- CR LF, a byte-order mark, bad UTF-8, control characters, typeset punctuation, random bytes, its own output as input, a 10 MB `ask` (under 1 s, 500 MB) and a job of 90,000 commands.
- A line at a time through a pipe and a terminal, a closed input and a full output.

### For the owner to decide
None of these breaks SPEC.md or README.md. The examples are in the story, with `--seed 1`.
1. **`again` can't always bring back what scrolled away.** After `listen d` and `cut d5`, it prints `You wind her back, but her wires have changed and she can't say it now.` Its ticket asks for the saying however long ago it was, but SPEC.md says that all she says follows the present wires. So someone who is studying a garbled saying loses it by mending a wire that it ran along, and has to undo the repair to hear it. This is the open question in NOTES.md.
2. **`again` can complain of a fault that has been mended.** After `listen gauge` and `solder b1 c`, the gauge says THE WIRES ARE CROSSED IN RUSTY ANCHOR I FEAR, but `again` still says SOMETHING IS LOOSE IN MY POOR STRANGER I FEAR, which was about B1. The ticket asks for this, and the saying's route is still there.
3. **`ask` takes some marks for part of a word.** After `solder b1 c`, she can say `"soon you will meet a tall stranger by the sea"` in quotation marks, but gets through 0 of its 10 words in backticks. The same goes for `<` and `>`, and a saying that's pasted with its leading `|` gets nowhere either. NOTES.md says that any punctuation is a gap, and Unicode counts these as symbols. The mark does show under "Still to say".
