# Reviews

## 2027-01-06, of e810524

One bug, in the keys. I found no wrong verdict, ★, plan or merge, and no panic.

### The bug: an Esc is lost while the screen is busy, so a cancelled merge is made

The map has the proposal #10001 "Duplicate" in its first row, and then one exchange of 10,000 claims, a size that README.md gives times for. Moving the cursor to #1 keeps the screen waiting for a few seconds.

    python3 -c 'import json; print(json.dumps({"next_number": 10002, "claims":
      [{"number": 10001, "text": "Duplicate"}] +
      [{"number": n, "text": f"Point {n}", "under": n - 1 or None} for n in range(1, 10001)]}))' > long.json

Open a fresh copy at 80 by 24 for each case, and press the keys half a second apart, without waiting for the screen.

| Keys | The right answer | What the program did, and saved |
|-|-|-|
| `M`, `j`, Esc, `n`, "Hi", Enter | Esc cancels the merge, as in the ticket's case 1, and "Hi" is a new proposal. | "Merged #10001 into #1." #10001 is gone, and there's no "Hi". |
| `j`, Esc, `a`, "Budget", Enter | "Budget" is a new objection to #1. | #1 and its whole thread are deleted, and the one claim that's left reads "Duplicatet". The notice is just "Reworded. No verdict changed." |

Both give the right answer if you wait for the screen before Esc. Undo doesn't outlast the program, so after `q` the loss is for good. The first case also happens on a map of four claims, if Esc and `n` arrive together, as they may over a slow connection.

### For the owner to decide

README.md or NOTES.md names each of these gaps.

- **An "at most" plan can be far too long, even on a small map.** One of 78 claims had a tangle of 15 claims and 82 cross-links, and apart from that, 60 objections that one rebuttal would fell together. The advice was "at most 67 rebuttals", where 8 do. The tangle alone gets its shortest plan, of 7.
- **After a failed save, an export can give a number that means another claim in the map.** Two copies each added a #4, and the one that couldn't save exported. The summary's #4 was "B", and the map's was "A". The screen said "Not saved", but the summary's readers aren't told.
- **`y` replaces what was written after the question was asked.** I changed the summary's file while the question was open, and that change was lost.
- **The screen waits for the ★s with no sign that it's busy.** README.md says that it waits after each change, but it also does when the cursor enters the thread of a fallen proposal, as in the bug above.

I noticed these too, and don't count them as bugs.

- If NAME.summary.md is a symbolic link to docs/s.md, `x` and `y` end in "access is denied", though the user may write that file.
- If there's no #3, a search for "#3" goes to a claim that says "see #31", with no notice. Someone who looks for a merged claim could be misled.
- A save leaves the map's other hard links with the old map.

### What I tried

All of it was through the built program.

- Over 11,000 random maps of 4 to 26 claims, with circles and shuffled numbers. The ★s, and over 10,000 plans of up to five rebuttals with their ☆s, matched trying every set. One map of 26 claims got "at most", with a plan that was the shortest.
- 1,200 random merges by keys, some undone or redone, against a model written from the ticket. Where the kept claim was under the duplicate, I compared only the attacks.
- Two copies saving at once, 300 times, also through a link and with no file yet. No work was lost. I didn't try an editor's write in the instant after the check.
- Maps that were empty, cut short or doubled, or had repeated or unknown fields, which were all refused. A map that was cut short, removed or relinked while open, a missing folder, odd file names, and a terminal closed just after a change.
- Pasted line breaks, emoji and right-to-left text, a claim taller than its panel, and screens from 1 by 1 to 300 by 80.
- Summaries of dense tangles among 2,000 claims, which took up to 0.6 s, and of 10,000 claims, which took up to 2.3 s.
