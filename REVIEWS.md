# Reviews

## 2027-01-06, of e810524

One bug, in the keys. I found no wrong verdict, ★, plan or merge, and no panic.

### The bug: an Esc is lost while the screen is busy, so a cancelled merge is made

The map has the proposal #10001 "Duplicate" in its first row, and then one exchange of 10,000 claims, a size that README.md gives times for. Moving the cursor to #1 keeps the screen waiting for a few seconds.

    python3 -c 'import json; print(json.dumps({"next_number": 10002, "claims":
      [{"number": 10001, "text": "Duplicate"}] +
      [{"number": n, "text": f"Point {n}", "under": n - 1 or None} for n in range(1, 10001)]}))' > long.json

Open a fresh copy at 80 by 24 for each case, and press the keys half a second apart, without waiting for the screen.

| Keys | The right answer | What the program did, and saved |
|-|-|-|
| `M`, `j`, Esc, `n`, "Hi", Enter | Esc cancels the merge, as in the ticket's case 1, and "Hi" is a new proposal. | "Merged #10001 into #1." #10001 is gone, and there's no "Hi". |
| `j`, Esc, `a`, "Budget", Enter | "Budget" is a new objection to #1. | #1 and its whole thread are deleted, and the one claim that's left reads "Duplicatet". The notice is just "Reworded. No verdict changed." |

Both give the right answer if you wait for the screen before Esc. Undo doesn't outlast the program, so after `q` the loss is for good. The first case also happens on a map of four claims, if Esc and `n` arrive together, as they may over a slow connection.

### For the owner to decide

README.md or NOTES.md names each of these gaps.

- **An "at most" plan can be far too long, even on a small map.** One of 78 claims had a tangle of 15 claims and 82 cross-links, and apart from that, 60 objections that one rebuttal would fell together. The advice was "at most 67 rebuttals", where 8 do. The tangle alone gets its shortest plan, of 7.
- **After a failed save, an export can give a number that means another claim in the map.** Two copies each added a #4, and the one that couldn't save exported. The summary's #4 was "B", and the map's was "A". The screen said "Not saved", but the summary's readers aren't told.
- **`y` replaces what was written after the question was asked.** I changed the summary's file while the question was open, and that change was lost.
- **The screen waits for the ★s with no sign that it's busy.** README.md says that it waits after each change, but it also does when the cursor enters the thread of a fallen proposal, as in the bug above.

I noticed these too, and don't count them as bugs.

- If NAME.summary.md is a symbolic link to docs/s.md, `x` and `y` end in "access is denied", though the user may write that file.
- If there's no #3, a search for "#3" goes to a claim that says "see #31", with no notice. Someone who looks for a merged claim could be misled.
- A save leaves the map's other hard links with the old map.

### What I tried

All of it was through the built program.

- Over 11,000 random maps of 4 to 26 claims, with circles and shuffled numbers. The ★s, and over 10,000 plans of up to five rebuttals with their ☆s, matched trying every set. One map of 26 claims got "at most", with a plan that was the shortest.
- 1,200 random merges by keys, some undone or redone, against a model written from the ticket. Where the kept claim was under the duplicate, I compared only the attacks.
- Two copies saving at once, 300 times, also through a link and with no file yet. No work was lost. I didn't try an editor's write in the instant after the check.
- Maps that were empty, cut short or doubled, or had repeated or unknown fields, which were all refused. A map that was cut short, removed or relinked while open, a missing folder, odd file names, and a terminal closed just after a change.
- Pasted line breaks, emoji and right-to-left text, a claim taller than its panel, and screens from 1 by 1 to 300 by 80.
- Summaries of dense tangles among 2,000 claims, which took up to 0.6 s, and of 10,000 claims, which took up to 2.3 s.

## 2027-01-06, a second review, of 1e7a73d

Two more bugs: one loses work, and one is a slow plan. Both need a map that's very large or very tangled. I found no wrong verdict, reason, plan or edit, and no panic. The code hasn't changed, so the lost Esc above is still open.

This Python makes the maps. The knot is a proposal with 15 claims and 107 cross-links behind it, and was the slowest of 400 such.

    import json, random
    def save(name, rows):
        claims = [{"number": n, "text": f"Point {n}", "under": u, "links": l} for n, u, l in rows]
        json.dump({"next_number": len(rows) + 1, "claims": claims}, open(name, "w"))
    save("long.json", [(n, n - 1 or None, []) for n in range(1, 20001)])
    r = random.Random(160)
    odds = lambda n, m: .8 if (n < 11) != (m < 11) else .3 * (n < 11)
    knot = [(1, None, [])] + [(n, 1 if n < 11 else None,
        [m for m in range(2, 17) if m != n and r.random() < odds(n, m)]) for n in range(2, 17)]
    more = list(range(17, 116))
    save("many.json", [(n, u, l + more if u else l) for n, u, l in knot] + [(n, None, []) for n in more])
    for size in 2000, 10000:
        save(f"knot{size}.json", knot + [(17, None, [])] +
            [(n, r.randrange(17, n), [r.randint(17, size)]) for n in range(18, size + 1)])

### Bug 1: unsaved work is lost if the terminal is closed while the screen is busy

Open a fresh copy for each case. Half a second after the last key, close the terminal, or send SIGTERM.

| Map | What to do | The right answer | What the program did |
|-|-|-|-|
| many.json, of 115 claims | Run `echo >> many.json` in another shell, as someone else's change. Press `n`, "Mine", Enter, and wait for "Not saved". Press `x`. | "Mine" is in many.1.unsaved.json, as README.md and NOTES.md promise at exit, even after a signal. | It ended after 5 s, with no copy of the map and no summary. All the work since the last good save is gone. |
| long.json | The same, with Home in place of `x`. | "Mine" is in long.1.unsaved.json. | It ended after 5 s, with no copy. |
| long.json, which nobody else changes | Press `e`, " Mine", Enter, and `q` if you like. | The map reopens with #1 reworded, by rule 7. | It ended after 5 s, and the rewording is in no file. |

After SIGTERM it prints "stopped: the grace period after a signal ran out", but not the map, nor that work was lost. Closing the terminal loses the last two on knot10000.json as well. Nothing was lost when I waited for the screen first, or when it had less than 5 s of work left.

### Bug 2: claims that have nothing to do with a plan make it take up to a minute

NOTES.md says that with 2,000 claims and as many cross-links, planning for one claim takes about a second at most. In these maps no attack joins the knot to the rest. Taken apart, the knot's summary takes about 0.5 s and the rest's under 0.1 s, so a second would do for either map.

| Map | `--summary` | The screen, after rewording #1 |
|-|-|-|
| knot2000.json, with 2,090 cross-links | 4.5 s | 1 s |
| knot10000.json, with 10,090 | 52 s | 12 s |

### For the owner to decide

- **An export can be out of date, with no warning.** With a copy of examples/database.json open, I added a reply to #4 in its file, as a teammate might, which rescues #1. `x` said just "Exported", and wrote "Proposal #1 falls". Someone else's change is noticed only once you make one of your own.
- **An export can wait much longer than README.md suggests.** That gives 2.5 s for 100 proposals behind one tangle. The summary of many.json, which is such a map, took 12 s.
- **Merging a claim into one further down its own thread can make a circle.** This bears on the open question in NOTES.md. With #2 under #1 and #3 under #2, merging #1 into #3 leaves both the others undecided, though #1 and #3 both stood. The preview does say so.

I noticed these too, and don't count them as bugs.

- A search for "doesn't" misses "doesn’t", and a space misses a no-break space. Both are common in pasted text.
- The summary of a map that only its owner can read (mode 600) can be read by everyone (644).

### What I tried

All of it was through the built program, with the screens in tmux.

- 10,000 random maps, many with claims that attack ten or more others. Every verdict, every attacker that a reason names and every circle matched a model. On maps of 17 to 23 claims, 4,766 plans and their ☆s matched trying every set, and 1,203 of those took over five rebuttals. On maps of 40 to 150, 4,812 kept their length and ☆s when the claims were renumbered.
- 2,000 sessions of 25 adds, moves, links, merges, reorderings, deletions, undos and redos, typed ahead in one burst. The saved nesting, order of siblings, order of links and next number matched a model. In 3,723 of the merges, the kept claim was under the duplicate.
- The mouse while choosing a target and behind a prompt, Tab, resizing while typing, a paste outside a prompt, and a paste of 1 MB.
- SIGTERM, SIGHUP, SIGINT and SIGQUIT just after a change, and Ctrl-Z followed by `fg`, `kill` or a closed terminal, each with and without a failing save. On a small map, no work was lost.
- Searches in Greek, Turkish, German and Korean, the last claim number, a map given as a pipe or a device, and output that's redirected.
- Typing on six shapes of 10,000 claims, also with a preview showing. A key took 15 ms at most, on average.
