# Map of Objections

This is a full-screen terminal program for a team whose debate has grown too long to follow. You enter each claim under the one that it attacks. The program works out which claims survive, shows where one more reply would rescue a proposal, and exports a summary with the reasons for each verdict.

A claim stands (✓) when all its attackers have fallen, and falls (✗) when a standing claim attacks it. A circle of attacks that nothing outside settles stays undecided (?).

## Your first map

Build the program, and start a map. The folder tmp/ is a good place to try it, since git ignores that.

    stet build
    cd tmp
    ./main launch.json

Enter four claims. For each, press the keys, type the words and press Enter.

| Press | Type | What that does |
|-|-|-|
| `n` | Ship on Friday | It adds a proposal, which is a claim that isn't under another. |
| `a` | The tests are flaky | It attacks the claim under the cursor, and the cursor goes to the new claim. |
| `a` | We fixed them | It replies to that objection. |
| `k` `k` `a` | Nobody is on call | It goes up to the proposal, and attacks it again. |

The screen now lists these claims, and below them the reasons for the one under the cursor.

    ✗ #1 Ship on Friday
    ↳ ✗ #2 The tests are flaky
      ↳ ✓ #3 We fixed them
    ↳ ✓ #4 Nobody is on call ★ rebut to rescue #1

The proposal falls, because nobody has answered #4. A ★ marks each claim where one rebuttal would rescue it. A rebuttal is a new, unchallenged claim that attacks one other, and a claim is rescued only if it then stands.

Press `x` to export the summary to launch.summary.md, and `q` to quit. Read that file, or print the same Markdown without opening the screen:

    ./main launch.json --summary

It gives each proposal's whole chain of reasons and its advice, and then every verdict.

    # Map of Objections

    4 claims: 2 standing, 2 fallen, 0 undecided.

    ## Proposal #1 falls: Ship on Friday

    - ✗ #1 “Ship on Friday” falls because #4 attacks it and stands.
    - ✓ #4 “Nobody is on call” stands because nobody has challenged it.

    To rescue #1, rebut #4.

    ## Every claim

    Each settled verdict follows from those above it. Undecided claims come last.

    - ✓ #3 “We fixed them” stands because nobody has challenged it.
    - ✗ #2 “The tests are flaky” falls because #3 attacks it and stands.
    - ✓ #4 “Nobody is on call” stands because nobody has challenged it.
    - ✗ #1 “Ship on Friday” falls because #4 attacks it and stands.

The map was saved as you typed, and `./main launch.json` opens it again. In its file, `under` is the claim that one is nested under, and `links` lists any others that it attacks.

    {
      "next_number": 5,
      "claims": [
        {
          "number": 1,
          "text": "Ship on Friday",
          "links": []
        },
        {
          "number": 2,
          "text": "The tests are flaky",
          "under": 1,
          "links": []
        },
        {
          "number": 3,
          "text": "We fixed them",
          "under": 2,
          "links": []
        },
        {
          "number": 4,
          "text": "Nobody is on call",
          "under": 1,
          "links": []
        }
      ]
    }

For a larger debate, with cross-links (→) and a circle, open a copy of the example:

    cp ../examples/database.json .
    ./main database.json

## The keys

| Keys | What they do |
|-|-|
| `↑` `↓` `k` `j` | Move the cursor |
| `/` | Find a claim by its words or its number |
| `Tab` | Switch between the claims and the reasons, to scroll them |
| `n`, `a` | Enter a new proposal, or an attack on this claim |
| `e`, `d` | Reword this claim, or delete it and all that's under it |
| `m`, `l` | Move or cross-link this claim. Go to a target, see what would change, and press Enter. Linking again unlinks |
| `M` | Merge this duplicate into another claim. Go to the one to keep, see what would change, and press Enter |
| `p` | Make this claim a proposal |
| `K` `J` | Move this claim up or down among its siblings |
| `r` | Go to the next ★ or ☆ |
| `g` | Show the ★s or ☆s that rescue this claim instead of its proposal, until Esc |
| `u`, `U` | Undo, redo |
| `x` | Export the summary of NAME.json to NAME.summary.md, in the working folder |
| `?`, `q` | Help, quit |

A preview, or the notice after a change, lists the verdicts that change, with proposals first. If they don't fit on its line, it ends with a count of the rest, as in "#4 stands, and 5 more."

## Plans

If no single rebuttal would do, the advice gives a shortest plan, as in "Rescuing #1 takes 2 rebuttals. Rebut #4, #13." Of several, it's the one with the lowest numbers, and every claim that's in any of them has a ☆. Advice that doesn't fit ends with a count of the rest. The summary gives it in full, with a line for each claim of the plan, and then names any other claims that have a ☆. Nothing can rescue a claim that attacks itself.

On a very tangled map, the advice may say "at most". That plan works, but there may be a shorter one.

## Merging

If a point was entered twice, press `M` on the duplicate, and choose the claim to keep. That keeps its number, words and place. The duplicate goes, and its replies go last under the kept claim. Links to the duplicate become links to the kept claim, which also gets a link to each claim that the duplicate attacked. New links go last, and none is added for an attack that's already there. An attack by one of the two on the other is dropped. One `u` takes it all back.

A kept claim that's nested under the duplicate, at any depth, can't stay there. It takes the duplicate's place, and a link keeps its attack on its former parent, unless that was the duplicate.

## What's proved, and what's only tested

The compiler proves the points that are listed here, for every map. Whatever is called only tested has been tried on examples and on generated maps. The proofs don't rule out a crash or an endless loop, and they don't cover the keys. That each key is read, and makes the change that you asked for, is only tested.

**Verdicts**

- A claim stands exactly when all its attackers have fallen, and falls exactly when one of them stands. Its attackers are the claims nested directly under it or linked to it. No standing claim attacks another.
- A claim stands or falls only on the strength of claims that were settled before it, so a circle that nothing outside settles stays undecided.
- Reordering siblings never changes a verdict.

**Plans**

- A plan is offered only if no single rebuttal would rescue the claim. There's always one then, unless the claim attacks itself, in which case no rebuttals would do.
- A plan that says "at most" would fail without any one of its claims, and only they have a ☆.

That a plan works is checked on every call. The rest is only tested: that a plan without "at most" is the shortest with the lowest numbers, which claims then have a ☆, when the search stops, that each group gets its share, and that reordering and reopening change none of this.

**Changes**

- After any change, and in any file that's opened, the outline has each claim exactly once, under its parent. No claim is nested under itself, no link dangles, and no two claims share a number.
- A move is refused only if it would nest a claim under itself or its replies, and then it changes nothing. Otherwise it changes that one claim's parent, and no other claim.
- Adding, rewording and linking change just the one claim. Deleting removes exactly a claim and all that's under it, and the rest keep their numbers, their words and their attacks on each other.
- Merging removes just the duplicate, and the rest keep their numbers and words. The kept claim attacks, and is attacked by, just those other claims that either of the two did or was. It attacks itself exactly when one of them attacked itself, and no attack between other claims changes. Merging a claim into itself changes nothing.
- A merge nests the duplicate's replies under the kept claim, which gets the duplicate's parent if it was under the duplicate. No other claim's parent changes.
- A move, a link or a merge that changes the map is one step for undo.
- Reordering swaps a claim with its nearest sibling on that side, if it has one.
- Undo and redo each go one step, and lose no version's claims, numbers, words, nesting, links or order. Undo can always reach those of the map that was opened.
- A new claim takes the next free number, which is above every claim's and never goes back, whatever is undone, redone or deleted.

The order of siblings on the screen is only tested. So are the order of links after a merge, and that it adds none for an attack that nesting already makes.

**What the screen is drawn from**

- After every change, undo, redo and move of the cursor, the verdicts, the outline and any ★s are those of the present map, and any plan has been checked on that map.
- After each key, the stars have been found, unless the search for them was cut short. It's only tested that nothing but closing the terminal cuts one short.
- The stars and the plan are for the pinned claim, or else for the cursor's proposal, unless that stands. No pin is left on a claim that has been rescued, deleted or merged into another.
- Once the stars have been found, an objection that you enter rescues the claim that they're for exactly when its target had a ★.
- A preview is worked out for the held claim and the target under the cursor, from the very map that Enter makes. Comparing two maps finds exactly the claims whose verdicts differ.

Drawing all this is only tested. So are the wording of the previews, notices and advice, the count of what doesn't fit on a line, and where `r` goes.

**Reasons**

- Each step in a chain names real attackers with the verdicts that it needs, and the chain includes them. For a claim that stands or falls, the steps never go in a circle.
- A circle that's found is a real circle of attacks among undecided claims. That it's the one behind this claim is only tested.
- The summary's "Every claim" is ordered so that each claim comes once, each settled verdict follows from those above it, and undecided claims come last.

The sentences, and the rest of the summary, are only tested.

**Saving**

- What's saved is a valid map, and reopens with the same claims, nesting, links and next number. Turning it into JSON and back, and the order of siblings, are only tested.
- A changed map counts as unsaved until that very map has been written to its file. A save is tried before each export of it. It's only tested that one is also tried soon after a change and at exit, and that closing carries out the keys that have been read and ends in time.
- A save replaces a file only if, when it looks, that holds what the program remembers reading or writing. That it remembers rightly, and that two copies of this program take turns to save, are only tested. An editor's write in the instant after that look can be lost.
- Unless it's confirmed, an export replaces a file only if, when it looks, that holds the same text or the last that the program remembers exporting. Only an answer of yes confirms an export, and only one. That `y` alone is a yes, that the question is asked just when it should be, and that an export spares the map are only tested.
- A summary is written only if the map's file, when it's looked at after the summary has been made, holds what the program remembers reading or writing, or is missing or can't be read. A change in the instant after that look is missed. The refusal's wording, and that it asks nothing, are only tested.
- Nothing else writes to a file but the copy of an unsaved map, which only creates a new one. That the copy is made, and its name, are only tested.

### What's checked at run time

The program checks that a claim's words are one printable line, and that the cursor and the target of a change are claims that exist. Each plan is tried with the proved judge before it's shown or exported, and one that didn't work would be a panic.

### How the rest is tested

Generated sessions of keys are run beside a slow, plain model (src/screen.tests). After each gesture, the rows, marks, stars, advice, totals and cursor on the screen have to match it, and so does each preview and notice. Those that list changes are read at every width where their wording should change. Generated maps check each change, each sentence of a reason and whole summaries against the same model. Plans are compared with trying every set of claims, on maps of up to 16. On larger ones, each claim is rebutted in turn, to see that just the ☆s shorten the plan. The real program is also run on a simulated machine, with crashes, a full disk, a file that's edited behind its back, and two copies at once. Keys typed in one burst are compared with the same keys typed slowly. Scripts in test/ run the built program on large maps and on maps behind links, time maps against their separate parts, and close the terminal while the screen is busy. A test also follows "Your first map", and compares what it gets with this page.

## The fine print

### Saving

Changes are saved as you make them, and undo reaches back to when the program was started. If a save fails, the screen says so, and at exit your work goes to NAME.1.unsaved.json in the working folder, which opens like any map.

A number stays used once it has been given, whatever you undo or delete, so there can be gaps. The map's file remembers that, so a number whose save failed, or was cut short by a crash, can be given again when you reopen that file.

A save replaces the map's file with a new one, so any other hard link to it keeps the old map.

### Exporting

`x` asks before it replaces a file, unless that holds exactly what this run last exported or what would be written now. Only `y` says yes, and it replaces whatever the file holds by then. An editor's write in the instant after the check can still be lost, and the check can't see changes that an editor hasn't saved yet.

If someone else has changed the map's file, even by a blank line, `x` and `y` write nothing, ask nothing and say "Can't export: someone else has changed the map's file." Reopen the map to export it.

If NAME.summary.md is a symbolic link, such as one into another folder, the export fails with "access is denied", even if you may write to the file that it leads to.

A new summary doesn't take the map's permissions. Others may be able to read the summary of a map that only you can read.

### Finding a claim

`/` ignores case, and how an accent was typed. It doesn't treat look-alike characters as the same, so "doesn't" misses "doesn’t", and a space misses a no-break space. Both are common in pasted text.

Digits, with or without #, go to the claim with that number. If there's none, they're looked for as words, with no notice. So once #3 has been deleted or merged, "#3" may go to a claim that says "see #31".

### Esc and Alt keys

Keys do the same however fast they arrive, and Esc and the key after it are two keys. So Alt and a key is Esc and then that key. These are the exceptions, since a terminal sends the same for both:

- While you're typing, Esc and then `b`, `f`, `d` or Backspace (or Ctrl-H), if they arrive together, are Alt-b, Alt-f, Alt-d or Alt-Backspace. Those move or cut by a word. Anywhere else, Alt-d is Esc and then `d`, which is the key that deletes a claim.
- Esc and then `[`, `O`, `]`, `P` or `_`, if they arrive together, may be read with what follows as an arrow or the like, a click, a paste or a reply from the terminal.

### The limit on a plan's search

Cross-links can make a shortest plan very slow to find, so the search has a limit of **5,000,000 steps** for each claim that it plans for. Whenever cross-links make it consider another case, that costs a step for each claim and attack in the part of the map that they tie together.

A claim's objections, with the claims behind them, fall into groups that only that claim joins. Each group first gets an equal share of the limit, and what's left then goes to those that need more, smallest first. A group whose search fits in its share gets its shortest plan, whatever the others need. If any group's search is cut short, the advice says "takes at most 17 rebuttals". That plan still works, and would fail without any one of its claims, but there may be a shorter one. Only its own claims have a ☆.

- The search always finishes on a map without cross-links, or with up to 16 claims.
- It finished on all but one of 5,400 random debates of 150 claims and 15 cross-links, and none took more than 0.06 s.
- With 2,000 claims and as many cross-links it usually stops early, and the advice takes about 0.3 s.
- Claims that no attack joins to a claim don't slow its plan or its ★s, so a summary takes about as long as those of the map's separate parts.

### Waiting

The screen waits, with no sign that it's busy, while it looks for the ★s or the plan of a claim that doesn't stand. That's when a map opens, after each change, undo or redo, when the cursor enters another thread, and when a pin begins or ends. It also waits for an export, and again after `y`. Keys that you type meanwhile are kept, and take effect in order.

- The search for ★s can take quadratic time, for one proposal or for all of them. The slowest shapes in test/large.py take about 0.3 s with 2,000 claims and 7 s with 10,000, plans included. One exchange of 20,000 claims takes 12 to 18 s.
- A summary plans for each proposal in turn, each with the whole limit. One of 100 proposals behind a tangle has taken from 8 to 11 s, and more proposals take longer.
- Apart from those searches, opening a map of 10,000 claims, merging two and saving takes up to about a second.

### Closing the terminal

You needn't wait before you close the terminal, or send SIGTERM. A search or an export then gets one more second, and an export that's cut short leaves the summary as it was. The keys that have been read are still carried out, and the map is saved, or else copied once. The program ends within 10 seconds.

So those keys have 6 seconds. On a map of 20,000 claims, that's enough for about 500 changes. An `r` among them may need the whole search for ★s, if its plan would say "at most". If time runs out, the map is saved as far as it has got, and the program says "there wasn't time for the last keys". Once a search has been cut short, rows lose their stars, so a click or a page key may land on another row than it would have.
