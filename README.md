# Map of Objections

A full-screen terminal program that works out which claims in a debate stand (✓), fall (✗) or remain undecided (?). Nest each claim under the one that it attacks, and cross-link (→) it to any others. The map gives the reasons for each verdict, and stars each place where one new rebuttal would rescue the proposal.

    ✗ #1 Move the orders service to Postgres
    ↳ ✓ #2 The migration needs a weekend of downtime
      ↳ ✗ #3 Writing to both databases lets us switch, and switch back, while live → #6
        ↳ ✓ #4 Dual writes drift apart ★ rebut to rescue #1
    ↳ ✗ #5 Nobody here has run Postgres
      ↳ ✓ #7 Priya ran it for four years
    ↳ ✓ #6 There's no way back if it goes wrong

## Running it

    stet build
    tmp/main debate.json                       # opens that map, or starts it
    tmp/main examples/database.json            # opens the example above
    tmp/main examples/database.json --summary  # prints its summary, as Markdown

Changes are saved as you make them.

| Keys | What they do |
|-|-|
| `↑` `↓` `k` `j` | Move the cursor |
| `/` | Find a claim by its words or its number |
| `Tab` | Switch between the claims and the reasons, to scroll them |
| `n`, `a` | Enter a new proposal, or an attack on this claim |
| `e`, `d` | Reword this claim, or delete it and all that's under it |
| `m`, `l` | Move or cross-link this claim. Go to a target, see what would change, and press Enter. Linking again unlinks |
| `p` | Make this claim a proposal |
| `K` `J` | Move this claim up or down among its siblings |
| `r` | Go to the next ★ |
| `g` | Show the ★s that rescue this claim instead of its proposal, until Esc |
| `u`, `U` | Undo, redo |
| `x` | Export the summary of NAME.json to NAME.summary.md, in the working folder |
| `?`, `q` | Help, quit |

## What's proved

For every map:

- A claim stands exactly when all its attackers have fallen, and falls exactly when one of them stands. Its attackers are the claims nested directly under it or linked to it. No standing claim attacks another.
- A claim stands or falls only on the strength of claims that were settled before it, so a circle that nothing outside settles stays undecided.
- Reordering siblings never changes a verdict.
- The search for a rescue finds every claim whose rebuttal would make the proposal stand, and no others.
- Each step in a chain of reasons names real attackers with the verdicts that it needs. For a claim that stands or falls, the steps never go in a circle.
- A move changes that one claim's parent, and no other claim. A refused move changes nothing.

The proofs don't rule out a crash or an endless loop.

## What's only tested

The screen and its keys, including which claim the stars are for and keeping them up to date; joining the steps into chains, and wording them; the summary; rewording, linking, deleting and undo; and reading and saving the file, including crashes, a full disk and two copies at once. That the outline has as many rows as there are claims is checked each time it's laid out.

The search for a rescue can take quadratic time. The slowest shape tried, one long circle, takes 0.2 s with 2,000 claims and 6 s with 10,000.
