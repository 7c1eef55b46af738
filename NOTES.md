# Notes

## Rules that must always hold
1. A claim stands exactly when all its attackers have fallen, and falls exactly when a standing claim attacks it.
2. A circle of attacks that nothing outside settles stays undecided. No verdict rests on itself.
3. Reordering siblings never changes a verdict.
4. Rebutting a claim that has a ★ really does rescue the proposal, and no claim that would is left out.
5. The reasons given for a verdict are true, and lead back to unchallenged claims, or to a circle if it's undecided.
6. Moving claims around never loses one, or shows one twice.
7. My work isn't lost: the map reopens as I left it, and a map's file that's damaged or that someone else changed is never overwritten.
8. An export never replaces anything but this run's own last export, or identical text, unless I've said yes.
9. In one map, a number never means two different claims.
10. The changes that a preview or a notice lists, with the number that it says are left, are exactly the verdicts that change.
11. Rebutting all of a plan's claims really does rescue its claim. Unless it says "at most", no smaller plan exists, and one rebuttal lowers the count, by one, exactly when its target has a ☆.
12. The screen and the summary give the same plan, and neither reordering siblings nor reopening the map changes a plan, its "at most" or which claims have a ☆.
13. After a merge, the kept claim attacks, and is attacked by, just those other claims that either of the two did or was. No attack between other claims changes.
14. One `u` takes back a whole merge, and `U` makes it again.
15. My keys do the same however fast they arrive, but for those that README.md names.
16. No summary is exported from a map that someone else has since changed.
17. Closing the terminal never loses a change that I've made, unless the keys that are left need longer than the program has. It ends within 10 seconds, so the map is then saved as far as it got, and the program says that it dropped the rest.

## Other rules
- A proposal is a claim that isn't nested under another.
- A rebuttal is one new, unchallenged claim that attacks one existing claim.
- A claim is rescued when it stands. Becoming undecided isn't enough.
- The search for ★s is exact on every map. It may take quadratic time on a huge map, and each proposal keeps its whole chain in the summary.
- Stars and plans are shown for the proposal whose thread the cursor is in, whether it has fallen or is undecided. Following one into another thread pins that proposal. A pin ends when its claim is rescued, deleted or merged into another.
- A plan is a set of existing claims, fallen or not and in any thread, whose rebuttal would make a claim stand. It's given when no single rebuttal would do, and changes nothing in the map or its file.
- The plan that's given is the shortest with the lowest first number, then the lowest second, and so on. Every claim of every shortest plan has a ☆, and no other.
- Nothing can rescue a claim that attacks itself, and nothing is marked for it. Its advice line begins with ★, as every one without a plan does.
- The search for a plan may stop after a fixed amount of work, never of time, and then says "at most". That plan would fail without any one of its claims, and only they have a ☆. For each group of objections whose own search finished, it has that group's shortest plan.
- The search never stops early on a map of up to 16 claims, or on one without cross-links. With 150 claims and 15 cross-links it nearly always finishes, and a key answers within a tenth of a second. With 2,000 claims and as many cross-links, planning for one claim takes about a second at most.
- Claims that no attack joins to a claim don't slow its stars or its plan, so a summary takes about as long as those of the map's separate parts.
- The summary gives each proposal's advice in full, then a line for each claim of its plan, and then any other claims that would have a ☆.
- If several standing claims attack one, its chain follows the one that was settled first, and names the others.
- A number stays used once it has been given, whatever is undone or deleted, and after the map is reopened. So there can be gaps. Undo and redo bring back each version's claims with their own numbers, and only the next free number never goes back.
- A claim is one line that isn't blank. Line breaks and control characters become spaces, and invisible characters can't be entered by themselves.
- A claim can't be nested under itself or its replies. It can be cross-linked to any claim, even itself or its parent.
- A moved claim goes last among its new siblings, and keeps its replies and links. Deleting a claim removes the links to it.
- A merge removes the duplicate. The kept claim keeps its number, words and place, and gets the cursor. The duplicate's replies go last under it, in their order. Undo puts the cursor back on the duplicate.
- In a merge, each link to the duplicate gives way to a new link to the kept claim, and that gets a link to the duplicate's parent and then to each of its links. New links go last, and none is added for an attack that's there by then. A reply that was already linked to the kept claim keeps that link.
- A merge drops an attack by one of the two on the other. The kept claim attacks itself only if one of them attacked itself.
- A kept claim that's under the duplicate, at any depth, first takes the duplicate's place among its siblings, and gets a link to its own former parent, unless that's the duplicate.
- While the cursor is on the duplicate itself there's no preview, and Enter does what Esc does.
- A search ignores case, and how an accent was typed. Digits, with or without #, go to that claim if there is one.
- A preview or a notice gets one line, with changes to proposals first. If its changes don't all fit, it shows as many whole ones as fit along with ", and N more." If not even one fits that way, it's cut with ….
- The advice gets one line. If its numbers don't all fit, it shows as many whole ones as fit along with ", and N more." and any note of a pin. If not even one fits that way, it's cut with ….
- Undo reaches back to when the program was started.
- A map's file is created at its first change, and again at the next if someone has removed it. A file with an unknown field is refused, since a save would drop that field.
- A save that fails is reported on the screen, and tried again. If it still fails at exit, as when someone else has changed the file, the map is copied to NAME.1.unsaved.json in the working folder, or the next free number, and printed. The exit code is 1, unless a signal ended the program.
- `x` exports at once if no file has the summary's name, or that file holds exactly what this run last exported or what would be written now. Otherwise it asks, naming the file. `y` replaces it, and Ctrl-C ends the program. Any other key says that nothing was exported, and does nothing else.
- `x` asks about a file that it can't read, too. Only a plain, lowercase `y` is a yes. A paste counts as another key, and the mouse leaves the question open.
- An export saves the map first, so that a crash can't free a number that it gives. If that save fails, the export still goes ahead, unless someone else has changed the map's file. A file that's missing or can't be read doesn't count as changed.
- Once the terminal has closed, an export that's cut short still takes the next key as an answer, if it would have asked. A summary's file that ends with this map's "Every claim" then counts as what would be written now.
- If the terminal takes no output for a second after a signal, the program exits with 1 once it has saved or copied the map, and prints nothing.
- An export over the map itself is refused, without asking.
