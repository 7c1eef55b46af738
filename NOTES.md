# Notes

## Rules that must always hold
1. A claim stands exactly when all its attackers have fallen, and falls exactly when a standing claim attacks it.
2. A circle of attacks that nothing outside settles stays undecided. No verdict rests on itself.
3. Reordering siblings never changes a verdict.
4. Rebutting a highlighted claim really does rescue the proposal, and no claim that would is left out.
5. The reasons given for a verdict are true, and lead back to unchallenged claims, or to a circle if it's undecided.
6. Moving claims around never loses one, or shows one twice.
7. My work isn't lost: the map reopens as I left it, and a map's file that's damaged or that someone else changed is never overwritten.
8. An export never replaces anything but this run's own last export, or identical text, unless I've said yes.
9. In one map, a number never means two different claims.
10. The changes that a preview or a notice lists, with the number that it says are left, are exactly the verdicts that change.

## Other rules
- A proposal is a claim that isn't nested under another.
- A rebuttal is one new, unchallenged claim that attacks one existing claim.
- A claim is rescued when it stands. Becoming undecided isn't enough.
- The search for a rescue may take quadratic time on a huge map, and each proposal keeps its whole chain in the summary.
- Stars are shown for the proposal whose thread the cursor is in, whether it has fallen or is undecided. Following one into another thread pins that proposal. A pin ends when its claim is rescued or deleted.
- If several standing claims attack one, its chain follows the one that was settled first, and names the others.
- A number stays used once it has been given, whatever is undone or deleted, and after the map is reopened. So there can be gaps. Undo and redo bring back each version's claims with their own numbers, and only the next free number never goes back.
- A claim is one line that isn't blank. Line breaks and control characters become spaces, and invisible characters can't be entered by themselves.
- A claim can't be nested under itself or its replies. It can be cross-linked to any claim, even itself or its parent.
- A moved claim goes last among its new siblings, and keeps its replies and links. Deleting a claim removes the links to it.
- A search ignores case, and how an accent was typed. Digits, with or without #, go to that claim if there is one.
- A preview or a notice gets one line, with changes to proposals first. If its changes don't all fit, it shows as many whole ones as fit along with ", and N more." If not even one fits that way, it's cut with ….
- The list of stars gets one line, and ends in … if it doesn't fit.
- Undo reaches back to when the program was started.
- A map's file is created at its first change, and again at the next if someone has removed it. A file with an unknown field is refused, since a save would drop that field.
- A save that fails is reported on the screen, and tried again. If it still fails at exit, as when someone else has changed the file, the map is copied to NAME.1.unsaved.json in the working folder, or the next free number, and printed. The exit code is 1, unless a signal ended the program.
- `x` exports at once if no file has the summary's name, or that file holds exactly what this run last exported or what would be written now. Otherwise it asks, naming the file. `y` replaces it, and Ctrl-C ends the program. Any other key says that nothing was exported, and does nothing else.
- `x` asks about a file that it can't read, too. Only a plain, lowercase `y` is a yes. A paste counts as another key, and the mouse leaves the question open.
- An export saves the map first, so that a crash can't free a number that it gives. If that save fails, the export still goes ahead.
- An export over the map itself is refused, without asking.
