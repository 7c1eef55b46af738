# Notes

## Open questions
- SPEC.md doesn't say what a proposal is. Here it's a claim that isn't nested under another.
- A "single new rebuttal" is taken to be one new, unchallenged claim that attacks one existing claim. With cross-links it could attack every objection at once, and so would rescue anything.
- "Rescue" is taken to mean that the proposal stands. Becoming undecided isn't enough.
- Should a number stay used once its claim's addition is undone? Here it doesn't, so a summary that was exported in between can mean another claim by it.
- Should an export ask before it replaces a summary? Here it doesn't, even if someone has edited that summary, or it's of a map with the same name in another folder.

## Rules that must always hold
1. A claim stands exactly when all its attackers have fallen, and falls exactly when a standing claim attacks it.
2. A circle of attacks that nothing outside settles stays undecided. No verdict rests on itself.
3. Reordering siblings never changes a verdict.
4. Rebutting a highlighted claim really does rescue the proposal, and no claim that would is left out.
5. The reasons given for a verdict are true, and lead back to unchallenged claims, or to a circle if it's undecided.
6. Moving claims around never loses one, or shows one twice.
7. My work isn't lost: the map reopens as I left it, and a map's file that's damaged or that someone else changed is never overwritten.

## Other rules
- Stars are shown for the proposal whose thread the cursor is in, whether it has fallen or is undecided. Following one into another thread pins that proposal. A pin ends when its claim is rescued or deleted.
- If several standing claims attack one, its chain follows the one that was settled first, and names the others.
- A claim keeps its number, and a deleted claim's number isn't used again. Undoing an addition does free its number, even if the claim was deleted and restored in between.
- A claim is one line that isn't blank. Line breaks and control characters become spaces, and invisible characters can't be entered by themselves.
- A claim can't be nested under itself or its replies. It can be cross-linked to any claim, even itself or its parent.
- A moved claim goes last among its new siblings, and keeps its replies and links. Deleting a claim removes the links to it.
- A search ignores case, and how an accent was typed. Digits, with or without #, go to that claim if there is one.
- A preview, a notice and the list of stars each get one line, and end in … if they don't fit. Changes to proposals come first.
- Undo reaches back to when the program was started.
- A map's file is created at its first change, and again at the next if someone has removed it. A file with an unknown field is refused, since a save would drop that field.
- A save that fails is reported on the screen, and tried again. If it still fails at exit, as when someone else has changed the file, the map is copied to NAME.1.unsaved.json in the working folder, or the next free number, and printed. The exit code is 1, unless a signal ended the program.
- An export replaces any earlier summary of the same name, but never the map itself.
