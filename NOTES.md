# Notes

## Rules that must always hold
Tickets and commits cite these by number, so a rule keeps its number and there are gaps.

- **1.** A claim stands exactly when all its attackers have fallen, and falls exactly when a standing claim attacks it.
- **2.** A circle of attacks that nothing outside settles stays undecided. No verdict rests on itself.
- **3.** Reordering siblings never changes a verdict.
- **4.** Rebutting a claim that has a ★ really does rescue the proposal, and no claim that would is left out.
- **5.** The reasons given for a verdict are true, and lead back to unchallenged claims, or to a circle if it's undecided.
- **6.** Moving claims around never loses one, or shows one twice.
- **7.** My work isn't lost: the map reopens as I left it, and a map's file that's damaged or that someone else changed is never overwritten.
- **8.** An export never replaces anything but this run's own last export, or identical text, unless I've said yes. It's never made from a map that someone else has since changed.
- **9.** In one map, a number never means two different claims.
- **10.** The changes that a preview or a notice lists, with the number that it says are left, are exactly the verdicts that change.
- **11.** Rebutting all of a plan's claims really does rescue its claim. Unless it says "at most", no smaller plan exists, and one rebuttal lowers the count, by one, exactly when its target has a ☆.
- **12.** The screen and the summary give the same plan, and neither reordering siblings nor reopening the map changes a plan, its "at most" or which claims have a ☆.
- **13.** After a merge, the kept claim attacks, and is attacked by, just those other claims that either of the two did or was. No attack between other claims changes. One `u` takes back the whole merge, and `U` makes it again.
- **15.** My keys do the same however fast they arrive, but for those that README.md names.
- **17.** Closing the terminal never loses a change that I've made, unless the keys that are left need longer than the program has. It ends within 10 seconds, so the map is then saved as far as it got, and the program says that it dropped the rest.

## Other rules
SPEC.md and README.md give the rest.

- A claim is one line that isn't blank. Line breaks and control characters become spaces, and invisible characters can't be entered by themselves.
- A claim can be cross-linked to any claim, even itself or its parent. Deleting a claim removes the links to it.
- A moved claim goes last among its new siblings, and keeps its replies and links.
- A merge puts the cursor on the kept claim, and undo puts it back on the duplicate. The duplicate's replies keep their order, and any link that they had to the kept claim. That claim's new links go to the duplicate's parent first, and then to each of its links. While the cursor is on the duplicate itself there's no preview, and Enter does what Esc does.
- If several standing claims attack one, its chain follows the one that was settled first, and names the others.
- Following a ★ or a ☆ into another thread pins the claim that it's for.
- A plan may name any claims, fallen or not and in any thread, and changes nothing in the map or its file. Of the shortest, it's the one with the lowest first number, then the lowest second, and so on. One that says "at most" still has the shortest plan of each group whose own search finished.
- With 150 claims and 15 cross-links, a key answers within a tenth of a second. With 2,000 claims and as many cross-links, planning for one claim takes about a second at most.
- The advice begins with ☆ if it gives a plan, and otherwise with ★, even for a claim that attacks itself. No row is marked for such a claim.
- A preview, a notice or the advice that's too long for its line shows as many whole changes or numbers as fit along with ", and N more." and any note of a pin. If not even one fits that way, it's cut with ….
- A map's file is created at its first change, and again at the next if someone has removed it. A file with an unknown field is refused, since a save would drop that field.
- A save that fails is tried again. If it still fails at exit, the map's copy takes the first free number in place of the 1 in its name, and the map is also printed. The exit code is 1, unless a signal ended the program.
- If the terminal takes no output for a second after a signal, the program exits with 1 once it has saved or copied the map, and prints nothing.
- An export goes ahead even if the save before it fails, unless someone else has changed the map's file. One over the map itself is refused, without asking. The question names the summary's file, and is also asked if that can't be read. Only a plain, lowercase `y` is a yes, Ctrl-C ends the program, and the mouse leaves the question open. Any other key, or a paste, says that nothing was exported and does nothing else. An export that closing cuts short still takes the next key as an answer if it would have asked, and a file that ends with this map's "Every claim" then counts as what would be written now.
