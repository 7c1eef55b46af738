# Notes

## Open questions
- SPEC.md doesn't say what a proposal is. Here it's a claim that isn't nested under another.
- A "single new rebuttal" is taken to be one new, unchallenged claim that attacks one existing claim. With cross-links it could attack every objection at once, and so would rescue anything.
- "Rescue" is taken to mean that the proposal stands. Becoming undecided isn't enough.

## Rules that must always hold
1. A claim stands exactly when all its attackers have fallen, and falls exactly when a standing claim attacks it.
2. A circle of attacks that nothing outside settles stays undecided. No verdict rests on itself.
3. Reordering siblings never changes a verdict.
4. Rebutting a highlighted claim really does rescue the proposal, and no claim that would is left out.
5. The reasons given for a verdict are true, and lead back to unchallenged claims, or to a circle if it's undecided.
6. Moving claims around never loses one, or shows one twice.
7. My work isn't lost: the map reopens as I left it, and a file that's damaged or that someone else changed is never overwritten.
