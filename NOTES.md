# Notes

## Open questions
- **Which overlap does an ambiguous seam use?** SPEC.md only says that it's flagged. We use the shortest, since a wrong guess then repeats items, where a longer one would drop them. The cost is that a feed of equal entries grows on every poll, even if nothing is new: four polls of [7, 7, 7] give nine items with a minimum of 1.
- **Does an overlap that's too short to trust count as a possible one?** We say no. It isn't listed, and doesn't make a seam ambiguous, or the minimum would do nothing to quiet chance matches. The cost is that if it's the true one, a longer chance match is called joined. With a minimum of 2, the feed [1, 7, 7, 7, 2] polled as [1, 7, 7] and [7, 7, 2] loses a 7 with no warning.
- **Are ignored edges thrown away?** We say only where a neighbor overlaps them. A gap "loses nothing", so the edges on both sides of it are kept, and so are those at the two ends of the list.
- **What if readings drift, under a test with a tolerance?** Then a batch can overlap the one before, and yet not match the older copies that the list holds. Using that overlap would break rule 1, and using a longer one would break rule 5, so we use none. If there are several, the seam is ambiguous and lists them all. If there's one, it's a possible gap and that overlap isn't reported. Either way the shared items repeat. A fourth verdict could tell drift from a real gap, but would break callers' matches. For a true equality it makes no difference.
- **Should an empty or very short poll be skipped over?** We say no, since SPEC.md has each batch continue the one before. So [1, 2, 3], [] and [2, 3, 4] give two possible gaps and repeat 2 and 3, though nothing was missed.

## Rules that must always hold
1. Every batch, apart from its ignored edges, appears intact at its reported position.
2. A seam with several possible overlaps is always flagged with all of them, and no overlap is reported that doesn't match or is too short to trust. Overlaps are those between the two batches as I gave them.
3. A seam with no trusted overlap is marked as a possible gap and loses nothing.
4. Every batch gets a position, and every seam a verdict that agrees with the positions on each side of it.
5. When the true overlap is long enough to trust, no entry that I captured goes missing, even at an ambiguous seam.
6. The list holds nothing but what I captured.

## Other rules
- A batch is only matched with the one just before it. So an empty batch, or one with fewer reliable items than the minimum, has a possible gap on each side, and its neighbors' shared items appear twice.
- A batch only continues another if it starts no earlier and ends no earlier. One that lies in the middle of the one before, or reaches further back, is a possible gap.
- Where reliable items overlap, the list keeps the first copy.
- Where two ignored items fall on one place with no reliable one, the list keeps the earlier head or the later tail.
