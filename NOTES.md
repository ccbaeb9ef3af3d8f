# Notes

## Open questions
- **Which overlap does an ambiguous seam use?** SPEC.md only says that it's flagged. We use the shortest, since a wrong guess then repeats items, where a longer one would drop them.
- **Does an overlap that's too short to trust count as a possible one?** We say no. It isn't listed, and doesn't make a seam ambiguous, or the minimum would do nothing to quiet chance matches.
- **Are ignored edges thrown away?** We say only where a neighbor overlaps them. A gap "loses nothing", so the edges on both sides of it are kept, and so are those at the two ends of the list.
- **What if the equality test has a tolerance, so that matches don't chain?** Then a batch can match the one before but not the older copies that the list holds, and rule 2 pulls against rules 1 and 5. We compare with the list's copies, so rule 1 always holds. If the two batches as given overlap by less than any overlap with those copies, a longer one could drop entries, so we trust none and mark a possible gap. Rule 5 then always holds too, but that seam's overlaps aren't listed. Listing them would take a fourth verdict. For a true equality it makes no difference.

## Rules that must always hold
1. Every batch, apart from its ignored edges, appears intact at its reported position.
2. A seam with several possible overlaps is always flagged with all of them, and no overlap is reported that doesn't match or is too short to trust.
3. A seam with no trusted overlap is marked as a possible gap and loses nothing.
4. Every batch gets a position, and every seam a verdict that agrees with the positions on each side of it.
5. When the true overlap is long enough to trust, no entry that I captured goes missing, even at an ambiguous seam.
6. The list holds nothing but what I captured.

## Other rules
- A batch is only matched with the one just before it. So an empty batch, or one with fewer reliable items than the minimum, has a possible gap on each side, and its neighbors' shared items appear twice.
- A batch only continues another if it starts no earlier and ends no earlier. One that lies in the middle of the one before, or reaches further back, is a possible gap.
- Where reliable items overlap, the list keeps the first copy.
- Where two ignored items fall on one place with no reliable one, the list keeps the earlier head or the later tail.
