# Notes

## Open questions
None.

## Rules that must always hold
These hold at any look-back, and use README.md's words. "I" is the caller. The list is all that was ever listed: the items that I've taken, and then those that are left.

1. Every batch, apart from its ignored edges, appears intact at its reported position.
2. A seam with several possible overlaps is always flagged with all of them, and no overlap is reported that doesn't match or is too short to trust. Overlaps are those between the lead and the batch as I gave them, and the longer ones that the look-back finds in the list.
3. A seam with no trusted overlap is marked as a possible gap and loses nothing. An empty verdict is the one exception to that marking.
4. Every batch gets a position, and every seam a verdict that agrees with the positions on each side of it.
5. When the true overlap is long enough to trust, no entry that I captured goes missing, even at an ambiguous seam. This covers a longer overlap only if it matches the list, whose repeats can hide it.
6. The list holds nothing but what I captured.
7. The package installs into a new project with no error, and README.md's example then runs as shown.
8. A batch that's set aside changes nothing: the list, and every other batch's position and verdict, are just as if I'd left it out.
9. At a look-back of 0, no batch is set aside and no longer overlap is tried, and the option costs no time, apart from a slight cost on tiny batches, which I accept.
10. A seam's time doesn't grow with the list's length.
11. No item comes out twice, and they come out in the list's order.
12. Taking changes no answer, earlier or later: not the list, a position or a verdict. Positions count from the first item ever listed, so a place in what's left is a position less the number taken.
13. Taking costs time in proportion to the items taken, whatever counts I use. Averaged over many calls, a take's time doesn't grow with the number left, however I mix adding and taking.
14. I can get the number of items that are left, any of them by its place, and all of them in order, without the cost of a copy.
15. The memory of taken items is freed or used again, whatever counts I use. What's kept for items stays within a small multiple of what's needed for those left, the lead and the look-back, even for items that own memory.
16. README.md's polling loops warn at every ambiguous seam and every possible gap, since people copy them.
17. A poller that resumes as README.md shows stores no entry twice without a warning, within the limits given there. That needs no call of its own, and holds with a look-back too, even if the last poll before the stop was stale or empty.

## Other rules
- Unless the look-back reaches its start, a batch only continues its lead if it starts no earlier and ends no earlier. One that lies in the middle of the lead, or reaches further back, is a possible gap.
- The look-back reaches across an ambiguous seam even where no overlap was used.
- Where two ignored items fall on one place with no reliable one, the list keeps the earlier head or the later tail.
