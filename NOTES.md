# Notes

## Open questions
None.

## Rules that must always hold
These hold at any look-back. A seam lies between a batch and its lead, which is the latest earlier batch that wasn't set aside. At a look-back of 0, that's always the batch before. In rules 1 to 9 and the owner's decisions, the list is all that was ever listed: the items that I've taken, and then those that are left.

1. Every batch, apart from its ignored edges, appears intact at its reported position.
2. A seam with several possible overlaps is always flagged with all of them, and no overlap is reported that doesn't match or is too short to trust. Overlaps are those between the lead and the batch as I gave them, and the longer ones that the look-back finds in the list.
3. A seam with no trusted overlap is marked as a possible gap and loses nothing. An empty verdict is the one exception to that marking.
4. Every batch gets a position, and every seam a verdict that agrees with the positions on each side of it.
5. When the true overlap is long enough to trust, no entry that I captured goes missing, even at an ambiguous seam.
6. The list holds nothing but what I captured.
7. The package installs into a new project with no error, and README.md's example then runs as shown.
8. A batch that's set aside changes nothing: the list, and every other batch's position and verdict, are just as if I'd left it out.
9. At a look-back of 0, no batch is set aside and no longer overlap is tried, and the option costs no time, apart from a slight cost on tiny batches, which I accept.
10. A seam's time doesn't grow with the list's length.
11. No item comes out twice, and they come out in the list's order.
12. Taking never changes a position or verdict that I already have. Positions count from the first item ever listed, so a place in what's left is a position less the number taken.
13. If I never take, every answer is as it was before taking was added, and I'm no slower.
14. Taking costs time in proportion to the items taken, whatever counts I use. Averaged over a run, a take's time doesn't grow with the number left, however I mix adding and taking.
15. I can get the list's size, any item by its place, and all of it in order, without the cost of a copy.
16. The memory of taken items is freed or used again, whatever counts I use. What's kept for items stays within a small multiple of what's needed for those left, the lead and the look-back, even for items that own memory.
17. README.md's polling loops warn at every ambiguous seam and every possible gap, since people copy them.
18. A poller that resumes as README.md shows stores no entry twice without a warning, within the limits given there. That needs no call of its own, and holds with a look-back too, even if the last poll before the stop was stale or empty.

## Rules that the owner decided
README.md gives what each one costs.
- An ambiguous seam uses its shortest overlap, since a wrong guess then repeats items, where a longer one would drop them.
- An overlap below the minimum isn't listed, and doesn't make a seam ambiguous.
- Ignored edges are kept beside a possible gap and at the list's two ends. They're only thrown away where a neighbor overlaps them.
- Where readings drift, and the shortest overlap doesn't fit the list's older copies, no overlap is used. Using that one would break rule 1, and using a longer one would break rule 5. Several overlaps are still all listed, and a lone one is a possible gap. There's no separate verdict for that.
- At a look-back of 0, an empty poll isn't skipped over. Above 0 it's set aside, unless it's the first batch.
- A poll that has items, but fewer reliable ones than the minimum, is a possible gap at any look-back.
- A longer overlap is one that's more than the lead's count of reliable items or the batch's, and no more than the look-back. It's judged by the list's copies, and never reaches past the list's first reliable item or across a possible gap.
- The look-back reaches across an ambiguous seam, even one where no overlap was used. The repeats there can hide a true longer overlap, and a chance match further back then drops new entries. That's an accepted limit, so rule 5 covers a longer overlap only if it matches the list.
- A batch is set aside if its verdict is empty, or if the overlap used is more than its count of reliable items. It adds nothing and replaces nothing, not even an ignored tail.
- An ambiguous verdict keeps all of its overlaps for good.
- One large take may briefly need the items' memory twice.

## Other rules
- Taking changes no later answer either, as rules 2 and 5 need. So the package keeps its own copy of any taken items that the next seam can reach, and frees those as later polls move on.
- A take leaves the list's ignored tail for as long as a later batch could replace it. Otherwise the reliable item for that place would be lost, against rules 1 and 5, or the place would come out twice, against rule 11.
- Unless the look-back reaches its start, a batch only continues its lead if it starts no earlier and ends no earlier. One that lies in the middle of the lead, or reaches further back, is a possible gap.
- An empty first batch is the lead, so the next batch that has items is a possible gap.
- A position is a Size, so the number taken stops at 2^56 - 2^48. That keeps rule 4.
- Where reliable items overlap, the list keeps the first copy.
- Where two ignored items fall on one place with no reliable one, the list keeps the earlier head or the later tail.
